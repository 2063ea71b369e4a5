test "each kick after the free ones costs a quarter of an inch more than the last" {
  var practice = Practice(3), fatigues = List<Int>(), free_kicks = List<Int>()
  while not practice.is_worn_out() {
    practice.record(Kick { height: 90, is_hit: true })
    fatigues.push(practice.fatigue())
    free_kicks.push(practice.free_kicks_left())
  }

  expect fatigues == [0, 0, 0, 1, 3, 6, 10, 15, 21]
  expect free_kicks == [2, 1, 0, 0, 0, 0, 0, 0, 0]
}
