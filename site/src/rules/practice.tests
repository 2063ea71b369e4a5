test "each kick after the free ones costs a quarter of an inch more than the last" {
  var practice = Practice(3), fatigues = List<Int>(), free_kicks = List<Int>()
  while not practice.is_worn_out() {
    practice.record(Kick { height: 90, is_hit: true })
    fatigues.push(practice.fatigue())
    free_kicks.push(practice.free_kicks_left())
  }

  expect fatigues == [0, 0, 0, 1, 3, 6, 10, 15, 21]
  expect free_kicks == [2, 1, 0, 0, 0, 0, 0, 0, 0]
}

const hit = Kick { height: 90, is_hit: true }
const miss = Kick { height: 100, is_hit: false }

test "a show costs three inches and no free kick, and the count of kicks runs on" {
  var practice = Practice(3)
  for _ in 0..2 { practice.record(hit) }
  practice.sleep(miss)
  expect (practice.night(), practice.fatigue(), practice.free_kicks_left()) == (2, 12, 1)
  for _ in 0..7 { practice.record(hit) }
  expect practice.is_worn_out() and practice.fatigue() == 33
  practice.sleep(hit)
  expect practice.is_worn_out() and practice.fatigue() == 45
}

test "a night off makes a dancer fresh, and the slate keeps every kick as it was taken" {
  var practice = Practice(2)
  for _ in 0..3 { practice.record(hit) }
  practice.sleep(miss)
  practice.record(miss)
  practice.sleep(none)
  expect (practice.night(), practice.fatigue(), practice.free_kicks_left()) == (3, 0, 2)
  practice.record(hit)
  fresh_hit = Chalked { kick: hit, fatigue: 0, is_show: false }
  expect practice.slate() == [
    [fresh_hit, fresh_hit, fresh_hit, Chalked { kick: miss, fatigue: 1, is_show: true }],
    [Chalked { kick: miss, fatigue: 13, is_show: false }],
    [fresh_hit],
  ]
}
