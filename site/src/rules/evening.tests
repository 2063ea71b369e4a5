fn choose_all(edit evening: Evening, height: Height) {
  for place in 0..troupe_size { expect evening.play(:choose(place, height)) }
}

test "the show waits until everyone has a height, and then nothing can change" {
  var evening = Evening(7)
  for place in 0..4 { expect evening.play(:choose(place, 90)) }
  expect not evening.play(:perform) and evening.performances().is_empty()
  expect evening.play(:choose(4, 91)) and evening.play(:choose(0, 85)) and evening.play(:perform)
  expect not evening.play(:kick(0, 90)) and not evening.play(:choose(0, 90))
  expect evening.performances().map(performance => performance.height) == [85, 90, 90, 90, 91]
}

test "every dancer wears out, and can still be given a height" (
  number: TroupeNumber,
  place: Place,
) {
  var evening = Evening(number), kicks = 0
  while evening.play(:kick(place, 90)) { kicks += 1 }
  expect kicks == evening.dancers[place].person.stamina + 6
  expect evening.play(:choose(place, 80))
}

test "kicks land as often as their odds say, when fresh, when tired and in the show" {
  var fresh_hits = 0, tired_hits = 0, show_hits = 0, both_first_hits = 0
  for number in 1..=2000 {
    var evening = Evening(number)
    talent = Talent { reach: 96, temperament: :erratic }
    evening.dancers[0] = Dancer { ..evening.dancers[0], talent, practice: Practice(2) }
    while evening.play(:kick(0, 94)) {}
    choose_all(edit evening, 94)
    expect evening.play(:perform)
    kicks = evening.dancers[0].practice.kicks
    if kicks[0].is_hit { fresh_hits += 1 }
    if kicks[0].is_hit and kicks[1].is_hit { both_first_hits += 1 }
    if kicks[7].is_hit { tired_hits += 1 }
    if evening.performances()[0].is_hit { show_hits += 1 }
  }

  // The hat is 2 inches under the fresh reach, and then 1¾ and 3¼ inches over the tired one.
  expect (F64(fresh_hits) / 2000.0).is_near(0.62, 0.03)
  expect (F64(both_first_hits) / 2000.0).is_near(0.62 * 0.62, 0.03)
  expect (F64(tired_hits) / 2000.0).is_near(0.39, 0.03)
  expect (F64(show_hits) / 2000.0).is_near(0.31, 0.03)
}

// Otherwise a practice kick would tell the player how the show's will go.
test "no practice throw says anything about the show's" {
  lucks = List.filled_by(2000, i => Evening(i + 1)).flat_map(it => it.dancers.map(d => d.luck))
  for kick in 1..=11 {
    alike = lucks.count(luck => (throw_of(luck, kick) < 50) == (throw_of(luck, show_throw) < 50))
    expect (F64(alike) / F64(lucks.size)).is_near(0.5, 0.02)
  }
}

// A saved evening holds only its moves, and a link only its number. If these ever change, as they
// would with other dice, then so does every evening that has been saved or shared.
test "a troupe's number always brings the same dancers and the same throws" {
  dancers = Evening(1).dancers
  expect dancers.map(dancer => dancer.person) == [:eivind, :tuva, :torleiv, :ola, :ragna]
  expect dancers.map(dancer => dancer.talent.reach) == [92, 109, 110, 84, 98]
  expect dancers.map(dancer => throw_of(dancer.luck, show_throw)) == [33, 51, 42, 52, 18]
  expect List.filled_by(11, i => throw_of(dancers[0].luck, i + 1))
    == [68, 78, 36, 99, 19, 41, 88, 73, 37, 24, 79]
}
