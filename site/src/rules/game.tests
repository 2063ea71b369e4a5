import ./game_helpers {
  eivind, ola, ragna, through_show, torleiv, tour_after, tuva, up_to_show, worn_out_tour,
}

fn choose_all(edit evening: Game, height: Height) {
  for place in 0..troupe_size { expect evening.play(:choose(place, height)) }
}

test "the show waits until everyone has a height, and then nothing can change" {
  var evening = Game(7)
  for place in 0..4 { expect evening.play(:choose(place, 90)) }
  expect not evening.play(:perform) and evening.performances().is_empty()
  expect evening.play(:choose(4, 91)) and evening.play(:choose(0, 85)) and evening.play(:perform)
  expect not evening.play(:kick(0, 90)) and not evening.play(:choose(0, 90))
  expect evening.performances().map(performance => performance.kick.height) == [85, 90, 90, 90, 91]
}

test "every dancer wears out, and can still be given a height" (
  number: TroupeNumber,
  place: Place,
) {
  var evening = Game(number), kicks = 0
  while evening.play(:kick(place, 90)) { kicks += 1 }
  expect kicks == evening.dancers[place].person.stamina + 6
  expect evening.play(:choose(place, 80))
}

test "kicks land as often as their odds say, when fresh, when tired and in the show" {
  var fresh_hits = 0, tired_hits = 0, show_hits = 0, both_first_hits = 0
  for number in 1..=2000 {
    var evening = Game(number)
    talent = Talent { reach: 96, temperament: :erratic }
    evening.dancers[0] = Dancer { ..evening.dancers[0], talent, practice: Practice(2) }
    while evening.play(:kick(0, 94)) {}
    choose_all(edit evening, 94)
    expect evening.play(:perform)
    kicks = evening.dancers[0].practice.kicks
    if kicks[0].is_hit { fresh_hits += 1 }
    if kicks[0].is_hit and kicks[1].is_hit { both_first_hits += 1 }
    if kicks[7].is_hit { tired_hits += 1 }
    if evening.performances()[0].kick.is_hit { show_hits += 1 }
  }

  // The hat is 2 inches under the fresh reach, and then 1¾ and 3¼ inches over the tired one.
  expect (F64(fresh_hits) / 2000.0).is_near(0.62, 0.03)
  expect (F64(both_first_hits) / 2000.0).is_near(0.62 * 0.62, 0.03)
  expect (F64(tired_hits) / 2000.0).is_near(0.39, 0.03)
  expect (F64(show_hits) / 2000.0).is_near(0.31, 0.03)
}

// Otherwise a practice kick would tell the player how the show's will go.
test "no practice throw says anything about the show's" {
  lucks = List.filled_by(2000, i => Game(i + 1)).flat_map(it => it.dancers.map(d => d.luck))
  for kick in 1..=11 {
    alike = lucks.count(luck => (throw_of(luck, kick) < 50) == (throw_of(luck, 0) < 50))
    expect (F64(alike) / F64(lucks.size)).is_near(0.5, 0.02)
  }
}

// A saved evening holds only its moves, and a link only its number. If these ever change, as they
// would with other dice, then so does every evening that has been saved or shared.
test "a troupe's number always brings the same dancers and the same throws" {
  dancers = Game(1).dancers
  expect dancers.map(dancer => dancer.person) == [:eivind, :tuva, :torleiv, :ola, :ragna]
  expect dancers.map(dancer => dancer.talent.reach) == [92, 109, 110, 84, 98]
  expect dancers.map(dancer => throw_of(dancer.luck, Game(1).show_throw())) == [33, 51, 42, 52, 18]
  expect List.filled_by(11, i => throw_of(dancers[0].luck, i + 1))
    == [68, 78, 36, 99, 19, 41, 88, 73, 37, 24, 79]
}

test "a single evening has no line-up to change, no shared kicks and no second night" {
  var evening = Game(1)
  for i in 0..20 { expect evening.play(:kick(i % 5, 90)) }
  choose_all(edit evening, 90)
  expect not evening.play(:take_out(ola)) and evening.play(:perform)
  expect evening.is_finished() and not evening.play(:go_on)
}

test "exactly three dance, and each night starts with nobody in" {
  var tour = tour_after([:choose(eivind, 90), :choose(tuva, 100)])
  expect not tour.play(:perform) and tour.play(:choose(torleiv, 100)) and tour.allows(:perform)
  expect not tour.play(:choose(ola, 80)) and tour.play(:choose(tuva, 101))
  expect tour.play(:take_out(eivind)) and not tour.play(:perform) and tour.play(:choose(ola, 80))
  expect tour.acts().is_empty() and not tour.play(:go_on) and tour.play(:perform)
  expect tour.acts().map(act => (act.place, act.kick.height))
    == [(tuva, 101), (torleiv, 100), (ola, 80)]
  expect tour.performances().is_empty() and not tour.is_finished()
  expect not tour.play(:take_out(ola)) and tour.play(:go_on)
  expect tour.night == 2 and tour.dancers.all(dancer => not dancer.is_dancing())
}

test "the troupe shares eight kicks a night, and a worn-out dancer can dance but not practice" {
  for nights in 1..=3 {
    tour = tour_after(up_to_show(worn_out_tour[..nights]))
    expect tour.kicks_left() == if nights == 1 { 0 } else { 8 }
    expect not tour.allows(:kick(tuva, 90)) and tour.allows(:kick(eivind, 90)) == (nights > 1)
    expect tour.dancers[tuva].practice.fatigue() == [21, 33, 45][nights - 1]
  }

  var tour = tour_after(through_show(worn_out_tour))
  expect tour.is_finished() and not tour.play(:go_on)
}

// If two kicks shared a throw, they'd go the same way at an even chance in every tour.
test "each kick of a tour has its own throw, which isn't one of the single evening's" {
  var kicks_by_troupe = List<List<Bool>>()
  for number in 1..=600 {
    var hits = List<Bool>()
    for is_tour in [false, true] {
      var game = Game(number, is_tour: is_tour)
      loop {
        // The first dancer is made fresh each night, so that every kick is an even chance.
        talent = Talent { reach: 90, temperament: :erratic }
        game.dancers[0] = Dancer { ..game.dancers[0], talent, practice: rested_until(game.night) }

        for _ in 0..2 { expect game.play(:kick(0, 90)) }
        for place in 0..5 { _ = game.play(:choose(place, 90)) }
        expect game.play(:perform)
        hits.extend(game.dancers[0].practice.kicks.map(kick => kick.is_hit))
        hits.push(game.acts()[0].kick.is_hit)
        if not game.play(:go_on) { break }
      }
    }

    kicks_by_troupe.push(hits)
  }

  for one in 0..12 {
    for other in 0..one {
      expect 240 < kicks_by_troupe.count(hits => hits[one] == hits[other]) < 360
    }
  }
}

fn rested_until(night: Night) -> Practice {
  var practice = Practice(2)
  while practice.night() < night { practice.sleep(none) }
  practice
}

test "a tour's number always brings the troupe's dancers, and the same throws" {
  expect Game(1, is_tour: true).dancers == Game(1).dancers
  throws = [1, 2, 3].map(nights => {
    tour = tour_after(up_to_show(worn_out_tour[..nights]))
    luck = tour.dancers[ragna].luck
    (
      throw_of(luck, dice.next_practice_throw(true, tour.dancers[ragna].practice)),
      throw_of(luck, tour.show_throw()),
    )
  })

  expect throws == [(77, 3), (6, 89), (75, 29)]
}

test "a refusal says why" {
  var tour = tour_after(worn_out_tour[0])
  for (move, why) in [
    (Move.kick(tuva, 90), Refusal.worn_out),
    (:kick(ola, 90), :out_of_kicks),
    (:choose(ola, 90), :lineup_is_full),
    (:take_out(ola), :not_in_lineup),
    (:go_on, :out_of_turn),
  ] {
    expect tour.refusal_of(move) == why
  }

  expect tour.refusal_of(:choose(tuva, 90)) is none and tour.play(:perform)
  expect tour.refusal_of(:choose(ola, 90)) == :out_of_turn
  expect tour_after([]).refusal_of(:perform) == :heights_unset
}
