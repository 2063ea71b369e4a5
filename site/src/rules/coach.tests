import ./game { Game }
import ./game_helpers { eivind, night, ola, ragna, torleiv, tour_after, tuva }
import ./practice { Kick, Stamina }
import ./truth { Performance }

fn hit(height: Height) -> Kick { Kick { height, is_hit: true } }
fn miss(height: Height) -> Kick { Kick { height, is_hit: false } }

fn advice_after(stamina: Stamina, kicks: [Kick]) -> Advice {
  var practice = Practice(stamina)
  for kick in kicks {
    if not practice.is_worn_out() { practice.record(kick) }
  }

  advise(practice)
}

fn summary(advice: Advice) -> Text {
  (low, high) = advice.hunch.likely_reach()
  trial = advice.trial_height.map(height => "try {height}") else "stop"
  "{trial}, show {advice.show_height}, reach {low}-{high}, {advice.hunch.chance(90).to_fixed(3)} at 90"
}

// These answers and the next test's were worked out by a separate program, straight from Bayes'
// rule.
test "the coach goes up after a hit, and down after a miss" {
  expect summary(advice_after(4, [])) == "try 96, show 92, reach 83-109, 0.676 at 90"
  expect summary(advice_after(4, [hit(96)])) == "try 104, show 97, reach 96-111, 0.954 at 90"
  expect summary(advice_after(4, [miss(96)])) == "try 89, show 85, reach 81-96, 0.400 at 90"
}

test "the coach spends reach only while there's much to learn, and allows for what's been spent" {
  kicks = [hit(96), miss(104), hit(100), miss(102), hit(99), miss(99)]
  expect summary(advice_after(2, kicks[..2])) == "try 100, show 95, reach 94-105, 0.925 at 90"
  expect summary(advice_after(2, kicks)) == "stop, show 94, reach 98-103, 0.940 at 90"
  expect summary(advice_after(5, kicks)) == "stop, show 95, reach 97-103, 0.949 at 90"
}

fn expect_sense(hunch: Hunch) {
  beliefs = List.filled_by(33, i => hunch.belief_in(shortest_reach + i))
  expect beliefs.sum().is_near(1.0, 1e-9)
  for height in 72..120 {
    expect 0.0 <= hunch.chance(height + 1) <= hunch.chance(height) < 1.0
  }
}

test "the coach's beliefs add up, and never favor a higher hat" (
  stamina: Stamina,
  kicks: List<Kick>,
) {
  expect_sense(advice_after(stamina, kicks).hunch)
}

test "kicks that no dancer could make don't throw the coach" {
  expect_sense(
    advice_after(2, List.filled_by(8, i => if i < 4 { miss(72) } else { hit(120) })).hunch
  )
}

// README.md quotes these figures.
test "following the coach earns 93% of a perfect score, and its ranges are honest" {
  set_time_limit(120s)
  var performances = List<Performance>(), shown_percents = List<Int>(), reaches_in_range = 0

  // Many dancers kick alike, so each piece of advice is worked out once.
  var known = Map<Practice, Advice>()
  for number in 1..=1000 {
    var evening = Game(number)
    for place in 0..5 {
      loop {
        practice = copy evening.dancers[place].practice
        if not known.has(practice) { known[practice] = advise(practice) }
        height = known[practice].trial_height else break
        expect evening.play(:kick(place, height))
      }

      expect evening.play(:choose(place, known[evening.dancers[place].practice].show_height))
    }

    expect evening.play(:perform)
    shown_percents.push(score.total(evening.performances(), 0).percent)
    for performance in evening.performances() {
      performances.push(performance)
      (low, high) = known[performance.practice].hunch.likely_reach()
      if low <= performance.talent.reach <= high { reaches_in_range += 1 }
    }
  }

  total = score.total(performances, 0)
  expect (100.0 * F64(total.earned) / F64(total.perfect)).to_fixed(1) == "93.2"
  expect shown_percents.count(percent => 88 <= percent <= 96) >= 800
  expect reaches_in_range >= 4000
}

fn lineup_for(tour: Game) -> List<Place> { lineup(tour.dancers.map(dancer => dancer.practice)) }

test "on tour, the coach learns from the show's kicks and allows for what they cost" {
  var tour = tour_after([])
  expect lineup_for(tour) == [eivind, tuva, torleiv]
  tour = tour_after(night([], [(eivind, 104), (ola, 92), (ragna, 120)]) + [:perform, :go_on])
  expect lineup_for(tour) == [tuva, torleiv, ragna]
  expect summary(advise(tour.dancers[eivind].practice)).starts_with("try 89, show 87,")
  expect summary(advise(tour.dancers[ola].practice)).starts_with("try 84, show 82,")
  for move in night([], [(eivind, 90), (tuva, 90), (ragna, 90)])
      + [:kick(ola, 88), :perform, :go_on] {
    expect tour.play(move)
  }

  expect summary(advise(tour.dancers[ola].practice)).starts_with("try 85, show 82, reach 81-90,")
}

test "with no kicks left, the coach suggests no practice and the same height for the show" {
  advice = advise(Practice(5), is_out_of_kicks: true)
  expect advice.trial_height is none and advice.show_height == 92
}

test "the same kicks in any order are a tie, which the earlier in the troupe wins" (
  heights: [Height; 4],
) {
  set_time_limit(120s)
  kicks = heights.map(height => Kick { height, is_hit: height < 97 })
  var practices = List.filled(5, Practice(5))
  for place, order in [[0, 1, 2, 3], [3, 2, 1, 0], [1, 3, 0, 2], [2, 0, 3, 1], [3, 0, 2, 1]] {
    for i in order { practices[place].record(kicks[i]) }
  }

  expect lineup(practices) == [0, 1, 2]
}
