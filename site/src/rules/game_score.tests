import ./dice
import ./game_helpers {
  evening_after, flawless_tour, mixed_evening, mixed_tour, through_show, tour_after, up_to_show,
  worn_out_tour,
}
import ./odds { Height, Talent }
import ./troupe { Place, TroupeNumber }

fn figures(game: Game) -> List<Int> {
  total = score_of(game)?.total else panic("the game isn't finished")
  [total.percent, total.earned, total.lost_to_height, total.lost_to_tiring, total.lost_to_lineups]
}

test "a tour's score accounts for every point of the perfect one" {
  expect figures(tour_after(through_show(flawless_tour))) == [100, 19845, 0, 0, 0]
  expect figures(tour_after(through_show(mixed_tour))) == [91, 18080, 296, 249, 1220]
  expect figures(tour_after(through_show(worn_out_tour))) == [88, 17554, 381, 1436, 474]
}

test "a single evening is scored by the same call, and loses nothing to line-ups" {
  expect figures(evening_after(mixed_evening)) == [73, 6976, 2515, 62, 0]
}

test "each of the nine kicks is scored as tired as the dancer was" {
  nine = tour_after(through_show(mixed_tour)).performances().sorted_by(it => it.practice.night())
  expect nine.map(it => it.practice.fatigue()) == [0, 3, 0, 18, 12, 0, 0, 27, 12]
  expect nine.map(it => it.talent.chance(it.kick.height, it.practice.fatigue()))
    == [73, 89, 92, 90, 90, 73, 88, 86, 78]
}

test "there's no score and no talent to be had until the third show" {
  moves = up_to_show(mixed_tour)
  for count in 0..=moves.size {
    tour = tour_after(moves[..count])
    expect score_of(tour) is none and tour.truths().is_empty() and tour.performances().is_empty()
  }
}

// What follows is a slow, plain tour, written from README.md. Its losses are in inches.

data PlainNight { kicks: List<Place>, heights: [Height; 5], resting: (Place, Int) }
  where 1 <= resting.1 <= 4

fn PlainNight.dancing(self) -> List<Int> {
  [0, 1, 2, 3, 4].filter(it => it != @resting.0 and it != (@resting.0 + @resting.1) % 5)
}

fn plain_worth(talent: Talent, height: Int, lost: F64) -> Int {
  d = F64(height - talent.reach) + lost
  chance = 100.0 / (1.0 + (F64(talent.temperament.steepness) * d / 4.0).exp())
  chance.round().to_int_clamped(0, 99) * (height - 72)
}

fn plain_best(talent: Talent, lost: F64) -> Int {
  List.filled_by(49, i => plain_worth(talent, 72 + i, lost)).max() else panic("there are heights")
}

// The most that can be won from these line-ups on, with no practice.
fn plain_perfect(talents: [Talent], lost: [F64], choices: [List<List<Int>>]) -> Int {
  tonight = choices.first() else return 0
  worths = tonight.map(dancing => {
    tomorrow = List.filled_by(5, it => if dancing.has(it) { lost[it] + 3.0 } else { 0.0 })
    dancing.sum(it => plain_best(talents[it], lost[it]))
      + plain_perfect(talents, tomorrow, choices[1..])
  })

  worths.max() else panic("there are line-ups")
}

fn every_three() -> List<List<Int>> {
  var threes = List<List<Int>>()
  for a in 0..5 {
    for b in 0..a {
      for c in 0..b { threes.push([c, b, a]) }
    }
  }

  threes
}

test "any tour is played and scored as a plain one is" (
  number: TroupeNumber,
  nights: [PlainNight; 3],
) {
  set_time_limit(120s)
  members = dice.draw(number)
  talents = members.map(member => member.talent)
  var tour = Game(number, is_tour: true)
  var counts = [0; 5], lost = [0.0; 5], earned = 0, best_as_tired = 0
  for i, night in nights {
    var kicks_left = 8
    for place in night.kicks {
      free = members[place].person.stamina
      is_allowed = kicks_left > 0 and counts[place] < free + 6
      expect tour.play(:kick(place, 90)) == is_allowed
      if not is_allowed { continue }
      kicks_left -= 1
      counts[place] += 1
      lost[place] += 0.25 * F64(max(counts[place] - free, 0))
    }

    for place in 0..5 {
      if night.dancing().has(place) {
        expect tour.play(:choose(place, night.heights[place]))
        earned += plain_worth(talents[place], night.heights[place], lost[place])
        best_as_tired += plain_best(talents[place], lost[place])
        lost[place] += 3.0
      } else {
        (counts[place], lost[place]) = (0, 0.0)
      }
    }

    expect tour.play(:perform) and tour.play(:go_on) == (i < 2)
  }

  unpracticed = plain_perfect(talents, [0.0; 5], nights.map(night => [night.dancing()]))
  perfect = plain_perfect(talents, [0.0; 5], List.filled(3, every_three()))
  expect figures(tour) == [
    100 * earned / perfect,
    earned,
    best_as_tired - earned,
    unpracticed - best_as_tired,
    perfect - unpracticed,
  ]
}
