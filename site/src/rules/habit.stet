// Whether the player tends to set the hat too high or too low, over all their shows.
import ./game { Game }
import ./luck_proofs { alike_but_for_luck }
import ./report { report_on }
import ./score { score_kick }

// The average is in tenths of an inch, and is negative for too low.
pub type Habit {
  pub readonly kicks: Int,
  pub readonly too_high: Int,
  pub readonly too_low: Int,
  pub readonly just_right: Int,
  pub readonly average_tenths: Int,
}
  claim @kicks > 0 and @too_high + @too_low + @just_right == @kicks

  // Nobody is told that they lean a way in which they never erred.
  claim (@average_tenths <= 0 or @too_high > 0) and (@average_tenths >= 0 or @too_low > 0)

// Returns how far off each show kick was. That would tell of the talents, so a tour gives none
// until its third show.
pub fn inches_off(game: Game) -> List<Int> {
  claim never panics
  claim if not game.is_finished() { result.is_empty() }
  claim if report_on(game) is some(report) {
    result == report.reviews.map(review => review.score.inches_off)
  }

  game.performances().map(kick => score_kick(kick).inches_off)
}

// Returns none if there are no kicks to count.
pub fn habit_over(games: [Game]) -> Habit? {
  spec all = games.flat_map(game => inches_off(game))
  claim (result is none) == all.is_empty()
  claim if result is some(it) {
    it.kicks == all.size
      and it.too_high == all.count(gap => gap > 0)
      and it.too_low == all.count(gap => gap < 0)
      and it.just_right == all.count(gap => gap == 0)
      and is_rounded(it.average_tenths, 10 * all.sum(), all.size)
  }

  gaps = games.flat_map(game => inches_off(game))
  if gaps.is_empty() { return none }
  Habit {
    kicks: gaps.size,
    too_high: gaps.count(gap => gap > 0),
    too_low: gaps.count(gap => gap < 0),
    just_right: gaps.count(gap => gap == 0),
    average_tenths: rounded(10 * gaps.sum(), gaps.size),
  }
}

// The quotient is the nearest whole number, and a half has gone away from zero.
spec fn is_rounded(quotient: Int, total: Int, count: Int) -> Bool {
  error = quotient * count - total
  if total < 0 { -count <= 2 * error < count } else { -count < 2 * error <= count }
}

fn rounded(total: Int, count: Size) -> Int {
  require count > 0
  claim is_rounded(result, total, count)

  distance = (2 * total.abs() + count) / (2 * count)
  if total < 0 { -distance } else { distance }
}

expect [-15, -14, -5, -4, 0, 4, 5, 14, 15].map(total => rounded(total, 10))
  == [-2, -1, -1, 0, 0, 0, 1, 1, 2]

proof fn luck_never_changes_the_inches_off(a: Game, b: Game) {
  require alike_but_for_luck(a, b)
  claim inches_off(a) == inches_off(b)

  // The two give out the same truths but for the hits, and no kick's score looks at those.
  luck_proofs.luck_never_changes_a_truth(a, b)
  luck_proofs.luck_never_changes_a_troupes_scores(a.truths(), b.truths())
}

pub proof fn luck_never_changes_the_summary(one: [Game], other: [Game]) {
  require one.size == other.size
  require every i, game in one { alike_but_for_luck(game, other[i]) }
  claim habit_over(one) == habit_over(other)

  prove every i in 0..one.size { inches_off(one[i]) == inches_off(other[i]) } by {
    luck_never_changes_the_inches_off(one[i], other[i])
  }
}
