// The proofs that the same moves get a tour the same score, and any play the same summary, whatever
// the luck. Nothing here runs.
import ./game { Game, Part, Performance, alike_but_for_luck, parts_alike, without_luck }
import ./habit { habit_over, inches_off }
import ./perfect_tour { Plan }
import ./score { Mark, mark }
import ./tour_score { performances, score_tour }

spec fn marks_of(kicks: [Performance]) -> [Mark] { kicks.map(kick => mark(kick)) }

proof fn luck_never_changes_a_dancers_marks(one: [Performance?], other: [Performance?]) {
  require one.size == other.size and one.size <= 3
  require every i, show in one { without_luck(show) == without_luck(other[i]) }
  claim marks_of(one.filter_map(show => show)) == marks_of(other.filter_map(show => show))

  if one.size > 0 {
    luck_never_changes_a_dancers_marks(one[..one.size - 1], other[..one.size - 1])
  }
}

proof fn luck_never_changes_a_troupes_marks(one: [Part], other: [Part]) {
  require one.size == other.size and one.size <= 5
  require every place, part in one { parts_alike(part, other[place]) }
  claim marks_of(performances(one)) == marks_of(performances(other))

  if one.size > 0 {
    last = one.size - 1
    luck_never_changes_a_troupes_marks(one[..last], other[..last])
    luck_never_changes_a_dancers_marks(one[last].shows, other[last].shows)
    prove identical(performances(one), performances(one[..last]) + one[last].performances())
    prove identical(performances(other), performances(other[..last]) + other[last].performances())
  }
}

proof fn sums_go_by_marks(one: [Performance], other: [Performance]) {
  require marks_of(one) == marks_of(other)
  claim one.sum(kick => mark(kick).earned) == other.sum(kick => mark(kick).earned)
  claim one.sum(kick => mark(kick).lost_to_height) == other.sum(kick => mark(kick).lost_to_height)

  // Each of these sums goes the same way as this one.
  prove one.sum(kick => mark(kick).earned) == marks_of(one).sum(it => it.earned)
}

spec fn is_plan_of(plan: Plan, parts: [Part]) -> Bool {
  every place, part in parts {
    every i, show in part.shows { plan[i][place] == (show is not none) }
  }
}

proof fn luck_never_changes_a_plan(one: [Part], other: [Part], plan: Plan, other_plan: Plan) {
  require one.size == 5 and other.size == 5
  require every place, part in one { parts_alike(part, other[place]) }
  require is_plan_of(plan, one) and is_plan_of(other_plan, other)
  claim plan == other_plan
}

// The same moves keep two tours alike but for luck, as game.stet proves.
pub proof fn luck_never_changes_the_score(a: Game, b: Game) {
  require alike_but_for_luck(a, b)
  claim score_tour(a)?.total == score_tour(b)?.total

  game.luck_never_changes_a_part(a, b)
  luck_never_changes_a_troupes_marks(a.parts(), b.parts())
  sums_go_by_marks(performances(a.parts()), performances(b.parts()))
  prove a.parts().map(part => part.talent) == b.parts().map(part => part.talent)
  if score_tour(a) is some(one) and score_tour(b) is some(other) {
    luck_never_changes_a_plan(a.parts(), b.parts(), one.played, other.played)
  }
}

proof fn luck_never_changes_the_inches_off(a: Game, b: Game) {
  require alike_but_for_luck(a, b)
  claim inches_off(a) == inches_off(b)

  game.luck_never_changes_a_part(a, b)
  luck_never_changes_a_troupes_marks(a.parts(), b.parts())
}

pub proof fn luck_never_changes_the_summary(one: [Game], other: [Game]) {
  require one.size == other.size
  require every i, game in one { alike_but_for_luck(game, other[i]) }
  claim habit_over(one) == habit_over(other)

  prove every i in 0..one.size { inches_off(one[i]) == inches_off(other[i]) } by {
    luck_never_changes_the_inches_off(one[i], other[i])
  }

  flat_map_same(one, it => inches_off(it), other, it => inches_off(it))
}
