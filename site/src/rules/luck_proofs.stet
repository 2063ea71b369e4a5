// The proofs that a player can't fish for luck, and that luck changes no move and no score. Nothing
// here runs.
import ./game { Dancer, Game, Move, Part, Performance, after_move }
import ./odds { Fatigue, Height, Talent }
import ./perfect_tour { Plan }
import ./score { Mark, mark }
import ./tour_score { performances, score_tour }
import ./troupe { Place, count_by_place, sum_by_place }

pub proof fn a_kick_that_hits_would_hit_a_lower_hat(
  dancer: Dancer,
  low: Height,
  high: Height,
  throw: Int,
) {
  claim if low <= high and dancer.would_hit(high, throw) { dancer.would_hit(low, throw) }

  odds.raising_the_hat_never_helps(dancer.hidden_talent(), low, high, dancer.practice.fatigue())
}

// Nobody can fish for a luckier show. With other practice, the same height lands whenever it would
// have landed for a dancer who was at least as tired.
pub proof fn practice_never_rethrows_the_show(rested: Game, tired: Game, place: Place) {
  spec a = rested.dancers[place]
  spec b = tired.dancers[place]

  require rested.has_show_begun
    and tired.has_show_begun
    and not rested.is_tour
    and not tired.is_tour
  require a.hidden_talent() == b.hidden_talent()
    and a.hidden_luck() == b.hidden_luck()
    and a.show_height == b.show_height
  require a.practice.fatigue() <= b.practice.fatigue()

  claim if tired.performances()[place].kick.is_hit { rested.performances()[place].kick.is_hit }

  height = tired.performances()[place].kick.height
  odds.tiring_never_helps(a.hidden_talent(), height, a.practice.fatigue(), b.practice.fatigue())
}

// All of a show's kick but how it and the kicks before it went.
spec fn without_luck(show: Performance?) -> (Talent, Height, Fatigue, Fatigue)? {
  it = try show
  (it.talent, it.kick.height, it.practice.fatigue(), it.practice.fatigue_from_shows())
}

spec fn dance_alike(one: Dancer, other: Dancer) -> Bool {
  one.person == other.person
    and one.hidden_talent() == other.hidden_talent()
    and one.show_height == other.show_height
    and one.practice.kicks.size == other.practice.kicks.size
    and one.practice.kicks_carried == other.practice.kicks_carried
    and one.practice.shows_carried == other.practice.shows_carried
    and one.hidden_shows().size == other.hidden_shows().size
    and every i, show in one.hidden_shows() {
      without_luck(show) == without_luck(other.hidden_shows()[i])
    }
}

// Two games that may differ in their luck, and so in which kicks hit.
pub spec fn alike_but_for_luck(a: Game, b: Game) -> Bool {
  a.has_show_begun == b.has_show_begun
    and a.is_tour == b.is_tour
    and a.night == b.night
    and every place: Place { dance_alike(a.dancers[place], b.dancers[place]) }
}

pub proof fn luck_never_changes_a_move(a: Game, b: Game, move: Move) {
  require alike_but_for_luck(a, b)
  claim a.allows(move) == b.allows(move)
  claim alike_but_for_luck(after_move(a, move), after_move(b, move))

  count_by_place(a.dancers, dancer => dancer.is_dancing())
  count_by_place(b.dancers, dancer => dancer.is_dancing())
  sum_by_place(a.dancers, dancer => dancer.practice.kicks.size)
  sum_by_place(b.dancers, dancer => dancer.practice.kicks.size)
  prove a.allows(move) == b.allows(move)
  prove every place: Place {
    without_luck(a.performance_at(place)) == without_luck(b.performance_at(place))
  }

  prove every place: Place {
    dance_alike(after_move(a, move).dancers[place], after_move(b, move).dancers[place])
  } by {
    cases move
  }
}

pub spec fn parts_alike(one: Part, other: Part) -> Bool {
  one.talent == other.talent
    and every i in 0..3 { without_luck(one.shows[i]) == without_luck(other.shows[i]) }
}

pub proof fn luck_never_changes_a_part(a: Game, b: Game) {
  require alike_but_for_luck(a, b)
  claim a.parts().size == b.parts().size
  claim every place, part in a.parts() { parts_alike(part, b.parts()[place]) }
}

pub spec fn marks_of(kicks: [Performance]) -> [Mark] { kicks.map(kick => mark(kick)) }

proof fn luck_never_changes_a_dancers_marks(one: [Performance?], other: [Performance?]) {
  require one.size == other.size and one.size <= 3
  require every i, show in one { without_luck(show) == without_luck(other[i]) }
  claim marks_of(one.filter_map(show => show)) == marks_of(other.filter_map(show => show))

  if one.size > 0 {
    luck_never_changes_a_dancers_marks(one[..one.size - 1], other[..one.size - 1])
  }
}

pub proof fn luck_never_changes_a_troupes_marks(one: [Part], other: [Part]) {
  require one.size == other.size and one.size <= 5
  require every place, part in one { parts_alike(part, other[place]) }
  claim marks_of(performances(one)) == marks_of(performances(other))

  if one.size > 0 {
    last = one.size - 1
    luck_never_changes_a_troupes_marks(one[..last], other[..last])
    luck_never_changes_a_dancers_marks(one[last].shows, other[last].shows)
    prove identical(performances(one), performances(one[..last]) + one[last].performances())
    prove identical(performances(other), performances(other[..last]) + other[last].performances())
  }
}

proof fn sums_go_by_marks(one: [Performance], other: [Performance]) {
  require marks_of(one) == marks_of(other)
  claim one.sum(kick => mark(kick).earned) == other.sum(kick => mark(kick).earned)
  claim one.sum(kick => mark(kick).lost_to_height) == other.sum(kick => mark(kick).lost_to_height)

  // Each of these sums goes the same way as this one.
  prove one.sum(kick => mark(kick).earned) == marks_of(one).sum(it => it.earned)
}

spec fn is_plan_of(plan: Plan, parts: [Part]) -> Bool {
  every place, part in parts {
    every i, show in part.shows { plan[i][place] == (show is not none) }
  }
}

proof fn luck_never_changes_a_plan(one: [Part], other: [Part], plan: Plan, other_plan: Plan) {
  require one.size == 5 and other.size == 5
  require every place, part in one { parts_alike(part, other[place]) }
  require is_plan_of(plan, one) and is_plan_of(other_plan, other)
  claim plan == other_plan
}

// The same moves keep two tours alike but for luck, as is proved above.
pub proof fn luck_never_changes_the_score(a: Game, b: Game) {
  require alike_but_for_luck(a, b)
  claim score_tour(a)?.total == score_tour(b)?.total

  luck_never_changes_a_part(a, b)
  luck_never_changes_a_troupes_marks(a.parts(), b.parts())
  sums_go_by_marks(performances(a.parts()), performances(b.parts()))
  prove a.parts().map(part => part.talent) == b.parts().map(part => part.talent)
  if score_tour(a) is some(one) and score_tour(b) is some(other) {
    luck_never_changes_a_plan(a.parts(), b.parts(), one.played, other.played)
  }
}
