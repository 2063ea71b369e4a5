// The proofs that a player can't fish for luck, and that luck changes no move and no score. Nothing
// here runs.
import ./game { Dancer, Game, Move, after_move }
import ./game_score { score_of }
import ./lineup_score { is_plan_of }
import ./odds { Fatigue, Height, Talent }
import ./perfect_tour { Plan }
import ./score { KickScore, TourWorth, score_kick }
import ./troupe { Place, count_by_place, sum_by_place }
import ./truth { DancerTruth, Performance, performances_in }

pub proof fn a_kick_that_hits_would_hit_a_lower_hat(
  dancer: Dancer,
  low: Height,
  high: Height,
  throw: Int,
) {
  claim if low <= high and dancer.would_hit(high, throw) { dancer.would_hit(low, throw) }

  odds.raising_the_hat_never_helps(dancer.hidden_talent(), low, high, dancer.practice.fatigue())
}

// Nobody can fish for a luckier show. With other practice, the same height lands whenever it would
// have landed for a dancer who was at least as tired.
pub proof fn practice_never_rethrows_the_show(rested: Game, tired: Game, place: Place) {
  spec a = rested.dancers[place]
  spec b = tired.dancers[place]

  require rested.has_show_begun
    and tired.has_show_begun
    and not rested.is_tour
    and not tired.is_tour
  require a.hidden_talent() == b.hidden_talent()
    and a.hidden_luck() == b.hidden_luck()
    and a.show_height == b.show_height
  require a.practice.fatigue() <= b.practice.fatigue()

  claim if tired.performances()[place].kick.is_hit { rested.performances()[place].kick.is_hit }

  height = tired.performances()[place].kick.height
  odds.tiring_never_helps(a.hidden_talent(), height, a.practice.fatigue(), b.practice.fatigue())
}

// All of a show's kick but how it and the kicks before it went.
spec fn without_luck(show: Performance?) -> (Talent, Height, Fatigue, Fatigue)? {
  it = try show
  (it.talent, it.kick.height, it.practice.fatigue(), it.practice.fatigue_from_shows())
}

spec fn dance_alike(one: Dancer, other: Dancer) -> Bool {
  one.person == other.person
    and one.hidden_talent() == other.hidden_talent()
    and one.show_height == other.show_height
    and one.practice.kicks.size == other.practice.kicks.size
    and one.practice.kicks_carried == other.practice.kicks_carried
    and one.practice.shows_carried == other.practice.shows_carried
    and one.hidden_shows().size == other.hidden_shows().size
    and every i, show in one.hidden_shows() {
      without_luck(show) == without_luck(other.hidden_shows()[i])
    }
}

// Two games that may differ in their luck, and so in which kicks hit.
pub spec fn alike_but_for_luck(a: Game, b: Game) -> Bool {
  a.has_show_begun == b.has_show_begun
    and a.is_tour == b.is_tour
    and a.night == b.night
    and every place: Place { dance_alike(a.dancers[place], b.dancers[place]) }
}

pub proof fn luck_never_changes_a_move(a: Game, b: Game, move: Move) {
  require alike_but_for_luck(a, b)
  claim a.allows(move) == b.allows(move)
  claim alike_but_for_luck(after_move(a, move), after_move(b, move))

  count_by_place(a.dancers, dancer => dancer.is_dancing())
  count_by_place(b.dancers, dancer => dancer.is_dancing())
  sum_by_place(a.dancers, dancer => dancer.practice.kicks.size)
  sum_by_place(b.dancers, dancer => dancer.practice.kicks.size)
  prove a.allows(move) == b.allows(move)
  prove every place: Place {
    without_luck(a.performance_at(place)) == without_luck(b.performance_at(place))
  }

  prove every place: Place {
    dance_alike(after_move(a, move).dancers[place], after_move(b, move).dancers[place])
  } by {
    cases move
  }
}

pub spec fn truths_alike(one: DancerTruth, other: DancerTruth) -> Bool {
  one.talent == other.talent
    and one.shows.size == other.shows.size
    and every i, show in one.shows { without_luck(show) == without_luck(other.shows[i]) }
}

pub proof fn luck_never_changes_a_truth(a: Game, b: Game) {
  require alike_but_for_luck(a, b)
  claim a.truths().size == b.truths().size
  claim every place, truth in a.truths() { truths_alike(truth, b.truths()[place]) }
}

pub spec fn scores_of(kicks: [Performance]) -> [KickScore] { kicks.map(kick => score_kick(kick)) }

proof fn luck_never_changes_a_dancers_scores(one: [Performance?], other: [Performance?]) {
  require one.size == other.size and one.size <= 3
  require every i, show in one { without_luck(show) == without_luck(other[i]) }
  claim scores_of(one.filter_map(show => show)) == scores_of(other.filter_map(show => show))

  if one.size > 0 {
    luck_never_changes_a_dancers_scores(one[..one.size - 1], other[..one.size - 1])
  }
}

pub proof fn luck_never_changes_a_troupes_scores(one: [DancerTruth], other: [DancerTruth]) {
  require one.size == other.size and one.size <= 5
  require every place, truth in one { truths_alike(truth, other[place]) }
  claim scores_of(performances_in(one)) == scores_of(performances_in(other))

  if one.size > 0 {
    last = one.size - 1
    luck_never_changes_a_troupes_scores(one[..last], other[..last])
    luck_never_changes_a_dancers_scores(one[last].shows, other[last].shows)
    prove identical(performances_in(one), performances_in(one[..last]) + one[last].performances())
    prove identical(
      performances_in(other),
      performances_in(other[..last]) + other[last].performances(),
    )
  }
}

proof fn a_total_goes_by_the_scores(one: [Performance], other: [Performance], lost: TourWorth) {
  require scores_of(one) == scores_of(other) and 0 < one.size <= 15
  claim score.total(one, lost) == score.total(other, lost)

  // Each of a total's sums goes the same way as this one.
  prove one.sum(kick => score_kick(kick).earned) == scores_of(one).sum(it => it.earned)
}

proof fn luck_never_changes_a_plan(
  one: [DancerTruth],
  other: [DancerTruth],
  plan: Plan,
  other_plan: Plan,
) {
  require one.size == 5 and other.size == 5 and every truth in one { truth.shows.size == 3 }
  require every place, truth in one { truths_alike(truth, other[place]) }
  require is_plan_of(plan, one) and is_plan_of(other_plan, other)
  claim plan == other_plan
}

// The same moves keep two games alike but for luck, as is proved above.
pub proof fn luck_never_changes_the_score(a: Game, b: Game) {
  require alike_but_for_luck(a, b)
  claim score_of(a)?.total == score_of(b)?.total

  luck_never_changes_a_truth(a, b)
  luck_never_changes_a_troupes_scores(a.truths(), b.truths())
  prove a.truths().map(truth => truth.talent) == b.truths().map(truth => truth.talent)
  if score_of(a)?.lineups is some(one) and score_of(b)?.lineups is some(other) {
    luck_never_changes_a_plan(a.truths(), b.truths(), one.played, other.played)
  }

  if score_of(a) is some(one) and score_of(b) is some(other) {
    // The same plans with the same talents lose the same.
    prove one.lineups?.lost == other.lineups?.lost
    a_total_goes_by_the_scores(a.performances(), b.performances(), one.lineups?.lost else 0)
  }
}
