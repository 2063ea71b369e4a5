// What a finished tour's line-ups lost, beside those of the perfect one.
import ./perfect_tour { Lineup, Plan, perfect_tour, worth_of, worth_of_nights }
import ./practice { Night }
import ./score { TourWorth, best_worth, score_kick }
import ./troupe { count_by_place, sum_by_place }
import ./truth { DancerTruth, Performance, performances_in }

pub data LineupScore { played: Plan, perfect: Plan, lost: TourWorth }

pub fn score_lineups(truths: [DancerTruth]) -> LineupScore {
  proved require truths.size == 5 and every truth in truths { truth.shows.size == 3 }
  proved require every night: Night { truths.count(truth => truth.danced_on(night)) == 3 }
  claim never panics
  claim is_plan_of(result.played, truths)

  // The perfect tour is a plan that could be danced, and no plan is worth more.
  spec talents = truths.map(truth => truth.talent)
  claim every plan: Plan { worth_of(plan, talents) <= worth_of(result.perfect, talents) }
  claim result.lost == worth_of(result.perfect, talents) - worth_of(result.played, talents)

  // So the line-ups lose just what the nine kicks' own scores leave out.
  spec nine = performances_in(truths)
  claim worth_of(result.played, talents) == nine.sum(kick => score_kick(kick).perfect)
  claim worth_of(result.played, talents) > 0

  played = [lineup_on(truths, 1), lineup_on(truths, 2), lineup_on(truths, 3)]
  best = perfect_tour(truths.map(truth => truth.talent), played)
  proof a_troupe_pays_for_each_show(truths)
  proof sum_by_place(truths, truth => unpracticed(truth))
  prove at_best(nine) == worth_of(played, talents)
  prove at_best(nine) > 0
  proof sum_same(
    nine,
    kick => score_kick(kick).perfect,
    kick => best_worth(kick.talent, kick.practice.fatigue_from_shows()),
  )
  LineupScore { played, perfect: best.plan, lost: best.lead }
}

fn lineup_on(truths: [DancerTruth], night: Night) -> Lineup {
  require truths.size == 5
  require truths.count(truth => truth.danced_on(night)) == 3
  claim every place, truth in truths { result[place] == truth.danced_on(night) }

  var lineup = [false; 5]
  for place, truth in truths { lineup[place] = truth.danced_on(night) }
  proof count_by_place(truths, truth => truth.danced_on(night))
  proof count_by_place(lineup, dances => dances)
  lineup
}

pub spec fn is_plan_of(plan: Plan, truths: [DancerTruth]) -> Bool {
  every place, truth in truths {
    every i, show in truth.shows { plan[i][place] == (show is not none) }
  }
}

spec fn unpracticed(truth: DancerTruth) -> Int {
  worth_of_nights(truth.talent, truth.danced_on(1), truth.danced_on(2), truth.danced_on(3))
}

// What these kicks would have won at the best heights, with no practice.
spec fn at_best(kicks: [Performance]) -> Int {
  kicks.sum(kick => best_worth(kick.talent, kick.practice.fatigue_from_shows()))
}

spec fn at_best_if_danced(show: Performance?) -> Int {
  kick = show else return 0
  best_worth(kick.talent, kick.practice.fatigue_from_shows())
}

proof fn nights_off_win_nothing(shows: [Performance?]) {
  claim at_best(shows.filter_map(show => show)) == shows.sum(show => at_best_if_danced(show))
}

proof fn a_dancer_pays_for_each_show(truth: DancerTruth) {
  require truth.shows.size == 3
  claim at_best(truth.performances()) == unpracticed(truth)

  nights_off_win_nothing(truth.shows)
  prove identical(truth.shows, [truth.shows[0], truth.shows[1], truth.shows[2]])
}

proof fn a_troupe_pays_for_each_show(truths: [DancerTruth]) {
  require truths.size <= 5 and every truth in truths { truth.shows.size == 3 }
  claim at_best(performances_in(truths)) == truths.sum(truth => unpracticed(truth))

  if truths.size > 0 {
    a_troupe_pays_for_each_show(truths[..truths.size - 1])
    a_dancer_pays_for_each_show(truths[truths.size - 1])
    prove identical(
      performances_in(truths),
      performances_in(truths[..truths.size - 1]) + truths[truths.size - 1].performances(),
    )
  }
}
