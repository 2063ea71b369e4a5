// The score of a finished tour, which is set against the perfect one.
import ./game { Game, Part, Performance }
import ./perfect_tour { Lineup, Plan, perfect_tour, worth_of, worth_of_nights }
import ./practice { Night }
import ./score { Total, best_worth, mark }
import ./troupe { count_by_place, sum_by_place }

pub data TourScore { parts: List<Part>, total: Total, played: Plan, perfect_plan: Plan }

// Returns the nine kicks, with each dancer's together.
pub fn performances(parts: [Part]) -> List<Performance> {
  require parts.size <= 5
  claim never panics
  claim terminates
  claim result.size <= 3 * parts.size

  parts.flat_map(part => part.performances())
}

spec fn unpracticed(part: Part) -> Int {
  worth_of_nights(part.talent, part.danced_on(1), part.danced_on(2), part.danced_on(3))
}

// What these kicks would have won at the best heights, with no practice.
spec fn at_best(kicks: [Performance]) -> Int {
  kicks.sum(kick => best_worth(kick.talent, kick.practice.fatigue_from_shows()))
}

spec fn at_best_if_danced(show: Performance?) -> Int {
  kick = show else return 0
  best_worth(kick.talent, kick.practice.fatigue_from_shows())
}

proof fn nights_off_win_nothing(shows: [Performance?]) {
  claim at_best(shows.filter_map(show => show)) == shows.sum(show => at_best_if_danced(show))
}

proof fn a_dancer_pays_for_each_show(part: Part) {
  claim at_best(part.performances()) == unpracticed(part)

  nights_off_win_nothing(part.shows)
  prove identical(part.shows, [part.shows[0], part.shows[1], part.shows[2]])
}

proof fn a_troupe_pays_for_each_show(parts: [Part]) {
  require parts.size <= 5
  claim at_best(performances(parts)) == parts.sum(part => unpracticed(part))

  if parts.size > 0 {
    a_troupe_pays_for_each_show(parts[..parts.size - 1])
    a_dancer_pays_for_each_show(parts[parts.size - 1])
    prove identical(
      performances(parts),
      performances(parts[..parts.size - 1]) + parts[parts.size - 1].performances(),
    )
  }
}

// Returns none until the third show.
pub fn score_tour(tour: Game) -> TourScore? {
  claim never panics
  claim (result is not none) == (tour.is_tour and tour.has_show_begun and tour.night == 3)

  spec nine = performances(tour.parts())
  spec talents = tour.parts().map(part => part.talent)
  claim if result is some(it) {
    it.parts == tour.parts() and every place, part in it.parts {
      every i, show in part.shows { it.played[i][place] == (show is not none) }
    }
  }

  // The perfect tour is a plan that could be danced, and no plan is worth more.
  claim if result is some(it) {
    it.total.perfect == worth_of(it.perfect_plan, talents)
      and every plan: Plan { worth_of(plan, talents) <= it.total.perfect }
  }

  claim if result is some(it) {
    Total { earned, lost_to_height, lost_to_tiring, lost_to_lineups, perfect, percent } = it.total
    earned == nine.sum(kick => mark(kick).earned)
      and lost_to_height == nine.sum(kick => mark(kick).lost_to_height)
      and earned + lost_to_height + lost_to_tiring == worth_of(it.played, talents)
      and earned + lost_to_height + lost_to_tiring + lost_to_lineups == perfect
      and percent == 100 * earned / perfect
  }

  // No tour beats the perfect one, and nothing that's called lost is a gain.
  claim if result is some(it) {
    0 <= it.total.earned <= it.total.perfect
      and (it.total.percent == 100) == (it.total.earned == it.total.perfect)
      and it.total.lost_to_height >= 0
      and it.total.lost_to_tiring >= 0
      and it.total.lost_to_lineups >= 0
  }

  parts = tour.parts()
  if parts.is_empty() { return none }
  played = [lineup_on(parts, 1), lineup_on(parts, 2), lineup_on(parts, 3)]
  best = perfect_tour(parts.map(part => part.talent), played)
  kicks = performances(parts)
  proof a_troupe_pays_for_each_show(parts)
  proof sum_by_place(parts, part => unpracticed(part))
  prove at_best(kicks) == worth_of(played, parts.map(part => part.talent))
  prove at_best(kicks) > 0
  proof sum_same(
    kicks,
    kick => mark(kick).perfect,
    kick => best_worth(kick.talent, kick.practice.fatigue_from_shows()),
  )
  with_these_lineups = score.total(kicks)
  total = Total {
    ..with_these_lineups,
    lost_to_lineups: best.worth - with_these_lineups.perfect,
    perfect: best.worth,
    percent: 100 * with_these_lineups.earned / best.worth,
  }

  TourScore { parts, total, played, perfect_plan: best.plan }
}

fn lineup_on(parts: [Part], night: Night) -> Lineup {
  require parts.size == 5
  require parts.count(part => part.danced_on(night)) == 3
  claim every place, part in parts { result[place] == part.danced_on(night) }

  var lineup = [false; 5]
  for place, part in parts { lineup[place] = part.danced_on(night) }
  proof count_by_place(parts, part => part.danced_on(night))
  proof count_by_place(lineup, dances => dances)
  lineup
}
