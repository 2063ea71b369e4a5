// The score of a finished tour, which is set against the perfect one.
import ./evening { Evening, Part, Performance }
import ./perfect_tour { Lineup, Plan, perfect_tour, worth_of }
import ./score { Total, mark }

pub data TourScore { parts: List<Part>, total: Total, played: Plan, perfect_plan: Plan }

// Returns the nine kicks, with each dancer's together.
pub fn performances(parts: [Part]) -> List<Performance> {
  parts.flat_map(part => part.performances())
}

// Returns none until the third show.
pub fn score_tour(tour: Evening) -> TourScore? {
  claim never panics
  claim (result is not none) == (tour.is_tour and tour.is_over and tour.night == 3)

  spec nine = performances(tour.parts())
  spec talents = tour.parts().map(part => part.talent)
  claim if result is some(it) {
    it.parts == tour.parts() and every place, part in it.parts {
      every night, show in part.shows { it.played[night][place] == (show is not none) }
    }
  }

  // The perfect tour is a plan that could be danced, and no plan is worth more.
  claim if result is some(it) {
    it.total.perfect == worth_of(it.perfect_plan, talents)
      and every plan: Plan { worth_of(plan, talents) <= it.total.perfect }
  }

  claim if result is some(it) {
    Total { earned, lost_to_height, lost_to_tiring, lost_to_lineups, perfect, percent } = it.total
    earned == nine.sum(kick => mark(kick).earned)
      and lost_to_height == nine.sum(kick => mark(kick).lost_to_height)
      and earned + lost_to_height + lost_to_tiring == worth_of(it.played, talents)
      and earned + lost_to_height + lost_to_tiring + lost_to_lineups == perfect
      and percent == 100 * earned / perfect
  }

  // No tour beats the perfect one, and nothing that's called lost is a gain.
  claim if result is some(it) {
    0 <= it.total.earned <= it.total.perfect
      and (it.total.percent == 100) == (it.total.earned == it.total.perfect)
      and it.total.lost_to_height >= 0
      and it.total.lost_to_tiring >= 0
      and it.total.lost_to_lineups >= 0
  }

  parts = tour.parts()
  if parts.is_empty() { return none }
  played = [lineup_on(parts, 0), lineup_on(parts, 1), lineup_on(parts, 2)]
  best = perfect_tour(parts.map(part => part.talent), played)
  with_these_lineups = score.total(performances(parts))
  total = Total {
    ..with_these_lineups,
    lost_to_lineups: best.worth - with_these_lineups.perfect,
    perfect: best.worth,
    percent: 100 * with_these_lineups.earned / best.worth,
  }

  TourScore { parts, total, played, perfect_plan: best.plan }
}

// `night` counts from 0.
fn lineup_on(parts: [Part], night: Size) -> Lineup {
  require parts.size == 5 and night < 3
  require parts.count(part => part.shows[night] is not none) == 3

  var lineup = [false; 5]
  for place, part in parts { lineup[place] = part.shows[night] is not none }
  lineup
}
