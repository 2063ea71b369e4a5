// The best that a troupe could do on tour, with no practice and with its talents known.
import ./evening { lineup_size }
import ./odds { Talent }
import ./practice { cost_of_show, tour_nights }
import ./score { Worth, best_worth }
import ./troupe { Place, all_places, troupe_size }

// Whether each dancer is in the show, by their place.
pub type Lineup = [Bool; troupe_size] where it.count(dances => dances) == lineup_size

pub type Plan = [Lineup; tour_nights]

// What a dancer wins at the best height, when they've just danced no shows, one or two.
type Form = [Worth; tour_nights]

fn form_of(talent: Talent) -> Form {
  [best_worth(talent, 0), best_worth(talent, cost_of_show), best_worth(talent, 2 * cost_of_show)]
}

// What a plan wins at the best heights. A show costs three inches, until the dancer sits one out.
pub spec fn worth_of(plan: Plan, talents: [Talent]) -> Int {
  all_places().sum(place => {
    worth_of_nights(talents[place], plan[0][place], plan[1][place], plan[2][place])
  })
}

pub spec fn worth_of_nights(talent: Talent, first: Bool, second: Bool, third: Bool) -> Int {
  (if first { best_worth(talent, 0) } else { 0 })
    + (if second {
      best_worth(talent, if first { 12 } else { 0 })
    } else {
      0
    })
    + (if third {
      best_worth(talent, if not second { 0 } else if first { 24 } else { 12 })
    } else {
      0
    })
}

fn won_by(plan: Plan, forms: [Form]) -> Int {
  require forms.size == troupe_size

  all_places().sum(place => {
    var won = 0, shows: Size = 0
    for lineup in plan {
      if lineup[place] { won += forms[place][shows] }
      shows = if lineup[place] { shows + 1 } else { 0 }
    }

    won
  })
}

const lineups: List<Lineup> = [
  [true, true, true, false, false],
  [true, true, false, true, false],
  [true, true, false, false, true],
  [true, false, true, true, false],
  [true, false, true, false, true],
  [true, false, false, true, true],
  [false, true, true, true, false],
  [false, true, true, false, true],
  [false, true, false, true, true],
  [false, false, true, true, true],
]

// `worth` is in hundredths of a point.
pub data PerfectTour { plan: Plan, worth: Int }

// Tries all thousand plans. Several may tie, and the player's own is kept if it's one of them.
pub fn perfect_tour(talents: [Talent], played: Plan) -> PerfectTour {
  require talents.size == troupe_size
  claim never panics
  claim result.worth == worth_of(result.plan, talents)
  claim every plan: Plan { worth_of(plan, talents) <= result.worth }
  claim if worth_of(played, talents) == result.worth { result.plan == played }

  forms = talents.map(talent => form_of(talent))
  var best = PerfectTour { plan: played, worth: won_by(played, forms) }
  for first in lineups {
    for second in lineups {
      for third in lineups {
        plan = [first, second, third]
        worth = won_by(plan, forms)
        if worth > best.worth { best = PerfectTour { plan, worth } }
      }
    }
  }

  best
}
