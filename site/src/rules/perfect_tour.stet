// The best that a troupe could do on tour, with no practice and with its talents known.
import ./game { lineup_size }
import ./odds { Talent }
import ./practice { cost_of_show, tour_nights }
import ./score { TourWorth, Worth, best_worth }
import ./troupe { Place, all_places, troupe_size }

// Whether each dancer is in the show, by their place.
pub type Lineup = [Bool; troupe_size] where it.count(dances => dances) == lineup_size

// The line-ups of a tour, in the order of its nights.
pub type Plan = [Lineup; tour_nights]

pub type Talents = List<Talent> where it.size == troupe_size

// What a dancer wins at the best height, when they've just danced no shows, one or two.
type Form = [Worth; tour_nights]
type Forms = List<Form> where it.size == troupe_size

fn form_of(talent: Talent) -> Form {
  [best_worth(talent, 0), best_worth(talent, cost_of_show), best_worth(talent, 2 * cost_of_show)]
}

// What a plan wins at the best heights. A show costs three inches, until the dancer sits one out.
pub spec fn worth_of(plan: Plan, talents: Talents) -> Int {
  all_places().sum(place => {
    worth_of_nights(talents[place], plan[0][place], plan[1][place], plan[2][place])
  })
}

pub spec fn worth_of_nights(talent: Talent, first: Bool, second: Bool, third: Bool) -> Int {
  (if first { best_worth(talent, 0) } else { 0 })
    + (if second {
      best_worth(talent, if first { 12 } else { 0 })
    } else {
      0
    })
    + (if third {
      best_worth(talent, if not second { 0 } else if first { 24 } else { 12 })
    } else {
      0
    })
}

fn won_by_dancer(form: Form, nights: [Bool; tour_nights]) -> Int {
  var won = 0, shows: Size = 0
  for dances in nights {
    if dances { won += form[shows] }
    shows = if dances { shows + 1 } else { 0 }
  }

  won
}

fn won_by(plan: Plan, forms: Forms) -> TourWorth {
  all_places()
    .sum(place => won_by_dancer(forms[place], [plan[0][place], plan[1][place], plan[2][place]]))
}

proof fn plans_win_their_worth(plan: Plan, talents: Talents) {
  claim won_by(plan, talents.map(talent => form_of(talent))) == worth_of(plan, talents)

  prove every place: Place {
    won_by_dancer(form_of(talents[place]), [plan[0][place], plan[1][place], plan[2][place]])
      == worth_of_nights(talents[place], plan[0][place], plan[1][place], plan[2][place])
  }
}

const lineups: List<Lineup> = [
  [true, true, true, false, false],
  [true, true, false, true, false],
  [true, true, false, false, true],
  [true, false, true, true, false],
  [true, false, true, false, true],
  [true, false, false, true, true],
  [false, true, true, true, false],
  [false, true, true, false, true],
  [false, true, false, true, true],
  [false, false, true, true, true],
]

proof fn every_lineup_is_listed(lineup: Lineup) { claim lineups.has(lineup) }

// `lead` is how much more it's worth than the plan that was played.
pub data PerfectTour { plan: Plan, worth: TourWorth, lead: TourWorth }

data Candidate { plan: Plan, worth: Int }

spec fn is_sound(best: Candidate, played: Plan, talents: Talents) -> Bool {
  best.worth == worth_of(best.plan, talents)
    and (best.plan == played or best.worth > worth_of(played, talents))
}

// Tries all thousand plans. Several may tie, and the player's own is kept if it's one of them.
pub fn perfect_tour(talents: Talents, played: Plan) -> PerfectTour {
  claim never panics
  claim result.worth == worth_of(result.plan, talents)
  claim result.lead == result.worth - worth_of(played, talents)
  claim every plan: Plan { worth_of(plan, talents) <= result.worth }
  claim if worth_of(played, talents) == result.worth { result.plan == played }

  forms: Forms = talents.map(talent => form_of(talent))
  as_played = won_by(played, forms)
  var best = Candidate { plan: played, worth: as_played }
  prove every plan: Plan { won_by(plan, forms) == worth_of(plan, talents) } by {
    plans_win_their_worth(plan, talents)
  }

  prove every lineup: Lineup { lineups.has(lineup) } by { every_lineup_is_listed(lineup) }
  for i, first in lineups {
    invariant is_sound(best, played, talents)
    invariant every plan: Plan {
      if lineups[..i].has(plan[0]) { worth_of(plan, talents) <= best.worth }
    }

    for j, second in lineups {
      invariant is_sound(best, played, talents)
      invariant every plan: Plan {
        if lineups[..i].has(plan[0]) or (plan[0] == first and lineups[..j].has(plan[1])) {
          worth_of(plan, talents) <= best.worth
        }
      }

      for k, third in lineups {
        invariant is_sound(best, played, talents)
        invariant every plan: Plan {
          if lineups[..i].has(plan[0])
              or (plan[0] == first
                and (lineups[..j].has(plan[1])
                  or (plan[1] == second and lineups[..k].has(plan[2])))) {
            worth_of(plan, talents) <= best.worth
          }
        }

        plan = [first, second, third]
        worth = won_by(plan, forms)
        if worth > best.worth { best = Candidate { plan, worth } }
      }
    }
  }

  PerfectTour { plan: best.plan, worth: best.worth, lead: best.worth - as_played }
}
