// The coach, who is given a dancer's Practice and nothing else. That's the kicks that everyone saw
// and the stated tiring rule, so the coach can't know more than the player does.
import ./game { lineup_size }
import ./odds { Fatigue, Height, Reach, Talent, Temperament, longest_reach, shortest_reach }
import ./practice { Chalked, Practice }
import ./score
import ./troupe { Place, all_places, troupe_size }

// One talent that the dancer might have, and how likely that is, from 0 to 1.
data Guess { talent: Talent, weight: F64 }

// What the coach makes of a dancer. `fatigue` is how tired they are now.
pub type Hunch { guesses: List<Guess>, fatigue: Fatigue }

pub data Advice {
  hunch: Hunch,
  // This is none when the coach would stop practicing.
  trial_height: Height?,
  show_height: Height,
}

// On tour, the troupe may be out of kicks for the night.
pub fn advise(practice: Practice, is_out_of_kicks: Bool = false) -> Advice {
  claim never panics
  claim if practice.is_worn_out() or is_out_of_kicks { result.trial_height is none }
  claim if practice.free_kicks_left() > 0 and not is_out_of_kicks {
    result.trial_height is not none
  }

  hunch = Hunch(practice)
  trial_height = if practice.is_worn_out() or is_out_of_kicks {
    none
  } else if practice.free_kicks_left() > 0 {
    some(hunch.most_telling_height())
  } else {
    hunch.height_worth_tiring_for(practice.fatigue_at(practice.kicks.size + 1))
  }

  show_height = height_with_most(height => hunch.worth(height))
  Advice { hunch, trial_height, show_height }
}

// Returns the three who are expected to win most tonight, in the troupe's order.
pub fn lineup(practices: [Practice]) -> List<Place> {
  require practices.size == troupe_size
  claim never panics

  // The same kicks in another order are a tie, though they differ in a float's last digits.
  top_three(practices.map(it => (1e9 * Hunch(it).best_worth()).round().to_int_clamped()))
}

fn top_three(worths: [Int]) -> List<Place> {
  require worths.size == troupe_size
  claim result.size == 3 and result[0] < result[1] < result[2]
  claim every picked in result {
    every other: Place {
      result.has(other)
        or worths[picked] > worths[other]
        or (worths[picked] == worths[other] and picked < other)
    }
  }

  all_places().filter(place => {
    all_places().count(other => (worths[other], place) > (worths[place], other)) < lineup_size
  })
}

// Every talent starts out equally likely, and is then weighed by how well it explains the kicks.
fn Hunch.new(practice: Practice) -> Hunch {
  seen = practice.seen_kicks()
  var guesses = List<Guess>()
  for reach in shortest_reach..=longest_reach {
    for temperament in Temperament.all {
      talent = Talent { reach, temperament }
      guesses.push(Guess { talent, weight: likelihood(talent, seen) })
    }
  }

  total = guesses.sum(guess => guess.weight)
  for edit guess in guesses { guess.weight /= total }
  Hunch { guesses, fatigue: practice.fatigue() }
}

// No kick is taken to be impossible, so there's always some talent left to believe in.
const least_likelihood = 1e-9

fn likelihood(talent: Talent, seen: [Chalked]) -> F64 {
  var product = 1.0
  for chalked in seen {
    hit = fraction(talent.chance(chalked.kick.height, chalked.fatigue))
    product *= max(if chalked.kick.is_hit { hit } else { 1.0 - hit }, least_likelihood)
  }

  product
}

// The coach's chance, from 0 to 1, that the dancer's next kick would hit this height.
pub fn Hunch.chance(self, height: Height) -> F64 {
  @guesses.sum(guess => guess.weight * fraction(guess.talent.chance(height, @fatigue)))
}

// The coach's chance, from 0 to 1, that this was the dancer's reach when they were fresh.
pub fn Hunch.belief_in(self, reach: Reach) -> F64 {
  @guesses.sum(guess => if guess.talent.reach == reach { guess.weight } else { 0.0 })
}

// Returns the ends of a range that leaves out at most a tenth of the coach's belief on each side.
pub fn Hunch.likely_reach(self) -> (Reach, Reach) { (@reach_past(0.1), @reach_past(0.9)) }

fn Hunch.reach_past(self, share: F64) -> Reach {
  var belief = 0.0
  for reach in shortest_reach..longest_reach {
    belief += @belief_in(reach)
    if belief > share { return reach }
  }

  longest_reach
}

fn Hunch.worth(self, height: Height) -> F64 { @chance(height) * F64(score.points_for(height)) }

// A kick tells the most when the coach can't call it, but could if the dancer's talent were known.
fn Hunch.most_telling_height(self) -> Height {
  height_with_most(height => {
    noise = @guesses.sum(guess => {
      guess.weight * entropy(fraction(guess.talent.chance(height, @fatigue)))
    })

    entropy(@chance(height)) - noise
  })
}

// Looks one kick ahead. Returns none unless what that kick would teach is worth more than the reach
// that it would cost.
fn Hunch.height_worth_tiring_for(self, fatigue_afterward: Fatigue) -> Height? {
  trial = height_with_most(height => @worth_after_trial(height, fatigue_afterward))
  if @worth_after_trial(trial, fatigue_afterward) > @best_worth() { trial } else { none }
}

// Returns what the show would be worth on average, if its height were chosen after this trial.
fn Hunch.worth_after_trial(self, trial: Height, fatigue_afterward: Fatigue) -> F64 {
  // The weights in each of these add up to the chance of its outcome, so their worths can be added.
  var if_hit = Hunch { guesses: [], fatigue: fatigue_afterward }, if_missed = copy if_hit
  for guess in @guesses {
    hit = fraction(guess.talent.chance(trial, @fatigue))
    if_hit.guesses.push(Guess { ..guess, weight: guess.weight * hit })
    if_missed.guesses.push(Guess { ..guess, weight: guess.weight * (1.0 - hit) })
  }

  if_hit.best_worth() + if_missed.best_worth()
}

fn Hunch.best_worth(self) -> F64 { @worth(height_with_most(height => @worth(height))) }

fn height_with_most(value: fn(Height) -> F64) -> Height {
  odds.all_heights().max_by(height => value(height)) else panic("there are always heights")
}

fn entropy(chance: F64) -> F64 {
  if chance <= 0.0 or chance >= 1.0 { return 0.0 }
  -chance * chance.ln() - (1.0 - chance) * (1.0 - chance).ln()
}

fn fraction(percent: Int) -> F64 { F64(percent) / 100.0 }
