// The chance that a kick lands. It's worked out in whole numbers, so that it can be proved.

pub const lowest_height = 72
pub const highest_height = 120
pub const shortest_reach = 80
pub const longest_reach = 112

// How far the hat is above the floor, in whole inches.
pub type Height = Int where lowest_height <= it <= highest_height

// The height at which a fresh dancer hits the hat half the time.
pub type Reach = Int where shortest_reach <= it <= longest_reach

// How much reach a dancer has lost by tiring, in quarters of an inch.
pub type Fatigue = Int where 0 <= it <= 100

pub type Percent = Int where 0 <= it <= 100

// The steeper a dancer's curve is, the fewer inches lie between a safe height and a hopeless one.
pub table Temperament | steepness: Int | label: Str {
  steady              | 5              | "Steady"
  uneven              | 2              | "Uneven"
  erratic             | 1              | "Erratic"
}

// The two things about a dancer that the player has to guess.
pub data Talent { reach: Reach, temperament: Temperament }

// Every dancer's curve is this S, stretched by their temperament and centered on their reach.
const curve_radius = 96
const curve: List<Percent> = List.filled_by(2 * curve_radius + 1, at => logistic(at - curve_radius))

// It stops at 99, since the best of dancers sometimes misses.
fn logistic(strain: Int) -> Percent {
  (100.0 / (1.0 + (F64(strain) / 16.0).exp())).round().to_int_clamped(0, 99)
}

pub fn Talent.chance(self, height: Height, fatigue: Fatigue) -> Percent {
  claim result < 100
  claim if 4 * height == 4 * @reach - fatigue { result == 50 }
  claim if 4 * height < 4 * @reach - fatigue { result > 50 }
  claim if 4 * height > 4 * @reach - fatigue { result < 50 }

  quarters_beyond_reach = 4 * (height - @reach) + fatigue
  strain = quarters_beyond_reach * @temperament.steepness
  curve[curve_radius + strain.clamp(-curve_radius, curve_radius)]
}

pub proof fn raising_the_hat_never_helps(
  talent: Talent,
  low: Height,
  high: Height,
  fatigue: Fatigue,
) {
  claim if low <= high { talent.chance(high, fatigue) <= talent.chance(low, fatigue) }
}

pub proof fn tiring_never_helps(talent: Talent, height: Height, less: Fatigue, more: Fatigue) {
  claim if less <= more { talent.chance(height, more) <= talent.chance(height, less) }
}

// Two inches under the same reach, the steadier dancer is the surer, and two inches over it they're
// the more hopeless.
pub proof fn temperament_matters(reach: Reach) {
  spec steady = Talent { reach, temperament: :steady }
  spec uneven = Talent { reach, temperament: :uneven }
  spec erratic = Talent { reach, temperament: :erratic }
  claim steady.chance(reach - 2, 0) > uneven.chance(reach - 2, 0) > erratic.chance(reach - 2, 0)
  claim steady.chance(reach + 2, 0) < uneven.chance(reach + 2, 0) < erratic.chance(reach + 2, 0)
}

pub fn all_heights() -> List<Height> {
  claim result.size == highest_height - lowest_height + 1
  claim every i, height in result { height == lowest_height + i }

  List.filled_by(highest_height - lowest_height + 1, i => lowest_height + i)
}
