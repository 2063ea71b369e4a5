// All that can be seen of one dancer's practice, and the rule by which they tire.
import ./odds { Fatigue, Height }

// After their free kicks, a dancer has this many more before they're worn out.
pub const tiring_kicks = 6

// How many kicks a dancer can take before any of them costs reach. Everyone is told this.
pub type Stamina = Int where 2 <= it <= 5

pub data Kick { height: Height, is_hit: Bool }

pub type Practice { pub readonly stamina: Stamina, pub readonly kicks: List<Kick> }
  claim @kicks.size <= @stamina + tiring_kicks

// The tiring rule: once the free kicks are used, the next costs a quarter of an inch, the one after
// that two quarters, and so on. `number` counts from 1.
pub fn cost_of_kick(stamina: Stamina, number: Int) -> Int { max(number, stamina) - stamina }

// Returns what the first `count` kicks cost in all.
pub fn fatigue_after(stamina: Stamina, count: Size) -> Fatigue {
  require count <= stamina + tiring_kicks

  last_cost = cost_of_kick(stamina, count)
  last_cost * (last_cost + 1) / 2
}

pub proof fn fatigue_follows_the_stated_rule(stamina: Stamina, count: Size) {
  require count < stamina + tiring_kicks
  claim if count <= stamina { fatigue_after(stamina, count) == 0 }
  claim if count >= stamina {
    fatigue_after(stamina, count + 1) == fatigue_after(stamina, count) + (count + 1 - stamina)
  }
}

pub fn Practice.new(stamina: Stamina) -> Practice { Practice { stamina, kicks: [] } }

pub fn Practice.kick_limit(self) -> Int { @stamina + tiring_kicks }

pub fn Practice.is_worn_out(self) -> Bool { @kicks.size >= @kick_limit() }

pub fn Practice.free_kicks_left(self) -> Int { max(@stamina - @kicks.size, 0) }

pub fn Practice.fatigue(self) -> Fatigue {
  claim result == fatigue_after(@stamina, @kicks.size)
  claim (result == 0) == (@kicks.size <= @stamina)

  fatigue_after(@stamina, @kicks.size)
}

pub fn Practice.record(edit self, kick: Kick) {
  require not @is_worn_out()
  claim @kicks == old @kicks + [kick] and @stamina == old @stamina
  claim @fatigue() >= old @fatigue()

  @kicks.push(kick)
}
