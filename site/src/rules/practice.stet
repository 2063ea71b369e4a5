// All that can be seen of one dancer's practice, and the rule by which they tire.
import ./odds { Fatigue, Height }

// After their free kicks, a dancer has this many more before they're worn out.
pub const tiring_kicks = 6

// On tour, each show costs its dancers three inches of reach.
pub const cost_of_show: Fatigue = 12

pub const tour_nights = 3

// A single evening has only night 1.
pub type Night = Int where 1 <= it <= tour_nights

// How many kicks a dancer can take before any of them costs reach. Everyone is told this.
pub type Stamina = Int where 2 <= it <= 5

pub data Kick { height: Height, is_hit: Bool }

// A kick as the slate keeps it, with the reach that the dancer had lost when they took it.
pub data Chalked { kick: Kick, fatigue: Fatigue, is_show: Bool }

// `kicks` are tonight's. On tour, a dancer also carries the practice kicks and the shows of the
// nights since they last rested.
pub type Practice {
  pub readonly stamina: Stamina,
  pub readonly kicks: List<Kick>,
  pub readonly kicks_carried: Size,
  pub readonly shows_carried: Size,
  pub readonly earlier_nights: List<List<Chalked>>,
}
  claim @kicks_carried + @kicks.size <= @stamina + tiring_kicks
  claim @shows_carried <= @earlier_nights.size < tour_nights
  claim if @shows_carried == 0 { @kicks_carried == 0 }

// The tiring rule: once the free kicks are used, the next costs a quarter of an inch, the one after
// that two quarters, and so on. `number` counts from 1.
pub fn cost_of_kick(stamina: Stamina, number: Int) -> Int { max(number, stamina) - stamina }

// Returns what the first `count` kicks cost in all.
pub fn fatigue_after(stamina: Stamina, count: Size) -> Fatigue {
  require count <= stamina + tiring_kicks

  last_cost = cost_of_kick(stamina, count)
  last_cost * (last_cost + 1) / 2
}

pub proof fn fatigue_follows_the_stated_rule(stamina: Stamina, count: Size) {
  require count < stamina + tiring_kicks
  claim if count <= stamina { fatigue_after(stamina, count) == 0 }
  claim if count >= stamina {
    fatigue_after(stamina, count + 1) == fatigue_after(stamina, count) + (count + 1 - stamina)
  }
}

pub fn Practice.new(stamina: Stamina) -> Practice {
  Practice { stamina, kicks: [], kicks_carried: 0, shows_carried: 0, earlier_nights: [] }
}

pub fn Practice.night(self) -> Night { @earlier_nights.size + 1 }

// How many practice kicks the dancer has taken since they last rested.
pub fn Practice.kick_count(self) -> Size { @kicks_carried + @kicks.size }

pub fn Practice.kick_limit(self) -> Int { @stamina + tiring_kicks }

pub fn Practice.is_worn_out(self) -> Bool { @kick_count() >= @kick_limit() }

pub fn Practice.free_kicks_left(self) -> Int { max(@stamina - @kick_count(), 0) }

// How tired the dancer would be if they hadn't practiced.
pub fn Practice.fatigue_from_shows(self) -> Fatigue { cost_of_show * @shows_carried }

// Returns how tired the dancer is once they've taken this many practice kicks tonight.
pub fn Practice.fatigue_at(self, kicks_tonight: Size) -> Fatigue {
  require @kicks_carried + kicks_tonight <= @kick_limit()

  fatigue_after(@stamina, @kicks_carried + kicks_tonight) + @fatigue_from_shows()
}

pub fn Practice.fatigue(self) -> Fatigue {
  claim result == fatigue_after(@stamina, @kicks_carried + @kicks.size) + 12 * @shows_carried
  claim (result == 0) == (@kicks.size <= @stamina and @shows_carried == 0)

  @fatigue_at(@kicks.size)
}

pub fn Practice.record(edit self, kick: Kick) {
  require not @is_worn_out()
  claim @kicks == old @kicks + [kick]
  claim identical(self, Practice { ..old self, kicks: @kicks })
  claim @fatigue() >= old @fatigue()

  // The slate gains the kick, as tired as the dancer was when they took it.
  claim @chalked_tonight()
    == old @chalked_tonight() + [Chalked { kick, fatigue: old @fatigue(), is_show: false }]

  @kicks.push(kick)
}

fn Practice.chalked_tonight(self) -> List<Chalked> {
  List.filled_by(@kicks.size, i => {
    Chalked { kick: @kicks[i], fatigue: @fatigue_at(i), is_show: false }
  })
}

// Returns every kick that's been seen, night by night, with tonight's last.
pub fn Practice.slate(self) -> List<List<Chalked>> { @earlier_nights + [@chalked_tonight()] }

pub fn Practice.seen_kicks(self) -> List<Chalked> { @slate().flat_map(night => night) }

// Goes on to the next night of a tour. `show` is the dancer's kick in tonight's, if they danced.
pub fn Practice.sleep(edit self, show: Kick?) {
  require @night() < tour_nights
  claim @night() == old @night() + 1 and @kicks.is_empty() and @stamina == old @stamina
  claim if show is none {
    @fatigue() == 0 and @free_kicks_left() == @stamina and @shows_carried == 0
  } else {
    @fatigue() == old @fatigue() + 12
      and @kick_count() == old @kick_count()
      and @shows_carried == old @shows_carried + 1
  }

  // The slate loses nothing, and gains the show's kick as it was before the show took its toll.
  claim @earlier_nights[..@earlier_nights.size - 1] == old @earlier_nights
  claim @earlier_nights[@earlier_nights.size - 1]
    == if show is some(kick) {
      old @chalked_tonight() + [Chalked { kick, fatigue: old @fatigue(), is_show: true }]
    } else {
      old @chalked_tonight()
    }

  var tonight = @chalked_tonight()
  if show is some(kick) {
    tonight.push(Chalked { kick, fatigue: @fatigue(), is_show: true })
  }

  (@kicks_carried, @shows_carried) = if show is none {
    (0, 0)
  } else {
    (@kick_count(), @shows_carried + 1)
  }

  @earlier_nights.push(tonight)
  @kicks.clear()
}

pub spec fn after_sleep(practice: Practice, show: Kick?) -> Practice {
  var next = practice
  if next.night() < tour_nights { next.sleep(show) }
  next
}
