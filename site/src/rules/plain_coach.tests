// The coach against a slow, plain one that's written from README.md. It's told only the number of
// free kicks and the hits and misses, and shares no code with the rules.
import ./coach
import ./odds { Height }
import ./practice { Kick, Practice, Stamina }

// What can happen to a dancer. A show or a rest ends a night of a tour.
type Event = practice(Kick) | show(Kick) | rest

// `count` is of practice kicks, and `lost` is in inches.
data Legs { free: Int, count: Int = 0, lost: F64 = 0.0 }

fn Legs.after(self, event: Event) -> Legs {
  match event {
    :practice(_) => {
      Legs { ..self, count: @count + 1, lost: @lost + 0.25 * F64(max(@count + 1 - @free, 0)) }
    }
    :show(_) => Legs { ..self, lost: @lost + 3.0 }
    :rest => Legs { free: @free }
  }
}

data Suspect { reach: Int, s: F64, weight: F64 }

fn Suspect.chance(self, height: Int, lost: F64) -> F64 {
  d = F64(height - @reach) + lost
  min((100.0 / (1.0 + (@s * d / 4.0).exp())).round(), 99.0) / 100.0
}

fn Suspect.after(self, kick: Kick, lost: F64) -> Suspect {
  hit = @chance(kick.height, lost)
  Suspect { ..self, weight: @weight * if kick.is_hit { max(hit, 1e-9) } else { 1.0 - hit } }
}

fn suspects_after(free: Int, events: [Event]) -> List<Suspect> {
  var suspects = List<Suspect>()
  for reach in 80..=112 {
    for s in [5.0, 2.0, 1.0] {
      var suspect = Suspect { reach, s, weight: 1.0 }, legs = Legs { free }
      for event in events {
        if event is :practice(kick) | :show(kick) { suspect = suspect.after(kick, legs.lost) }
        legs = legs.after(event)
      }

      suspects.push(suspect)
    }
  }

  total = suspects.sum(it => it.weight)
  suspects.map(it => Suspect { ..it, weight: it.weight / total })
}

fn belief_between(suspects: [Suspect], low: Int, high: Int) -> F64 {
  suspects.filter(it => low <= it.reach <= high).sum(it => it.weight)
}

fn chance_at(suspects: [Suspect], height: Int, lost: F64) -> F64 {
  suspects.sum(it => it.weight * it.chance(height, lost))
}

fn worth_at(suspects: [Suspect], height: Int, lost: F64) -> F64 {
  chance_at(suspects, height, lost) * F64(height - 72)
}

fn most_over_heights(value: fn(Int) -> F64) -> F64 {
  List.filled_by(49, i => value(72 + i)).max() else panic("there are 49 heights")
}

// Returns how much a kick at this height tells about the talent, on average.
fn information(suspects: [Suspect], height: Int, lost: F64) -> F64 {
  overall = chance_at(suspects, height, lost)
  suspects.sum(it => {
    hit = it.chance(height, lost)
    if_hit = if hit == 0.0 { 0.0 } else { hit * (hit / overall).ln() }
    it.weight * (if_hit + (1.0 - hit) * ((1.0 - hit) / (1.0 - overall)).ln())
  })
}

fn worth_after_kick(suspects: [Suspect], trial: Int, lost_now: F64, lost_then: F64) -> F64 {
  var worth = 0.0
  for is_hit in [true, false] {
    height = Height.of(trial) else panic("that isn't a height")
    weighed = suspects.map(it => it.after(Kick { height, is_hit }, lost_now))
    worth += most_over_heights(show => worth_at(weighed, show, lost_then))
  }

  worth
}

const tolerance = 1e-6

fn practice_after(free: Stamina, events: [Event]) -> Practice {
  var practice = Practice(free)
  for event in events {
    match event {
      :practice(kick) => practice.record(kick)
      :show(kick) => practice.sleep(kick)
      :rest => practice.sleep(none)
    }
  }

  practice
}

fn legs_after(free: Int, events: [Event]) -> Legs {
  var legs = Legs { free }
  for event in events { legs = legs.after(event) }
  legs
}

fn expect_plain_advice(free: Stamina, events: [Event]) {
  (advice, suspects) = (coach.advise(practice_after(free, events)), suspects_after(free, events))
  legs = legs_after(free, events)
  (count, lost) = (legs.count, legs.lost)
  for height in 72..=120 {
    expect advice.hunch.chance(height).is_near(chance_at(suspects, height, lost), tolerance)
  }

  for reach in 80..=112 {
    expect advice.hunch.belief_in(reach).is_near(belief_between(suspects, reach, reach), tolerance)
  }

  // The likely range is the narrowest that leaves out at most a tenth on each side.
  (low, high) = advice.hunch.likely_reach()
  expect belief_between(suspects, 80, low - 1) < 0.1 + tolerance
  expect belief_between(suspects, 80, low) > 0.1 - tolerance
  expect belief_between(suspects, high + 1, 112) < 0.1 + tolerance
  expect belief_between(suspects, high, 112) > 0.1 - tolerance

  // Heights can tie, so it's what the coach's height is worth that's compared.
  worth_now = most_over_heights(height => worth_at(suspects, height, lost))
  expect worth_at(suspects, advice.show_height, lost).is_near(worth_now, tolerance)
  if count < free {
    trial = advice.trial_height else panic("the coach wasted a free kick")
    most = most_over_heights(height => information(suspects, height, lost))
    expect information(suspects, trial, lost).is_near(most, tolerance)
  } else if count < free + 6 {
    lost_then = legs.after(:practice(Kick { height: 90, is_hit: true })).lost
    most = most_over_heights(trial => worth_after_kick(suspects, trial, lost, lost_then))
    if advice.trial_height is some(trial) {
      expect most > worth_now - tolerance
      expect worth_after_kick(suspects, trial, lost, lost_then).is_near(most, tolerance)
    } else {
      expect most < worth_now + tolerance
    }
  } else {
    expect advice.trial_height is none
  }
}

test "the coach agrees with the plain one after any kicks" (stamina: Stamina, kicks: List<Kick>) {
  set_time_limit(120s)
  expect_plain_advice(stamina, kicks[..min(kicks.size, stamina + 6)].map(it => Event.practice(it)))
}

test "the coach agrees with the plain one on any night of a tour" (
  stamina: Stamina,
  earlier: [(List<Kick>, Kick?); 2],
  tonight: List<Kick>,
) {
  set_time_limit(120s)
  var events = List<Event>()
  for (kicks, show) in earlier[..each(1, 2)] {
    add_practice(edit events, stamina, kicks)
    events.push(if show is some(kick) { :show(kick) } else { :rest })
  }

  add_practice(edit events, stamina, tonight)
  expect_plain_advice(stamina, events)
}

fn add_practice(edit events: List<Event>, free: Int, kicks: [Kick]) {
  for kick in kicks {
    if legs_after(free, events).count < free + 6 { events.push(:practice(kick)) }
  }
}

// These are the close calls, which generated kicks seldom reach.
fn expect_plain_advice_from(free: Stamina, events: List<Event>) {
  expect_plain_advice(free, events)
  height = coach.advise(practice_after(free, events)).trial_height else return
  for is_hit in [true, false] {
    expect_plain_advice_from(free, events + [:practice(Kick { height, is_hit })])
  }
}

test "the coach agrees with the plain one wherever following its advice can lead" {
  set_time_limit(120s)
  before: List<Event> = each([], [:show(Kick { height: 92, is_hit: true })])
  expect_plain_advice_from(each(2, 3, 4, 5), before)
}

test "nobody whom the coach leaves out is worth more tonight than one who's picked" (
  dancers: [(Stamina, Kick?, List<Kick>); 5],
) {
  set_time_limit(120s)
  var practices = List<Practice>(), worths = List<F64>()
  for (free, show, kicks) in dancers {
    var events: List<Event> = [if show is some(kick) { :show(kick) } else { :rest }]
    add_practice(edit events, free, kicks)
    practices.push(practice_after(free, events))
    (suspects, lost) = (suspects_after(free, events), legs_after(free, events).lost)
    worths.push(most_over_heights(height => worth_at(suspects, height, lost)))
  }

  picked = coach.lineup(practices)
  expect picked.size == 3
  for other in 0..5 {
    expect picked.has(other) or picked.all(place => worths[place] > worths[other] - tolerance)
  }
}
