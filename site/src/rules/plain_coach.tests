// The coach against a slow, plain one that's written from README.md. It's told only the number of
// free kicks and the hits and misses, and shares no code with the rules.
import ./coach
import ./odds { Height }
import ./practice { Kick, Practice, Stamina }

// Returns the inches of reach that the first `kicks` kicks cost.
fn inches_lost(free: Int, kicks: Int) -> F64 {
  var lost = 0.0
  for nth in 1..=kicks - free { lost += 0.25 * F64(nth) }
  lost
}

data Suspect { reach: Int, s: F64, weight: F64 }

fn Suspect.chance(self, height: Int, lost: F64) -> F64 {
  d = F64(height - @reach) + lost
  min((100.0 / (1.0 + (@s * d / 4.0).exp())).round(), 99.0) / 100.0
}

fn Suspect.after(self, kick: Kick, lost: F64) -> Suspect {
  hit = @chance(kick.height, lost)
  Suspect { ..self, weight: @weight * if kick.is_hit { max(hit, 1e-9) } else { 1.0 - hit } }
}

fn suspects_after(free: Int, kicks: [Kick]) -> List<Suspect> {
  var suspects = List<Suspect>()
  for reach in 80..=112 {
    for s in [5.0, 2.0, 1.0] {
      var suspect = Suspect { reach, s, weight: 1.0 }
      for i, kick in kicks { suspect = suspect.after(kick, inches_lost(free, i)) }
      suspects.push(suspect)
    }
  }

  total = suspects.sum(it => it.weight)
  suspects.map(it => Suspect { ..it, weight: it.weight / total })
}

fn belief_between(suspects: [Suspect], low: Int, high: Int) -> F64 {
  suspects.filter(it => low <= it.reach <= high).sum(it => it.weight)
}

fn chance_at(suspects: [Suspect], height: Int, lost: F64) -> F64 {
  suspects.sum(it => it.weight * it.chance(height, lost))
}

fn worth_at(suspects: [Suspect], height: Int, lost: F64) -> F64 {
  chance_at(suspects, height, lost) * F64(height - 72)
}

fn most_over_heights(value: fn(Int) -> F64) -> F64 {
  List.filled_by(49, i => value(72 + i)).max() else panic("there are 49 heights")
}

// Returns how much a kick at this height tells about the talent, on average.
fn information(suspects: [Suspect], height: Int) -> F64 {
  overall = chance_at(suspects, height, 0.0)
  suspects.sum(it => {
    hit = it.chance(height, 0.0)
    if_hit = if hit == 0.0 { 0.0 } else { hit * (hit / overall).ln() }
    it.weight * (if_hit + (1.0 - hit) * ((1.0 - hit) / (1.0 - overall)).ln())
  })
}

fn worth_after_kick(suspects: [Suspect], trial: Int, lost_now: F64, lost_then: F64) -> F64 {
  var worth = 0.0
  for is_hit in [true, false] {
    height = Height.of(trial) else panic("that isn't a height")
    weighed = suspects.map(it => it.after(Kick { height, is_hit }, lost_now))
    worth += most_over_heights(show => worth_at(weighed, show, lost_then))
  }

  worth
}

const tolerance = 1e-6

fn expect_plain_advice(practice: Practice) {
  (free, count) = (practice.stamina, practice.kicks.size)
  (advice, suspects) = (coach.advise(practice), suspects_after(free, practice.kicks))
  lost = inches_lost(free, count)
  for height in 72..=120 {
    expect advice.hunch.chance(height).is_near(chance_at(suspects, height, lost), tolerance)
  }

  for reach in 80..=112 {
    expect advice.hunch.belief_in(reach).is_near(belief_between(suspects, reach, reach), tolerance)
  }

  // The likely range is the narrowest that leaves out at most a tenth on each side.
  (low, high) = advice.hunch.likely_reach()
  expect belief_between(suspects, 80, low - 1) < 0.1 + tolerance
  expect belief_between(suspects, 80, low) > 0.1 - tolerance
  expect belief_between(suspects, high + 1, 112) < 0.1 + tolerance
  expect belief_between(suspects, high, 112) > 0.1 - tolerance

  // Heights can tie, so it's what the coach's height is worth that's compared.
  worth_now = most_over_heights(height => worth_at(suspects, height, lost))
  expect worth_at(suspects, advice.show_height, lost).is_near(worth_now, tolerance)
  if count < free {
    trial = advice.trial_height else panic("the coach wasted a free kick")
    most = most_over_heights(height => information(suspects, height))
    expect information(suspects, trial).is_near(most, tolerance)
  } else if count < free + 6 {
    lost_then = inches_lost(free, count + 1)
    most = most_over_heights(trial => worth_after_kick(suspects, trial, lost, lost_then))
    if advice.trial_height is some(trial) {
      expect most > worth_now - tolerance
      expect worth_after_kick(suspects, trial, lost, lost_then).is_near(most, tolerance)
    } else {
      expect most < worth_now + tolerance
    }
  } else {
    expect advice.trial_height is none
  }
}

test "the coach agrees with the plain one after any kicks" (stamina: Stamina, kicks: List<Kick>) {
  set_time_limit(120s)
  var practice = Practice(stamina)
  for kick in kicks[..min(kicks.size, stamina + 6)] { practice.record(kick) }
  expect_plain_advice(practice)
}

// These are the close calls, which generated kicks seldom reach.
fn expect_plain_advice_from(practice: Practice) {
  expect_plain_advice(practice)
  height = coach.advise(practice).trial_height else return
  for is_hit in [true, false] {
    var next = practice
    next.record(Kick { height, is_hit })
    expect_plain_advice_from(next)
  }
}

test "the coach agrees with the plain one wherever following its advice can lead" {
  set_time_limit(120s)
  expect_plain_advice_from(Practice(each(2, 3, 4, 5)))
}
