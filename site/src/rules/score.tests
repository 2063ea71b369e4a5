import ./odds { Reach, Temperament }
import ./practice { Kick }

// The dancer has two free kicks.
fn performed(reach: Reach, temperament: Temperament, kicks: Int, height: Height) -> Performance {
  var practice = Practice(2)
  for _ in 0..kicks { practice.record(Kick { height: 90, is_hit: true }) }
  Performance {
    person: :ola,
    talent: Talent { reach, temperament },
    practice,
    kick: Kick { height, is_hit: true },
  }
}

test "an erratic dancer is best given a lower hat than a steady one of the same reach" {
  // 98% of 21 points beats 99% of 20 and 92% of 22, and 78% of 19 beats 82% of 18 and 73% of 20.
  expect best_height(Talent { reach: 96, temperament: :steady }, 0) == 93
  expect best_height(Talent { reach: 96, temperament: :erratic }, 0) == 91
}

test "a kick's score tells what was lost by the height from what was lost by tiring" {
  // Six kicks cost 2½ inches. Then 94 inches is a 35% shot at 22 points, and 91 a 96% shot at 19.
  expect score_kick(performed(96, :steady, 6, 94)) == KickScore {
    earned: 770,
    lost_to_height: 1054,
    lost_to_tiring: 234,
    perfect: 2058,
    inches_off: 3,
  }
}

// 92% of 22 points and 88% of 23 are both 20.24.
test "heights that tie for best are 0 inches off, and others are measured from the lower" {
  expect [93, 94, 95, 96].map(height => score_kick(performed(99, :uneven, 0, height)).inches_off)
    == [-1, 0, 0, 2]
}

test "the evening's share is of the total, and is rounded down" {
  best = performed(96, :steady, 0, 93)
  expect total([best], 0).percent == 100
  expect total([best, best, performed(96, :steady, 0, 94)], 0).percent == 99

  // This is 20.58 out of 20.58 + 5.52, or 78.9%.
  expect total([best, performed(80, :steady, 0, 120)], 0).percent == 78
}

test "two even chances give four totals, and a hopeless kick adds none" {
  show = [
    performed(82, :steady, 0, 82),
    performed(97, :erratic, 0, 97),
    performed(80, :steady, 0, 120),
  ]
  expect outcomes(show) == [0, 10, 25, 35].map(points => Outcome { points, chance: 0.25 })
}

test "the show's totals average to what its heights earned" (show: [Performance; 5]) {
  average = outcomes(show).sum(outcome => F64(outcome.points) * outcome.chance)
  expect average.is_near(F64(show.sum(performance => score_kick(performance).earned)) / 100.0, 1e-9)
}
