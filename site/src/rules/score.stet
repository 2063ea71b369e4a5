// What a choice of height is worth. Nothing here but `points_won` looks at how the show went.
import ./odds { Fatigue, Height, Talent, lowest_height }
import ./practice { Kick, Practice }
import ./truth { Performance }

// Points, in hundredths. A whole percentage of a whole number of points is exact in these.
pub type Worth = Int where 0 <= it <= 4800

// The same for a whole tour. It has room for five dancers on each of three nights.
pub type TourWorth = Int where 0 <= it <= 15 * 4800

// A hit in the show wins a point for each inch above six feet.
pub fn points_for(height: Height) -> Int {
  claim result == height - 72

  height - lowest_height
}

// Returns what a kick at this height wins on average.
pub fn worth(talent: Talent, height: Height, fatigue: Fatigue) -> Worth {
  claim result == talent.chance(height, fatigue) * (height - 72)

  talent.chance(height, fatigue) * points_for(height)
}

// If several heights tie, this gives the lowest, which is the safest.
pub fn best_height(talent: Talent, fatigue: Fatigue) -> Height {
  claim every other: Height {
    worth(talent, other, fatigue) <= worth(talent, result, fatigue)
  }

  claim every lower: Height {
    if lower < result {
      worth(talent, lower, fatigue) < worth(talent, result, fatigue)
    }
  }

  var best: Height = lowest_height
  for height in lowest_height..=odds.highest_height {
    if worth(talent, height, fatigue) > worth(talent, best, fatigue) { best = height }
  }

  best
}

pub fn best_worth(talent: Talent, fatigue: Fatigue) -> Worth {
  claim every height: Height { worth(talent, height, fatigue) <= result }
  claim any height: Height { worth(talent, height, fatigue) == result }
  claim if fatigue <= 24 { result > 0 }

  // No height wins more than this for the same dancer when they're more tired.
  claim every height: Height {
    every more: Fatigue {
      if more >= fatigue { worth(talent, height, more) <= result }
    }
  } by {
    odds.tiring_never_helps(talent, height, fatigue, more)
  }

  worth(talent, best_height(talent, fatigue), fatigue)
}

// A show kick's height beside the best that could have been set. `perfect` is the best height's
// worth for a dancer who hadn't practiced, so tiring a dancer out never lowers the bar.
pub type KickScore {
  pub readonly earned: Worth,
  pub readonly lost_to_height: Worth,
  pub readonly lost_to_tiring: Worth,
  pub readonly perfect: Worth,
  pub readonly inches_off: Int,  // This is negative if the hat was too low.
}
  claim @earned + @lost_to_height + @lost_to_tiring == @perfect
  claim @perfect > 0
  claim -48 <= @inches_off <= 48
  claim (@inches_off == 0) == (@lost_to_height == 0)

pub fn score_kick(performance: Performance) -> KickScore {
  claim never panics
  claim terminates
  spec true_odds =
    performance.talent.chance(performance.kick.height, performance.practice.fatigue())
  claim result.earned == true_odds * (performance.kick.height - 72)
  spec unpracticed = 12 * performance.practice.shows_carried
  claim every height: Height {
    worth(performance.talent, height, unpracticed) <= result.perfect
  }

  claim any height: Height {
    worth(performance.talent, height, unpracticed) == result.perfect
  }

  claim if performance.practice.fatigue() == unpracticed { result.lost_to_tiring == 0 }

  // What's lost to the height is just what another height would have won back that night.
  spec tonight = performance.practice.fatigue()
  spec within_reach = result.earned + result.lost_to_height
  claim every height: Height { worth(performance.talent, height, tonight) <= within_reach }
  claim any height: Height { worth(performance.talent, height, tonight) == within_reach }

  // A height that's worth as much as the best is 0 inches off.
  claim if result.lost_to_height > 0 {
    result.inches_off == performance.kick.height - best_height(performance.talent, tonight)
  }

  talent = performance.talent
  fatigue = performance.practice.fatigue()
  earned = worth(talent, performance.kick.height, fatigue)
  best = best_height(talent, fatigue)
  best_when_tired = worth(talent, best, fatigue)
  perfect = best_worth(talent, performance.practice.fatigue_from_shows())
  KickScore {
    earned,
    lost_to_height: best_when_tired - earned,
    lost_to_tiring: perfect - best_when_tired,
    perfect,
    inches_off: if earned == best_when_tired { 0 } else { performance.kick.height - best },
  }
}

pub proof fn luck_never_changes_a_kicks_score(performance: Performance, is_hit: Bool) {
  spec kick = Kick { ..performance.kick, is_hit }
  claim score_kick(Performance { ..performance, kick }) == score_kick(performance)
}

// Otherwise a player could raise their share by wearing out a dancer whom they'd misjudged.
pub proof fn tiring_never_raises_a_kicks_score(performance: Performance, longer: Practice) {
  require longer.fatigue() >= performance.practice.fatigue()
  require longer.shows_carried == performance.practice.shows_carried

  spec tired = score_kick(Performance { ..performance, practice: longer })
  claim tired.earned <= score_kick(performance).earned
    and tired.perfect == score_kick(performance).perfect

  Performance { talent, kick, practice, .. } = performance
  odds.tiring_never_helps(talent, kick.height, practice.fatigue(), longer.fatigue())
}

// The sum of several kicks' scores. `percent` is the share of a perfect score that was earned, and
// is rounded down, so that only a perfect score gets 100.
pub data Total {
  earned: Int,
  lost_to_height: Int,
  lost_to_tiring: Int,
  lost_to_lineups: Int,
  perfect: Int,
  percent: Int,
}

// `lost_to_lineups` is what other line-ups could have won beyond these kicks at their best.
pub fn total(performances: [Performance], lost_to_lineups: TourWorth) -> Total {
  require not performances.is_empty()
  claim result.lost_to_lineups == lost_to_lineups
  claim result.earned == performances.sum(performance => score_kick(performance).earned)
  claim result.lost_to_height
    == performances.sum(performance => score_kick(performance).lost_to_height)
  claim result.lost_to_tiring
    == performances.sum(performance => score_kick(performance).lost_to_tiring)
  claim result.perfect
    == performances.sum(performance => score_kick(performance).perfect) + lost_to_lineups
  claim result.earned + result.lost_to_height + result.lost_to_tiring + lost_to_lineups
    == result.perfect
  claim result.percent == 100 * result.earned / result.perfect
  claim 0 <= result.percent <= 100 and (result.percent == 100) == (result.earned == result.perfect)

  scores = performances.map(performance => score_kick(performance))
  proof sum_bounds(scores, it => it.earned, 0, 4800)
  proof sum_bounds(scores, it => it.perfect, 0, 4800)
  earned = scores.sum(it => it.earned)
  perfect = scores.sum(it => it.perfect) + lost_to_lineups
  Total {
    earned,
    lost_to_height: scores.sum(it => it.lost_to_height),
    lost_to_tiring: scores.sum(it => it.lost_to_tiring),
    lost_to_lineups,
    perfect,
    percent: 100 * earned / perfect,
  }
}

pub fn points_won(kick: Kick) -> Int {
  claim if kick.is_hit { result == kick.height - 72 } else { result == 0 }

  if kick.is_hit { points_for(kick.height) } else { 0 }
}

// One of the totals that the show could have had, and how likely it was, from 0 to 1.
pub data Outcome { points: Int, chance: F64 }

// Returns every total that had any chance, from the lowest to the highest.
pub fn outcomes(performances: [Performance]) -> List<Outcome> {
  claim never panics

  var chances: Map<Int, F64> = Map.of([0], points => (points, 1.0))
  for kicks, performance in performances {
    invariant every points, _ in chances { points <= 48 * kicks }

    hit = F64(performance.talent.chance(performance.kick.height, performance.practice.fatigue()))
      / 100.0
    var next = Map<Int, F64>()
    for points, chance in chances {
      invariant every sum, _ in next { sum <= 48 * (kicks + 1) }

      next.get_or_insert(points, 0.0) += chance * (1.0 - hit)
      next.get_or_insert(points + points_for(performance.kick.height), 0.0) += chance * hit
    }

    chances = next
  }

  chances
    .map((points, chance) => Outcome { points, chance })
    .filter(outcome => outcome.chance > 0.0)
    .sorted_by(outcome => outcome.points)
}
