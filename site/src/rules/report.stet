// Everything that the player is told once the last show is over.
import ./coach
import ./game { Game }
import ./game_score { GameScore, score_of }
import ./lineup_score { LineupScore }
import ./odds { Fatigue, Height, Percent, Talent }
import ./score { KickScore, Total, Worth }
import ./truth { DancerTruth, Performance }

// A height, with its true odds and worth for the dancer as they were in the show.
pub data Choice { height: Height, chance: Percent, worth: Worth }

pub data Review {
  performance: Performance,
  score: KickScore,
  player: Choice,
  coach: Choice,
  best: Choice,
}

spec fn is_true_of(choice: Choice, performance: Performance) -> Bool {
  choice.chance == performance.talent.chance(choice.height, performance.practice.fatigue())
    and choice.worth == choice.chance * (choice.height - 72)
}

pub fn choice(talent: Talent, height: Height, fatigue: Fatigue) -> Choice {
  claim result.height == height and result.chance == talent.chance(height, fatigue)
  claim result.worth == result.chance * (height - 72)

  Choice {
    height,
    chance: talent.chance(height, fatigue),
    worth: score.worth(talent, height, fatigue),
  }
}

pub fn review(performance: Performance) -> Review {
  claim never panics
  claim terminates
  claim result.performance == performance and result.score == score.score_kick(performance)
  claim every shown in [result.player, result.coach, result.best] { is_true_of(shown, performance) }
  claim result.player.height == performance.kick.height
    and result.player.worth == result.score.earned
  claim result.coach.height == coach.advise(performance.practice).show_height
  claim result.player.worth <= result.best.worth and result.coach.worth <= result.best.worth
  claim every height: Height {
    (talent, fatigue) = (performance.talent, performance.practice.fatigue())
    score.worth(talent, height, fatigue) <= score.worth(talent, result.best.height, fatigue)
  }

  claim result.best.worth == result.score.earned + result.score.lost_to_height
  claim (result.score.inches_off == 0) == (result.player.worth == result.best.worth)
  claim if result.player.worth < result.best.worth {
    result.score.inches_off == result.player.height - result.best.height
  }

  (talent, fatigue) = (performance.talent, performance.practice.fatigue())
  Review {
    performance,
    score: score.score_kick(performance),
    player: choice(talent, performance.kick.height, fatigue),
    coach: choice(talent, coach.advise(performance.practice).show_height, fatigue),
    best: choice(talent, score.best_height(talent, fatigue), fatigue),
  }
}

// A review has the truth at hand, but the coach's height in it owes nothing to that.
pub proof fn the_coach_goes_by_the_practice_alone(one: Performance, other: Performance) {
  require one.practice == other.practice
  claim review(one).coach.height == review(other).coach.height
}

// `earned_by_coach` is in hundredths of a point. `lineups` is none for a single evening.
pub data Report {
  truths: List<DancerTruth>,
  reviews: List<Review>,
  total: Total,
  lineups: LineupScore?,
  earned_by_coach: Int,
  points_won: Int,
}

pub fn Report.is_tour(self) -> Bool { @lineups is not none }

pub fn report_on(game: Game) -> Report? {
  claim never panics
  claim terminates
  claim (result is not none) == (game.has_show_begun and (not game.is_tour or game.night == 3))
  claim result?.total == score_of(game)?.total and result?.lineups == score_of(game)?.lineups
  claim if result is some(report) { report.truths == game.truths() }

  spec show = game.performances()
  claim if result is some(report) {
    report.reviews == show.map(performance => review(performance))
  }

  claim if result is some(report) {
    report.earned_by_coach == report.reviews.sum(it => it.coach.chance * (it.coach.height - 72))
  }

  claim if result is some(report) {
    report.points_won == show.filter(it => it.kick.is_hit).sum(it => it.kick.height - 72)
  }

  GameScore { total, lineups } = try score_of(game)
  performances = game.performances()
  reviews = performances.map(performance => review(performance))
  prove every it in reviews { it.coach.worth == it.coach.chance * (it.coach.height - 72) }
  Report {
    truths: game.truths(),
    reviews,
    total,
    lineups,
    earned_by_coach: reviews.sum(review => review.coach.worth),
    points_won: performances.sum(it => score.points_won(it.kick)),
  }
}
