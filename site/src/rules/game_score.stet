// The score of a finished game, whether it's an evening or a tour.
import ./game { Game }
import ./lineup_score { LineupScore, is_plan_of, score_lineups }
import ./perfect_tour { Plan, worth_of }
import ./score { Total, score_kick }
import ./truth { performances_in }

// `lineups` is none for a single evening, in which everyone dances.
pub data GameScore { total: Total, lineups: LineupScore? }

// Returns none until the game is finished.
pub fn score_of(game: Game) -> GameScore? {
  claim never panics
  claim (result is not none) == (game.has_show_begun and (not game.is_tour or game.night == 3))

  spec kicks = game.performances()
  claim if result is some(it) {
    (it.lineups is not none) == game.is_tour
      and it.total == score.total(kicks, it.lineups?.lost else 0)
  }

  claim if result is some(it) {
    Total { earned, lost_to_height, lost_to_tiring, lost_to_lineups, perfect, percent } = it.total
    earned == kicks.sum(kick => score_kick(kick).earned)
      and lost_to_height == kicks.sum(kick => score_kick(kick).lost_to_height)
      and earned + lost_to_height + lost_to_tiring + lost_to_lineups == perfect
      and percent == 100 * earned / perfect
  }

  // A tour is set against a plan that could be danced, and no plan is worth more.
  claim if result is some(it) and it.lineups is some(lineups) {
    talents = game.truths().map(truth => truth.talent)
    Total { earned, lost_to_height, lost_to_tiring, perfect, .. } = it.total
    is_plan_of(lineups.played, game.truths())
      and earned + lost_to_height + lost_to_tiring == worth_of(lineups.played, talents)
      and perfect == worth_of(lineups.perfect, talents)
      and every plan: Plan { worth_of(plan, talents) <= perfect }
  }

  // No game beats the perfect one, and nothing that's called lost is a gain.
  claim if result is some(it) {
    0 <= it.total.earned <= it.total.perfect
      and (it.total.percent == 100) == (it.total.earned == it.total.perfect)
      and it.total.lost_to_height >= 0
      and it.total.lost_to_tiring >= 0
      and it.total.lost_to_lineups >= 0
  }

  truths = game.truths()
  if truths.is_empty() { return none }
  lineups = if game.is_tour { some(score_lineups(truths)) } else { none }
  GameScore { total: score.total(performances_in(truths), lineups?.lost else 0), lineups }
}
