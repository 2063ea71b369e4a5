// The screen after the show, which sets the player's choices against the truth.
import ../rules/report { Report }
import ./dancer_card { DancerCard, Key, RestedCard }
import ./ledger { Ledger }
import ./lineups { Lineups }
import ./luck_panel { LuckPanel }
import ./next_steps { NextSteps }
import ./score_panel { ScorePanel }

pub view ResultsScreen(report: Report) {
  live is_tour = report.is_tour()

  <div class="overview" tabindex="-1" autofocus>
    <ScorePanel report={report}><NextSteps percent={report.total.percent}/></ScorePanel>
    <LuckPanel report={report}/>
  </div>
  if report.lineups is some(lineups) {
    <div class="panel figures lineups"><Lineups score={lineups} truths={report.truths}/></div>
  }
  <section class="dancers" aria-label="Each dancer's true curve">
    for review in report.reviews
        key (review.performance.person, review.performance.practice.night()) {
      <DancerCard review={review} is_tour={@is_tour}/>
    }
    for truth in report.truths key truth.person {
      if truth.performances().is_empty() { <RestedCard truth={truth}/> }
    }
    <Key is_tour={@is_tour}/>
  </section>
  <div class="panel figures"><Ledger reviews={report.reviews} is_tour={@is_tour}/></div>
}
