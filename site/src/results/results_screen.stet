// The screen after the show, which sets the player's choices against the truth.
import ../rules/report { Report }
import ./dancer_card { DancerCard, Key, RestedCard }
import ./ledger { Ledger }
import ./lineups { Lineups }
import ./luck_panel { LuckPanel }
import ./next_steps { NextSteps }
import ./score_panel { ScorePanel }

pub view ResultsScreen(report: Report) {
  live is_tour = report.tour is not none

  <div class="overview" tabindex="-1" autofocus>
    <ScorePanel report={report}><NextSteps percent={report.total.percent}/></ScorePanel>
    <LuckPanel report={report}/>
  </div>
  if report.tour is some(tour) {
    <div class="panel figures lineups"><Lineups tour={tour}/></div>
  }
  <section class="dancers" aria-label="Each dancer's true curve">
    for review in report.reviews
        key (review.performance.person, review.performance.practice.night()) {
      <DancerCard review={review} is_tour={@is_tour}/>
    }
    if report.tour is some(tour) {
      for part in tour.parts key part.person {
        if part.performances().is_empty() { <RestedCard part={part}/> }
      }
    }
    <Key is_tour={@is_tour}/>
  </section>
  <div class="panel figures"><Ledger reviews={report.reviews} is_tour={@is_tour}/></div>
}
