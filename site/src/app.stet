import site
import ./practice/practice_screen { PracticeScreen }
import ./results/results_screen { ResultsScreen }
import ./session
import ./show/show_screen { ShowScreen }

const config = site.Config { base: "./" }

view Page() {
  <div class="page">
    <header class="masthead">
      <hgroup>
        <h1>"How High the Hat"</h1>
        <p>"Find out how high each dancer can kick, before practice tires them out."</p>
      </hgroup>
    </header>
    <main>
      if session.put_on_show.running {
        <ShowScreen/>
      } else if session.report is some(report) {
        <ResultsScreen report={report}/>
      } else {
        <PracticeScreen/>
      }
    </main>
  </div>
}
