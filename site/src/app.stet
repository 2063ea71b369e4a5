import site
import widgets/toasts
import ./keys
import ./masthead { Masthead }
import ./practice/practice_screen { PracticeScreen }
import ./results/results_screen { ResultsScreen }
import ./session
import ./show/show_screen { ShowScreen }

const config = site.Config { base: "./" }

view Page() {
  <div class="page" on.keydown={keys.press(event)}>
    <Masthead/>
    <main>
      if session.put_on_show.running {
        <ShowScreen/>
      } else if session.report is some(report) {
        <ResultsScreen report={report}/>
      } else {
        <PracticeScreen/>
      }
    </main>
    <toasts.ToastList/>
  </div>
}
