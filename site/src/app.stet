import site
import widgets/toasts
import ./keys
import ./masthead { Masthead }
import ./practice/practice_screen { PracticeScreen }
import ./results/results_screen { ResultsScreen }
import ./session
import ./show/show_screen { ShowScreen }

const config = site.Config { base: "./" }

// The screens share an address, so each would otherwise open wherever the last was scrolled to.
task open_screen_at_top {
  restart on session.put_on_show.running, session.evening.is_over

  Window.scroll("html", 0, 0)
}

view Page() {
  <div class="page" class.on-tour={session.evening.is_tour} on.keydown={keys.press(event)}>
    <Masthead/>
    <main>
      if session.put_on_show.running {
        <ShowScreen/>
      } else if session.report is some(report) {
        <ResultsScreen report={report}/>
      } else {
        <PracticeScreen/>
      }
    </main>
    <toasts.ToastList/>
  </div>
}
