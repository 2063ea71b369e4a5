import site
import widgets/dialog
import widgets/toasts
import ./keys
import ./masthead { Masthead }
import ./practice/practice_screen { PracticeScreen }
import ./results/results_screen { ResultsScreen }
import ./saving
import ./session
import ./show/show_screen { ShowScreen }
import ./storage_notice { StorageNotice }

const config = site.Config { base: "./" }

// A show can't be undone, so nothing on any screen starts one until the player has said yes.
claim before session.put_on_show() { dialog.confirm returned true }

// A show stays up until the player goes on, unless it's the last.
live is_at_show = session.put_on_show.running or session.game.allows(:go_on)

// The screens share an address, so each would otherwise open wherever the last was scrolled to.
task open_screen_at_top {
  restart on @is_at_show, session.game.has_show_begun

  Window.scroll("html", 0, 0)
}

view Page() {
  <div class="page" class.on-tour={session.game.is_tour} on.keydown={keys.press(event)}>
    <Masthead/>
    <StorageNotice/>
    <main aria-busy={not saving.is_ready}>
      if @is_at_show {
        <ShowScreen/>
      } else if session.report is some(report) {
        <ResultsScreen report={report}/>
      } else {
        <PracticeScreen/>
      }
    </main>
    <dialog.ConfirmDialog/>
    <toasts.ToastList/>
  </div>
}
