// The button that asks whether to start the show.
import ../session
import ../taps

// On a phone it comes up under the finger that set the last height, whose double tap mustn't put
// the question.
pub view StartButton() {
  live unset = session.game.heights_to_set()

  <button
    id="start"
    class.primary={@unset == 0}
    disabled={@unset > 0}
    on.click={if taps.is_first(event) { session.ask_to_start_show() }}
  >
    <strong>"Start the show"</strong>
    <small>
      if @unset == 0 {
        if session.game.is_tour { "All three are ready" } else { "Everyone is ready" }
      } else {
        "{@unset.with_noun("height", "heights")} to set"
      }
    </small>
  </button>
}
