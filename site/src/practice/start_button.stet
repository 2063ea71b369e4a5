// The button that ends the practice, once the player has said that they mean it.
import ../session

// On a phone it appears under the finger that set the last height, so a second tap is ignored.
pub view StartButton() {
  live unset = session.evening.heights_to_set()

  <button
    id="start"
    class.primary={@unset == 0}
    disabled={@unset > 0}
    on.click={if event.click_count < 2 { session.ask_to_start_show() }}
  >
    <strong>"Start the show"</strong>
    <small>
      if @unset == 0 {
        if session.evening.is_tour { "All three are ready" } else { "Everyone is ready" }
      } else {
        "{@unset.with_noun("height", "heights")} to set"
      }
    </small>
  </button>
}
