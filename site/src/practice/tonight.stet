// What a night of a tour adds to the practice screen.
import ../current
import ../rules/practice { tour_nights }
import ../session
import ../words

// It hangs in a corner of the stage, since a small phone has no room for it among the controls.
pub view NightSign(kicks_left: Int) {
  <p class="night-sign">
    <span class="night">"Night {session.game.night} of {tour_nights}"</span>
    <strong class="kicks-left">"{kicks_left.with_noun("kick", "kicks")} left"</strong>
  </p>
}

// The button is only marked as disabled, since one that's really disabled would lose the focus.
pub view TonightsThree() {
  live dancing = session.game.dancers.filter(it => it.is_dancing()).map(it => it.person)

  <div class="tonights-three">
    <p aria-live="polite">
      if @dancing.is_empty() {
        "Nobody is in yet. Three dance tonight."
      } else {
        "Dancing tonight: " <b>{words.names(@dancing)}</b>
      }
    </p>
    <button
      id="take-out"
      class="small"
      aria-disabled={not current.can_play(:take_out(session.place))}
      on.click={session.take_out()}
    >
      "Take {session.dancer.person.first_name} out"
    </button>
  </div>
}
