// The controls that go with the stage.
import icons { Icon }
import ../current
import ../rules/game { Move }
import ../rules/odds { highest_height, lowest_height }
import ../rules/practice { Practice, cost_of_kick }
import ../rules/score { points_for }
import ../session
import ../taps
import ../words

pub view Controls() {
  <div class="controls">
    <HeightPicker/>
    <div class="actions">
      <KickButton/>
      <ChooseButton/>
    </div>
  </div>
}

// It's only marked as disabled, since a button that's really disabled would lose the focus. On a
// phone it may come up under the finger that went on to this night, so a second tap is ignored.
view KickButton() {
  live move = Move.kick(session.place, session.height)
  live refusal = session.game.refusal_of(@move)

  <button
    id="kick"
    class.primary={not session.game.allows(:perform)}
    aria-disabled={session.kick.running or not current.can_play(@move)}
    on.click={if taps.is_not_second(event) { session.kick() }}
  >
    if @refusal == :worn_out {
      <strong>"Worn out"</strong>
      <small>"No more practice tonight"</small>
    } else if @refusal == :out_of_kicks {
      <strong>"No kicks left"</strong>
      <small>"No more practice tonight"</small>
    } else {
      <strong>"Practice kick"</strong>
      <small>{price_of_next_kick(session.dancer.practice)}</small>
    }
  </button>
}

fn price_of_next_kick(practice: Practice) -> Text {
  cost = cost_of_kick(practice.stamina, practice.kick_count() + 1)
  if cost > 0 { return "Costs {words.quarters(cost)} in of reach" }
  "{practice.free_kicks_left().with_noun("free kick", "free kicks")} left"
}

// Choosing calls up the next dancer, who mustn't be given a height by a double click's second half.
// It can be pressed for a fourth dancer, so that the player is told how to make room.
view ChooseButton() {
  live move = Move.choose(session.place, session.height)

  <button
    id="choose"
    aria-disabled={current.ruling_on(@move) == :too_early}
    on.click={if taps.is_first(event) { session.choose() }}
  >
    <strong>"Use {session.height} in for the show"</strong>
    <small>
      if session.game.refusal_of(@move) == :lineup_is_full {
        "Three are already in"
      } else {
        "A hit wins {words.points(points_for(session.height))}"
      }
    </small>
  </button>
}

view HeightPicker() {
  live height = session.height

  <div class="picker">
    <p class="height">
      <strong>"{@height} in"</strong>
      <small>{words.feet(@height)}</small>
    </p>
    <button class="icon" aria-label="Lower the hat" on.click={session.move_hat(session.height - 1)}>
      <Icon name={icons.minus}/>
    </button>
    <input
      type="range"
      aria-label="Height of the hat in inches"
      min={lowest_height}
      max={highest_height}
      value={@height}
      on.input={session.move_hat(value)}
    />
    <button class="icon" aria-label="Raise the hat" on.click={session.move_hat(session.height + 1)}>
      <Icon name={icons.plus}/>
    </button>
  </div>
}
