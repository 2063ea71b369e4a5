// The controls under the stage.
import icons { Icon }
import ../rules/odds { highest_height, lowest_height }
import ../rules/score { points_for }
import ../session
import ../words

pub view Controls() {
  <div class="controls">
    <HeightPicker/>
  </div>
}

view HeightPicker() {
  live height = session.height

  <div class="picker">
    <p class="height">
      <strong>"{@height} in"</strong>
      <small>"{words.feet(@height)} · {points_for(@height).with_noun("point", "points")}"</small>
    </p>
    <button class="icon" aria-label="Lower the hat" on.click={session.move_hat(session.height - 1)}>
      <Icon name={icons.minus}/>
    </button>
    <input
      type="range"
      aria-label="Height of the hat in inches"
      min={lowest_height}
      max={highest_height}
      value={@height}
      on.input={session.move_hat(value)}
    />
    <button class="icon" aria-label="Raise the hat" on.click={session.move_hat(session.height + 1)}>
      <Icon name={icons.plus}/>
    </button>
  </div>
}
