// The show, in which each dancer takes one kick.
import ../rules/evening { Performance }
import ../rules/score { points_for, points_won }
import ../scene { Scene }
import ../session
import ../stage/figure { Portrait }
import ../words

pub view ShowScreen() {
  live performances = session.evening.performances()
  live total = @performances[..session.kicks_shown].sum(performance => points_won(performance))

  <div class="hall with-stage" tabindex="-1" autofocus>
    <div class="panel"><Scene/></div>
    <section class="panel program">
      <h2>"The show"</h2>
      <ol aria-live="polite">
        for place, performance in @performances key place {
          <li aria-current={if place == session.place { "step" }}>
            <Act performance={performance} is_done={place < session.kicks_shown}/>
          </li>
        }
      </ol>
      <p class="total">"Tonight's total " <strong>{words.points(@total)}</strong></p>
      <button on.click={if event.click_count < 2 { session.stop_dancing() }}>
        "Skip to the true odds"
      </button>
    </section>
  </div>
}

view Act(performance: Performance, is_done: Bool) {
  <Portrait person={performance.person}/>
  <span class="who">
    <strong>{performance.person.first_name}</strong>
    <small>"{performance.height} in, for {words.points(points_for(performance.height))}"</small>
  </span>
  if is_done {
    <span class="outcome" class.hit={performance.is_hit}>
      if performance.is_hit { "Hit, +{points_won(performance)}" } else { "Miss" }
    </span>
  }
}
