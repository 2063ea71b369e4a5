// The show, in which each of its dancers takes one kick.
import ../rules/practice { Kick, cost_of_show, tour_nights }
import ../rules/score { points_for, points_won }
import ../rules/troupe { Person }
import ../scene { Scene }
import ../session
import ../stage/figure { Portrait }
import ../taps
import ../words

pub view ShowScreen() {
  live game = session.game
  live acts = @game.acts()
  live is_playing = session.put_on_show.running
  live shown = if @is_playing { session.kicks_shown } else { @acts.size }
  live total = @acts[..@shown].sum(act => points_won(act.kick))

  // One button skips and then goes on, so a double tap mustn't do both.
  fn move_on() {
    if @is_playing { session.stop_dancing() } else { session.go_on() }
  }

  <div class="hall with-stage" tabindex="-1" autofocus>
    <div class="panel"><Scene/></div>
    <section class="panel program">
      <h2>
        "The show"
        if @game.is_tour { ", night {@game.night} of {tour_nights}" }
      </h2>
      <ol aria-live="polite">
        for turn, act in @acts key turn {
          <li aria-current={if @is_playing and act.place == session.place { "step" }}>
            <Turn person={@game.dancers[act.place].person} kick={act.kick} is_done={turn < @shown}/>
          </li>
        }
      </ol>
      <p class="total">"Tonight's total " <strong>{words.points(@total)}</strong></p>
      <button class.primary={not @is_playing} on.click={if taps.is_first(event) { move_on() }}>
        if @game.is_finished() {
          "Skip to the true odds"
        } else if @is_playing {
          "Skip to the hits and misses"
        } else {
          "Go on to night {@game.night + 1}"
        }
      </button>
      if not @is_playing { <Overnight/> }
    </section>
  </div>
}

view Turn(person: Person, kick: Kick, is_done: Bool) {
  <Portrait person={person}/>
  <span class="who">
    <strong>{person.first_name}</strong>
    <small>"{kick.height} in, for {words.points(points_for(kick.height))}"</small>
  </span>
  if is_done {
    <span class="outcome" class.hit={kick.is_hit}>
      if kick.is_hit { "Hit, +{points_won(kick)}" } else { "Miss" }
    </span>
  }
}

view Overnight() {
  live resting = session.game.dancers.filter(it => not it.is_dancing()).map(it => it.person)

  <p class="overnight">
    "The show has cost each of them {words.quarters(cost_of_show)} inches of reach. "
    "{words.names(@resting)} will be fresh."
  </p>
}
