// The coach's suggestion, for a player who asks for it.
import ../rules/coach { Hunch }
import ../rules/game { kicks_a_night }
import ../rules/odds { Height, longest_reach, shortest_reach }
import ../rules/practice { Practice }
import ../session
import ../words

pub view CoachPanel() {
  <section class="panel coach">
    <header>
      <h2>
        if session.is_asking_coach { "The coach says" } else { "You hold the stick" }
      </h2>
      <label>
        <input
          type="checkbox"
          role="switch"
          checked={session.is_asking_coach}
          on.change={session.toggle_coach()}
        />
        "Ask the coach"
      </label>
    </header>
    if session.is_asking_coach {
      <Suggestion name={session.dancer.person.first_name} practice={session.dancer.practice}/>
      if session.game.is_tour { <SuggestedLineup/> }
    } else {
      <Steps/>
    }
  </section>

  // On an upright phone the coach is above the slate, which the steps would push out of sight.
  if not session.is_asking_coach { <div class="panel steps-apart"><Steps/></div> }
}

view Steps() {
  <ol>
    <li>
      <b>"Try heights. "</b>"Move the hat and call for a kick. You see only a hit or a miss."
    </li>
    <li>
      <b>"Know when to stop. "</b>
      if session.game.is_tour {
        "The troupe shares {kicks_a_night} kicks a night. After a dancer's free ones, each costs "
        "reach until they sit a show out."
      } else {
        "After the free kicks, each one costs reach for the rest of the night."
      }
    </li>
    <li>
      <b>"Set the show. "</b>
      if session.game.is_tour {
        "Three dance, and a hit wins a point for every inch above 72. The show costs each of them "
        "3 inches of reach, and the other two start the next night fresh."
      } else {
        "Each dancer gets one kick, and a hit wins a point for every inch above 72."
      }
    </li>
  </ol>
}

view Suggestion(name: Str, practice: Practice) {
  live advice = coach.advise(practice, is_out_of_kicks: session.game.is_out_of_kicks())
  live likely = @advice.hunch.likely_reach()
  live percent = (100.0 * @advice.hunch.chance(session.height)).to_fixed(0)

  <p class="opinion">
    "{name}'s reach, when fresh, is probably "
    <b>"{@likely.0} to {@likely.1} in"</b>
    ". At {session.height} in, I put the chance now at "
    <b>"{@percent}%"</b>
    ". "
    if @advice.trial_height is none {
      <b>"I'd stop practicing."</b>
    } else if practice.free_kicks_left() == 0 {
      "One more kick is worth the tiring."
    }
  </p>
  <Belief hunch={@advice.hunch}/>
  <div class="suggestions">
    if @advice.trial_height is some(height) { <Pointer height={height} purpose="practice"/> }
    <Pointer height={@advice.show_height} purpose="the show"/>
  </div>
}

view SuggestedLineup() {
  live dancers = session.game.dancers
  live picked = coach.lineup(@dancers.map(dancer => dancer.practice))

  <p class="coach-lineup">
    "Tonight I'd dance " <b>{words.names(@picked.map(place => @dancers[place].person))}</b> "."
  </p>
}

view Pointer(height: Height, purpose: Str) {
  <button class="small" on.click={session.move_hat(height)}>"Hat to {height} for {purpose}"</button>
}

const bar_width = 12.0
const tallest_bar = 44.0

// A bar for each reach that the dancer might have, as tall as the coach's belief in it.
view Belief(hunch: Hunch) {
  live beliefs =
    List.filled_by(longest_reach - shortest_reach + 1, i => hunch.belief_in(shortest_reach + i))
  live likely = hunch.likely_reach()

  // An even spread is drawn low, so that it can be seen to gather into a peak.
  live scale = tallest_bar / max(@beliefs.max() else panic("there are always reaches"), 0.1)

  <svg viewBox="-4 0 404 62" role="img" aria-label="How likely the coach thinks each reach is">
    for i, belief in @beliefs key i {
      reach = shortest_reach + i
      x = bar_width * F64(i)
      <rect
        class.likely={@likely.0 <= reach <= @likely.1}
        data-reach={reach}
        x={x}
        y={tallest_bar - belief * @scale}
        width={bar_width - 2.0}
        height={belief * @scale + 1.0}
      />
      if reach % 4 == 0 {
        <text x={x + bar_width / 2.0 - 1.0} y="59">"{reach}"</text>
      }
    }
  </svg>
}
