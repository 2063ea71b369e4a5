// The truth about one dancer, and the key to the drawing of it.
import ../rules/report { Choice, Review }
import ../stage/figure { Portrait }
import ../words
import ./curves { Chooser, Curves, KickSign, Sign }

pub view DancerCard(review: Review) {
  live person = review.performance.person
  live talent = review.performance.talent
  live fatigue = review.performance.practice.fatigue()

  <article class="panel" id={@person.name}>
    <header>
      <Portrait person={@person}/>
      <div>
        <h3>{@person.first_name}</h3>
        <p class="truth">
          "{@talent.temperament.label}. Reach {@talent.reach} in"
          if @fatigue > 0 { ", tired to {words.quarters(4 * @talent.reach - @fatigue)}" }
        </p>
      </div>
    </header>
    <Curves review={review}/>
    <ul class="choices">
      <Chosen chooser={:player} label="You" choice={review.player}/>
      <Chosen chooser={:coach} label="Coach" choice={review.coach}/>
      <Chosen chooser={:best} label="Best" choice={review.best}/>
    </ul>
    <p class="remark">{remark(review)}</p>
  </article>
}

view Chosen(chooser: Chooser, label: Str, choice: Choice) {
  <li><Swatch><Sign chooser={chooser}/></Swatch>"{label} "<b>"{choice.height}"</b></li>
}

view Swatch(children: view()) {
  <svg viewBox="-9 -9 18 18" aria-hidden="true">children()</svg>
}

fn remark(review: Review) -> Text {
  gap = review.player.height - review.best.height
  distance = gap.abs().with_noun("inch", "inches")
  judgment = if review.mark.lost_to_height == 0 {
    "You couldn't have set it better."
  } else {
    "You set it {distance} too {if gap > 0 { "high" } else { "low" }}."
  }

  outcome = if review.performance.is_hit { "it landed" } else { "it missed" }
  "{judgment} The chance was {review.player.chance}%, and {outcome}."
}

pub view Key() {
  <aside class="key">
    <h3>"Reading the curves"</h3>
    <p>
      "The upper curve is the dancer's true chance at each height, and their reach is where it "
      "crosses 50%. A steady dancer's is a cliff, and an erratic one's is a long slope."
    </p>
    <p>
      "The hill below is that chance times the points for a hit. Its top is the best height, and "
      "your score is how far up it you got."
    </p>
    <p>"To read off any height, point at it, or tab to the curves and use the arrow keys."</p>
    <ul>
      <li><Swatch><KickSign is_hit={true}/></Swatch>"Hit in practice"</li>
      <li><Swatch><KickSign is_hit={false}/></Swatch>"Miss in practice"</li>
      <li><Swatch><path class="fresh" d="M-9 0 H9"/></Swatch>"Before tiring"</li>
    </ul>
  </aside>
}
