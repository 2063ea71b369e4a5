// The truth about one dancer, and the key to the drawing of it.
import ../rules/odds { Fatigue, Height, Talent }
import ../rules/report { Review }
import ../rules/score { best_height }
import ../rules/troupe { Person }
import ../rules/truth { DancerTruth }
import ../stage/figure { Portrait }
import ../words
import ./curves { Chooser, Curves, KickSign, Sign }

// A tour has a card for each night that the dancer danced.
pub view DancerCard(review: Review, is_tour: Bool) {
  live person = review.performance.person
  live talent = review.performance.talent
  live practice = review.performance.practice
  live title = if is_tour {
    "{@person.first_name}, night {@practice.night()}"
  } else {
    Text(@person.first_name)
  }

  <article
    class="panel"
    id={if is_tour { "night-{@practice.night()}-{@person.name}" } else { @person.name }}
  >
    <CardHeader person={@person} title={@title} talent={@talent} fatigue={@practice.fatigue()}/>
    <Curves name={@title} talent={@talent} practice={@practice} review={review}/>
    <ul class="choices">
      <Chosen chooser={:player} label="You" height={review.player.height}/>
      <Chosen chooser={:coach} label="Coach" height={review.coach.height}/>
      <Chosen chooser={:best} label="Best" height={review.best.height}/>
    </ul>
    <p class="remark">{remark(review)}</p>
  </article>
}

pub view RestedCard(truth: DancerTruth) {
  live name = truth.person.first_name

  <article class="panel" id={truth.person.name}>
    <CardHeader person={truth.person} title={@name} talent={truth.talent} fatigue={0}/>
    <Curves name={@name} talent={truth.talent} practice={truth.practice} review={none}/>
    <ul class="choices">
      <Chosen chooser={:best} label="Best" height={best_height(truth.talent, 0)}/>
    </ul>
    <p class="remark">"{@name} never danced, so this is the fresh curve."</p>
  </article>
}

view CardHeader(person: Person, title: Str, talent: Talent, fatigue: Fatigue) {
  <header>
    <Portrait person={person}/>
    <div>
      <h3>{title}</h3>
      <p class="truth">
        "{talent.temperament.label}. Reach {talent.reach} in"
        if fatigue > 0 { ", tired to {words.quarters(4 * talent.reach - fatigue)}" }
      </p>
    </div>
  </header>
}

view Chosen(chooser: Chooser, label: Str, height: Height) {
  <li><Swatch><Sign chooser={chooser}/></Swatch>"{label} "<b>"{height}"</b></li>
}

view Swatch(children: view()) {
  <svg viewBox="-9 -9 18 18" aria-hidden="true">children()</svg>
}

fn remark(review: Review) -> Text {
  gap = review.score.inches_off
  distance = gap.abs().with_noun("inch", "inches")
  judgment = if gap == 0 {
    "You couldn't have set it better."
  } else {
    "You set it {distance} too {if gap > 0 { "high" } else { "low" }}."
  }

  outcome = if review.performance.kick.is_hit { "it landed" } else { "it missed" }
  "{judgment} The chance was {review.player.chance}%, and {outcome}."
}

pub view Key(is_tour: Bool) {
  live when = if is_tour { "in practice or an earlier show" } else { "in practice" }

  <aside class="key">
    <h3>"Reading the curves"</h3>
    <p>
      "The upper curve is the dancer's true chance at each height, and their reach is where it "
      "crosses 50%. A steady dancer's is a cliff, and an erratic one's is a long slope."
    </p>
    <p>
      "The hill below is that chance times the points for a hit. Its top is the best height, and "
      "your score is how far up it you got."
    </p>
    <p>"To read off any height, point at it, or tab to the curves and use the arrow keys."</p>
    <ul>
      <li><Swatch><KickSign is_hit={true}/></Swatch>"Hit {@when}"</li>
      <li><Swatch><KickSign is_hit={false}/></Swatch>"Miss {@when}"</li>
      <li><Swatch><path class="fresh" d="M-9 0 H9"/></Swatch>"Before tiring"</li>
    </ul>
  </aside>
}
