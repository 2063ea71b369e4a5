// One dancer's true curves. Above is the chance of a hit at each height, and below is its worth.
import ../rules/odds { Fatigue, Height, Talent, highest_height, lowest_height }
import ../rules/practice { Practice }
import ../rules/report { Choice, Review }
import ../rules/score
import ../words { hundredths }

const width = 360.0
const left = 38.0
const inch = 6.5

// A band of the drawing, with zero along its bottom.
data Band { top: F64, bottom: F64 }

const chance_band = Band { top: 26.0, bottom: 126.0 }
const worth_band = Band { top: 172.0, bottom: 232.0 }

fn Band.y_of(self, value: Int, most: Int) -> F64 {
  (@bottom - (@bottom - @top) * F64(value) / F64(most)).round_to(2)
}

fn x_of(height: Int) -> F64 { left + inch * F64(height - lowest_height) }

fn line_through(y_at: fn(Height) -> F64) -> Text {
  odds.all_heights().map(height => "{x_of(height)},{y_at(height)}").join(" ")
}

// With no review, they're the fresh curves of a dancer who never danced.
pub view Curves(name: Str, talent: Talent, practice: Practice, review: read Review?) {
  var probed: Height? = none
  live fatigue = if review is none { 0 } else { practice.fatigue() }
  live most = score.best_worth(talent, 0)
  live best = review?.best else report.choice(talent, score.best_height(talent, 0), 0)
  live reading =
    report.choice(talent, @probed else review?.player.height else @best.height, @fatigue)

  fn probe(event: PointerEvent) {
    inches = (event.x * width / event.width - left) / inch
    @probed = Height.of(lowest_height + inches.round().to_int_clamped(-99, 99))
  }

  fn step(event: KeyEvent) {
    if event.alt or event.ctrl or event.meta { return }
    height = match event.key {
      "ArrowLeft" | "ArrowDown" => @reading.height - 1
      "ArrowRight" | "ArrowUp" => @reading.height + 1
      "Home" => lowest_height
      "End" => highest_height
      else => return
    }

    event.prevent_default()
    @probed = height.clamp(lowest_height, highest_height)
  }

  // A finger leaves as soon as it's lifted, so a tap is read from the click that follows.
  <svg
    viewBox="0 0 {width} 257"
    role="slider"
    tabindex="0"
    aria-label="{name}'s true chance and worth at each height"
    aria-valuemin={lowest_height}
    aria-valuemax={highest_height}
    aria-valuenow={@reading.height}
    aria-valuetext={in_words(@reading)}
    on.pointermove={probe(event)}
    on.pointerleave={@probed = none}
    on.click={probe(event)}
    on.focus={@probed = @reading.height}
    on.keydown={step(event)}
    on.blur={@probed = none}
  >
    <Axes most={@most}/>
    if @fatigue > 0 {
      <Lines class="fresh" talent={talent} fatigue={0} most={@most}/>
    }
    <Lines class="tonight" talent={talent} fatigue={@fatigue} most={@most}/>
    if review?.player is some(player) {
      <Upright class="chosen" height={player.height}/>
      <Marker chooser={:player} choice={player} most={@most}/>
    }
    <Marker chooser={:best} choice={@best} most={@most}/>
    if review?.coach is some(coach) { <Marker chooser={:coach} choice={coach} most={@most}/> }
    for i, kick in practice.seen_kicks().map(seen => seen.kick) key i {
      y = if kick.is_hit { chance_band.top - 8.0 } else { chance_band.bottom + 7.0 }
      <g class="kick" class.hit={kick.is_hit} transform="translate({x_of(kick.height)} {y})">
        <KickSign is_hit={kick.is_hit}/>
      </g>
    }
    if @probed is not none { <Probe choice={@reading}/> }
  </svg>
}

view Axes(most: Int) {
  for percent in [0, 50, 100] {
    <Rule y={chance_band.y_of(percent, 100)} label="{percent}%"/>
  }
  <Rule y={worth_band.top} label={hundredths(most)}/>
  <Rule y={worth_band.bottom} label="0"/>
  <text class="title" x={x_of(highest_height)} y="9">"chance of a hit"</text>
  <text class="title" x={x_of(highest_height)} y={worth_band.top - 12.0}>"points, on average"</text>
  for height in lowest_height..=highest_height by 6 {
    <text x={x_of(height)} y="251">"{height}"</text>
  }
}

view Rule(y: F64, label: Str) {
  <path class="rule" d="M{left} {y} H{x_of(highest_height)}"/>
  <text class="level" x={left - 5.0} y={y}>{label}</text>
}

// A line at one height. It breaks between the bands, where the lower one has its caption.
view Upright(height: Height, ...g) {
  <g ...>
    for i, band in [chance_band, worth_band] key i {
      <path d="M{x_of(height)} {band.top} V{band.bottom}"/>
    }
  </g>
}

view Lines(talent: Talent, fatigue: Fatigue, most: Int, ...g) {
  live chances = line_through(height => chance_band.y_of(talent.chance(height, fatigue), 100))
  live worths =
    line_through(height => { worth_band.y_of(score.worth(talent, height, fatigue), most) })

  <g ...>
    <polygon points="{@worths} {x_of(highest_height)},{worth_band.bottom}"/>
    <polyline class="chance" points={@chances}/>
    <polyline class="worth" points={@worths}/>
  </g>
}

pub type Chooser = player | coach | best

view Marker(chooser: Chooser, choice: Choice, most: Int) {
  live x = x_of(choice.height)

  <g class="on-chance" transform="translate({@x} {chance_band.y_of(choice.chance, 100)})">
    <Sign chooser={chooser}/>
  </g>
  <g class="on-worth" transform="translate({@x} {worth_band.y_of(choice.worth, most)})">
    <Sign chooser={chooser}/>
  </g>
}

// The signs fit inside one another, since two choices are often the same. The player's is the
// largest, and is drawn first so that it hides neither of the others.
pub view Sign(chooser: Chooser) {
  match chooser {
    :player => <circle class="player" r="9"/>
    :best => <circle class="best" r="4.8"/>
    :coach => <path class="coach" d="M0 -5 L5 0 L0 5 L-5 0Z"/>
  }
}

pub view KickSign(is_hit: Bool) {
  if is_hit {
    <circle class="landed" r="3"/>
  } else {
    <path class="missed" d="M-3 -3 L3 3 M3 -3 L-3 3"/>
  }
}

view Probe(choice: Choice) {
  <Upright class="rule probe" height={choice.height}/>
  <text class="readout" x={left} y="9">{in_words(choice)}</text>
}

fn in_words(choice: Choice) -> Text {
  points = score.points_for(choice.height)
  "{choice.height} in: {choice.chance}% of {points} is {hundredths(choice.worth)}"
}
