// The chalkboard on which one dancer's kicks are marked, with a column for each kick.
import ../rules/odds { Height, highest_height, lowest_height }
import ../rules/practice { Kick, Practice, cost_of_kick }
import ../session
import ../words

const left = 34.0
const right = 392.0
const top = 24.0
const bottom = 232.0

fn y_of(height: Int) -> F64 {
  bottom - (bottom - top) * F64(height - lowest_height) / F64(highest_height - lowest_height)
}

// Returns where the column after the first `count` kicks begins.
fn x_after(practice: Practice, count: Int) -> F64 {
  left + (right - left) * F64(count) / F64(practice.kick_limit())
}

fn middle_of(practice: Practice, index: Int) -> F64 {
  (x_after(practice, index) + x_after(practice, index + 1)) / 2.0
}

pub view Slate() {
  live dancer = session.dancer

  <section class="slate" aria-label="Practice record">
    <header>
      <h2>{@dancer.person.first_name} <small>" of {@dancer.person.home}"</small></h2>
      <p class="condition">{words.condition(@dancer.practice)}</p>
    </header>
    <svg viewBox="0 0 400 272" role="img" aria-label={words.kicks_so_far(@dancer.practice)}>
      <Columns practice={@dancer.practice}/>
      for height in lowest_height..=highest_height by 12 {
        <path class="grid" d="M{left} {y_of(height)} H{right}"/>
        <text class="axis" x={left - 6.0} y={y_of(height)}>"{height}"</text>
      }
      if @dancer.practice.kicks.is_empty() {
        <text class="hint" x={(left + right) / 2.0} y={y_of(114) + 5.0}>
          "Each hit and miss is chalked up here."
        </text>
      }
      if @dancer.show_height is some(height) { <ShowLine height={height}/> }
      <NextKick practice={@dancer.practice} height={session.height}/>
      for i, kick in @dancer.practice.kicks key (@dancer.person, i) {
        <Mark kick={kick} x={middle_of(@dancer.practice, i)}/>
      }
    </svg>
  </section>
}

view Columns(practice: Practice) {
  tiring_x = x_after(practice, practice.stamina)

  <text class="heading" x={(left + tiring_x) / 2.0} y="249">"free"</text>
  for i in practice.stamina..practice.kick_limit() {
    cost = cost_of_kick(practice.stamina, i + 1)
    <rect
      class="tiring"
      x={x_after(practice, i)}
      y={top}
      width={x_after(practice, 1) - left}
      height={bottom - top}
      opacity={0.04 * F64(cost + 1)}
    />
    <text class="cost" x={middle_of(practice, i)} y="249">"-{words.quarters(cost)}"</text>
  }
  <text class="heading warm" x={(tiring_x + right) / 2.0} y="266">
    "inches of reach that each kick costs"
  </text>
}

view ShowLine(height: Height) {
  <g class="show-line" transform="translate(0 {y_of(height)})">
    <path d="M{left} 0 H{right}"/>
    <text x={right - 4.0} y="-6">"show {height}"</text>
  </g>
}

view NextKick(practice: Practice, height: Height) {
  <g class="next" transform="translate(0 {y_of(height)})">
    <path d="M{left} 0 H{right}"/>
    if not practice.is_worn_out() {
      <circle cx={middle_of(practice, practice.kicks.size)} r="6"/>
    }
  </g>
}

view Mark(kick: Kick, x: F64) {
  <g class="mark" class.hit={kick.is_hit} transform="translate({x} {y_of(kick.height)})">
    if kick.is_hit { <circle r="6"/> } else { <path d="M-5 -5 L5 5 M5 -5 L-5 5"/> }
    <text y="-11">"{kick.height}"</text>
  </g>
}
