// The chalkboard on which one dancer's kicks are marked, with a column for each of tonight's. On
// tour, each earlier night has one column before those, and every kick is listed underneath.
import ../rules/odds { Height, highest_height, lowest_height }
import ../rules/practice { Chalked, Kick, Practice, cost_of_kick }
import ../session
import ../words

const left = 34.0
const right = 392.0
const top = 24.0
const bottom = 232.0
const night_width = 44.0

fn y_of(height: Int) -> F64 {
  bottom - (bottom - top) * F64(height - lowest_height) / F64(highest_height - lowest_height)
}

fn x_after_nights(count: Int) -> F64 { left + night_width * F64(count) }

// Returns where the column after the first `count` of tonight's kicks begins. A dancer who came
// worn out has one, which stays empty.
fn x_after(practice: Practice, count: Int) -> F64 {
  start = x_after_nights(practice.earlier_nights.size)
  columns = max(practice.kick_limit() - practice.kicks_carried, 1)
  start + (right - start) * F64(count) / F64(columns)
}

fn middle_of(practice: Practice, index: Int) -> F64 {
  (x_after(practice, index) + x_after(practice, index + 1)) / 2.0
}

pub view Slate() {
  live dancer = session.dancer

  <section class="slate" aria-label="Practice record">
    <header>
      <h2>{@dancer.person.first_name} <small>" of {@dancer.person.home}"</small></h2>
      <p class="condition">{words.condition(@dancer.practice)}</p>
    </header>
    <svg viewBox="0 0 400 272" role="img" aria-label={words.kicks_so_far(@dancer.practice)}>
      <Columns practice={@dancer.practice}/>
      for height in lowest_height..=highest_height by 12 {
        <path class="grid" d="M{left} {y_of(height)} H{right}"/>
        <text class="axis" x={left - 6.0} y={y_of(height)}>"{height}"</text>
      }
      if @dancer.practice.seen_kicks().is_empty() {
        <text class="hint" x={(left + right) / 2.0} y={y_of(114) + 5.0}>
          "Each hit and miss is chalked up here."
        </text>
      }
      if @dancer.show_height is some(height) { <ShowLine height={height}/> }
      for i, kicks in @dancer.practice.earlier_nights key (@dancer.person, i) {
        <EarlierNight nights_before={i} kicks={kicks}/>
      }
      <NextKick practice={@dancer.practice} height={session.height}/>
      for i, kick in @dancer.practice.kicks key (@dancer.person, i) {
        <ChalkMark kick={kick} x={middle_of(@dancer.practice, i)}/>
      }
    </svg>
    if session.game.is_tour {
      for i, kicks in @dancer.practice.slate() key i {
        if not kicks.is_empty() { <Tally night={i + 1} kicks={kicks}/> }
      }
    }
  </section>
}

view Columns(practice: Practice) {
  free = max(practice.stamina - practice.kicks_carried, 0)
  (free_x, tiring_x) = (x_after(practice, 0), x_after(practice, free))

  if free > 0 {
    <text class="heading" x={(free_x + tiring_x) / 2.0} y="249">"free"</text>
  }
  for i in free..practice.kick_limit() - practice.kicks_carried {
    cost = cost_of_kick(practice.stamina, practice.kicks_carried + i + 1)
    <rect
      class="tiring"
      x={x_after(practice, i)}
      y={top}
      width={x_after(practice, 1) - free_x}
      height={bottom - top}
      opacity={0.04 * F64(cost + 1)}
    />
    <text class="cost" x={middle_of(practice, i)} y="249">"-{words.quarters(cost)}"</text>
  }
  <text class="heading warm" x={min((tiring_x + right) / 2.0, right - 96.0)} y="266">
    if practice.kicks_carried < practice.kick_limit() {
      "inches of reach that each kick costs"
    } else {
      "too worn out to practice"
    }
  </text>
}

view ShowLine(height: Height) {
  <g class="show-line" transform="translate(0 {y_of(height)})">
    <path d="M{left} 0 H{right}"/>
    <text x={right - 4.0} y="-6">"show {height}"</text>
  </g>
}

view NextKick(practice: Practice, height: Height) {
  <g class="next" transform="translate(0 {y_of(height)})">
    <path d="M{left} 0 H{right}"/>
    if session.game.allows(:kick(session.place, height)) {
      <circle cx={middle_of(practice, practice.kicks.size)} r="6"/>
    }
  </g>
}

view ChalkMark(kick: Kick, x: F64) {
  <g class="mark" class.hit={kick.is_hit} transform="translate({x} {y_of(kick.height)})">
    <Chalk is_hit={kick.is_hit}/>
    <text y="-11">"{kick.height}"</text>
  </g>
}

view Chalk(is_hit: Bool) {
  if is_hit { <circle r="6"/> } else { <path d="M-5 -5 L5 5 M5 -5 L-5 5"/> }
}

view EarlierNight(nights_before: Int, kicks: [Chalked]) {
  start = x_after_nights(nights_before)

  <path class="grid" d="M{start + night_width} {top} V{bottom}"/>
  <text x={start + night_width / 2.0} y="249">"night {nights_before + 1}"</text>
  for i, chalked in kicks key i {
    x = start + night_width * (F64(i) + 0.5) / F64(kicks.size)
    <g
      class="earlier"
      class.hit={chalked.kick.is_hit}
      transform="translate({x} {y_of(chalked.kick.height)}) scale(0.6)"
    >
      if chalked.is_show {
        <rect class="in-show" x="-11" y="-11" width="22" height="22" rx="5"/>
      }
      <Chalk is_hit={chalked.kick.is_hit}/>
    </g>
  }
}

view Tally(night: Int, kicks: [Chalked]) {
  <div class="tally">
    <h3>"Night {night}"</h3>
    <ul>
      for i, chalked in kicks key i {
        <li class.hit={chalked.kick.is_hit} class.in-show={chalked.is_show}>
          <b>
            if chalked.is_show { <span>"Show: "</span> }
            "{if chalked.kick.is_hit { "hit" } else { "missed" }} {chalked.kick.height}"
          </b>
          " "
          <small>{words.reach_lost(chalked.fatigue)}</small>
        </li>
      }
    </ul>
  </div>
}
