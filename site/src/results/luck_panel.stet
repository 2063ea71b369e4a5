// How the show went, among all the ways that it could have gone.
import ../rules/report { Report }
import ../rules/score { Outcome }
import ../words { hundredths }

const left = 14.0
const right = 446.0
const top = 22.0
const bottom = 112.0

pub view LuckPanel(report: Report) {
  live outcomes = score.outcomes(report.reviews.map(review => review.performance))
  live is_tour = report.is_tour()

  <section class="panel luck">
    <h2>
      "{if @is_tour { "The three shows" } else { "The show" }} won {words.points(report.points_won)}"
    </h2>
    <p>
      <span class="fortune">{fortune(100 * report.points_won - report.total.earned)}</span>
      " "
      <span class="rank">
        {rank(@outcomes, report.points_won, if @is_tour { "tours" } else { "nights" })}
      </span>
      " None of that counts in your score."
    </p>
    <Spread outcomes={@outcomes} report={report}/>
    <small>
      "Each stick is a total that your heights could have won. The taller, the likelier."
    </small>
  </section>
}

fn fortune(luck: Int) -> Text {
  if luck == 0 { return "That's just what your heights are worth." }
  if luck > 0 {
    return "Luck gave you {hundredths(luck)} more than your heights are worth."
  }

  "Luck took {hundredths(-luck)} from what your heights are worth."
}

fn rank(outcomes: [Outcome], points_won: Int, occasions: Str) -> Text {
  better = outcomes.filter(outcome => outcome.points > points_won)
  if better.is_empty() { return "It couldn't have gone better." }
  times = (100.0 * better.sum(outcome => outcome.chance)).round().to_int_clamped()
  match times {
    0 => "It would hardly ever go better."
    100 => "It would almost always go better."
    else => "It would go better on {times} of 100 {occasions}."
  }
}

table label_step(most_points: Int) -> Int {
  0..=60   => 10
  61..=240 => 20
  else     => 50
}

// A stick stands at each total that the show could have had, as tall as its chance.
view Spread(outcomes: [Outcome], report: Report) {
  live most_points = max(outcomes[outcomes.size - 1].points, 10)
  live most_chance = outcomes.map(it => it.chance).max() else panic("every show has some total")

  fn x_of(points: F64) -> F64 { left + (right - left) * points / F64(@most_points) }

  <svg
    viewBox="0 0 460 150"
    role="img"
    aria-label="The chance of each total that the show could have had"
  >
    <path class="base" d="M{left} {bottom} H{right}"/>
    for points in 0..=@most_points by label_step(@most_points) {
      <text x={x_of(F64(points))} y={bottom + 18.0}>"{points}"</text>
    }
    // The total that was won is drawn last, so that no stick crosses its caption.
    for outcome in outcomes.sorted_by(it => it.points == report.points_won) key outcome.points {
      y = bottom - (bottom - top) * outcome.chance / @most_chance
      is_tonight = outcome.points == report.points_won
      <g
        class="outcome"
        class.tonight={is_tonight}
        data-points={outcome.points}
        transform="translate({x_of(F64(outcome.points)).round_to(1)} {y.round_to(1)})"
      >
        <path d="M0 0 V{bottom - y}"/>
        <circle r={if is_tonight { 5.0 } else { 2.5 }}/>
        if is_tonight {
          <Caption
            x={x_of(F64(outcome.points))}
            y={-10.0}
            label={if report.is_tour() { "this tour" } else { "tonight" }}
          />
        }
      </g>
    }
    average_x = x_of(F64(report.total.earned) / 100.0)
    <g class="average" transform="translate({average_x.round_to(1)} {bottom})">
      <path d="M0 1 l4.5 7 h-9Z"/>
      <Caption x={average_x} y={33.0} label="worth {hundredths(report.total.earned)}"/>
    </g>
  </svg>
}

// Near either side of the drawing, the words run inward so that they aren't cut off.
view Caption(x: F64, y: F64, label: Str) {
  <text class="caption" class.from-start={x < 50.0} class.from-end={x > 410.0} y={y}>{label}</text>
}
