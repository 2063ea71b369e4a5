// The player's score, and where the rest of a perfect score went.
import ../rules/report { Report }
import ../rules/score { Total }
import ../words { hundredths }

// A player who follows the coach gets about 93, and one who never practices gets about 69.
table title_for(percent: Int) -> Str {
  97..=100 => "A master's eye"
  93..=96  => "A sure hand on the stick"
  87..=92  => "A good judge of a dancer"
  75..=86  => "A promising apprentice"
  else     => "New to the barn"
}

pub view ScorePanel(report: Report, children: view()) {
  live is_tour = report.is_tour()
  live segments = segments_of(report.total, @is_tour)

  <section class="panel score">
    <header>
      <p class="percent">"{report.total.percent}%"</p>
      <div>
        <h2>{title_for(report.total.percent)}</h2>
        <p class="summary">
          "By their true odds, your heights are worth "
          <b>{hundredths(report.total.earned)}</b>
          " points. "
          if @is_tour {
            "The perfect tour is worth "
          } else {
            "The best heights for fresh dancers are worth "
          }
          <b>{hundredths(report.total.perfect)}</b>
          "."
        </p>
      </div>
    </header>
    <div class="bar" aria-hidden="true">
      for segment in @segments key segment.label {
        <i
          class={segment.kind}
          style.width="{100.0 * F64(segment.worth) / F64(report.total.perfect)}%"
        ></i>
      }
    </div>
    <ul>
      for segment in @segments key segment.label {
        <li><i class={segment.kind}></i>"{segment.label} "<b>{hundredths(segment.worth)}</b></li>
      }
    </ul>
    <p class="against-coach">
      {against_coach(report.total.earned - report.earned_by_coach)}
      if @is_tour { " That's with your line-ups." }
    </p>
    children()
  </section>
}

// One piece of the score's bar.
data Segment { kind: Literal, label: Text, worth: Int }

fn segments_of(total: Total, is_tour: Bool) -> List<Segment> {
  tiring = if is_tour { "practice" } else { "tiring" }
  var segments: List<Segment> = [
    Segment { kind: "earned", label: "Earned", worth: total.earned },
    Segment { kind: "misjudged", label: "Lost to your heights", worth: total.lost_to_height },
    Segment { kind: "tired", label: "Lost to {tiring}", worth: total.lost_to_tiring },
  ]

  if is_tour {
    segments.push(Segment {
      kind: "miscast",
      label: "Lost to line-ups",
      worth: total.lost_to_lineups,
    })
  }

  segments
}

fn against_coach(lead: Int) -> Text {
  if lead == 0 { return "You tied with the coach, who saw the same kicks." }
  if lead > 0 {
    return "You beat the coach, who saw the same kicks, by {hundredths(lead)} points."
  }

  "The coach, who saw the same kicks, beat you by {hundredths(-lead)} points."
}

test against_coach {
  0  => "You tied with the coach, who saw the same kicks."
  5  => "You beat the coach, who saw the same kicks, by 0.05 points."
  -1 => "The coach, who saw the same kicks, beat you by 0.01 points."
}

test title_for {
  74  => "New to the barn"
  75  => "A promising apprentice"
  86  => "A promising apprentice"
  87  => "A good judge of a dancer"
  92  => "A good judge of a dancer"
  93  => "A sure hand on the stick"
  96  => "A sure hand on the stick"
  97  => "A master's eye"
  100 => "A master's eye"
}
