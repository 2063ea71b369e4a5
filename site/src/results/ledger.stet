// The table of figures behind the score.
import fields
import extra/data_table { column }
import ../rules/report { Review }
import ../rules/score

type Points = Decimal(2)
type Inches = Decimal(2)

data LedgerRow {
  name: Text,
  night: Int,
  kicks: Int,
  reach_lost: Inches,
  height: Int,
  points: Int,
  chance: Int,
  earned: Points,
  lost_to_height: Points,
  lost_to_tiring: Points,
  perfect: Points,
}

pub LedgerRow is fields.Fields

fn row_for(review: Review) -> LedgerRow {
  LedgerRow {
    name: review.performance.person.first_name,
    night: review.performance.practice.night(),
    kicks: review.performance.practice.kicks.size,
    reach_lost: Inches.units(25 * review.performance.practice.fatigue()),
    height: review.player.height,
    points: score.points_for(review.player.height),
    chance: review.player.chance,
    earned: Points.units(review.score.earned),
    lost_to_height: Points.units(review.score.lost_to_height),
    lost_to_tiring: Points.units(review.score.lost_to_tiring),
    perfect: Points.units(review.score.perfect),
  }
}

pub view Ledger(reviews: [Review], is_tour: Bool) {
  // On tour, what's perfect depends on the line-ups, so no one kick has a share of it.
  live columns = [
    column("name", "Dancer"),
    column("night", "Night"),
    column("kicks", "Practice kicks"),
    column("reach_lost", "Reach lost (in)"),
    column("height", "Height (in)"),
    column("points", "Points for a hit"),
    column("chance", "True odds (%)"),
    column("earned", "Earned"),
    column("lost_to_height", "Lost to height"),
    column("lost_to_tiring", if is_tour { "Lost to practice" } else { "Lost to tiring" }),
    column("perfect", "Perfect"),
  ].filter(it => if is_tour {
    it.field != "perfect"
  } else {
    it.field is not "night" | "reach_lost"
  })

  live rows = reviews.map(review => row_for(review)).sorted_by(row => row.night)
  live table = data_table.table(@rows, row => "{row.name} {row.night}", @columns)

  <data_table.Table
    table={@table}
    label="The figures behind your score"
    cards={is_tour}
    class={if is_tour { "close-set" } else { "pin-first" }}
  />
}
