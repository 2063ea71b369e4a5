// The table of figures behind the score.
import fields
import extra/data_table { column }
import ../rules/report { Review }
import ../rules/score

type Points = Decimal(2)

data Entry {
  name: Text,
  night: Int,
  kicks: Int,
  height: Int,
  points: Int,
  chance: Int,
  earned: Points,
  lost_to_height: Points,
  lost_to_tiring: Points,
  perfect: Points,
}

pub Entry is fields.Fields

fn entry_for(review: Review) -> Entry {
  Entry {
    name: review.performance.person.first_name,
    night: review.performance.practice.night(),
    kicks: review.performance.practice.kicks.size,
    height: review.player.height,
    points: score.points_for(review.player.height),
    chance: review.player.chance,
    earned: Points.units(review.mark.earned),
    lost_to_height: Points.units(review.mark.lost_to_height),
    lost_to_tiring: Points.units(review.mark.lost_to_tiring),
    perfect: Points.units(review.mark.perfect),
  }
}

pub view Ledger(reviews: [Review]) {
  live columns = [
    column("name", "Dancer"),
    column("kicks", "Practice kicks"),
    column("height", "Height (in)"),
    column("points", "Points for a hit"),
    column("chance", "True odds (%)"),
    column("earned", "Earned"),
    column("lost_to_height", "Lost to height"),
    column("lost_to_tiring", "Lost to tiring"),
    column("perfect", "Perfect"),
  ]

  live table =
    data_table.table(reviews.map(review => entry_for(review)), entry => "{entry.name} {entry.night}", @columns)

  <data_table.Table
    table={@table}
    label="The figures behind your score"
    cards={false}
    class="pin-first"
  />
}
