// The player's three line-ups, beside those of a perfect tour.
import fields
import extra/data_table { column }
import ../rules/perfect_tour { Lineup }
import ../rules/practice { tour_nights }
import ../rules/tour_score { TourScore }
import ../rules/troupe { all_places }
import ../words

data Entry { night: Text, played: Text, perfect: Text }

pub Entry is fields.Fields

fn names_in(lineup: Lineup, tour: TourScore) -> Text {
  words.names(all_places().filter(place => lineup[place]).map(place => tour.parts[place].person))
}

pub view Lineups(tour: TourScore) {
  live columns = [
    column("night", "Show", sortable: false),
    column("played", "Your line-up", sortable: false),
    column("perfect", "A perfect tour's", sortable: false),
  ]

  live entries = List.filled_by(tour_nights, i => Entry {
    night: "Night {i + 1}",
    played: names_in(tour.played[i], tour),
    perfect: names_in(tour.perfect_plan[i], tour),
  })

  live table = data_table.table(@entries, entry => copy entry.night, @columns)

  <data_table.Table table={@table} label="Your line-ups, and a perfect tour's"/>
}
