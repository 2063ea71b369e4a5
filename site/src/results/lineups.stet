// The player's three line-ups, beside those of a perfect tour.
import fields
import extra/data_table { column }
import ../rules/lineup_score { LineupScore }
import ../rules/perfect_tour { Lineup }
import ../rules/practice { tour_nights }
import ../rules/troupe { all_places }
import ../rules/truth { DancerTruth }
import ../words

data NightRow { night: Text, played: Text, perfect: Text }

pub NightRow is fields.Fields

fn names_in(lineup: Lineup, truths: [DancerTruth]) -> Text {
  words.names(all_places().filter(place => lineup[place]).map(place => truths[place].person))
}

pub view Lineups(score: LineupScore, truths: [DancerTruth]) {
  live columns = [
    column("night", "Show", sortable: false),
    column("played", "Your line-up", sortable: false),
    column("perfect", "A perfect tour's", sortable: false),
  ]

  live rows = List.filled_by(tour_nights, i => NightRow {
    night: "Night {i + 1}",
    played: names_in(score.played[i], truths),
    perfect: names_in(score.perfect[i], truths),
  })

  live table = data_table.table(@rows, row => copy row.night, @columns)

  <data_table.Table table={@table} label="Your line-ups, and a perfect tour's"/>
}
