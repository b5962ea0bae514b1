// What each side has earned in each finished leg of a match.
import fields
import extra/data_table { column }
import ../play/contest { Leg, total }
import ../rules/game { Side }

data Line {
  number: Int,
  gorge: Text,
  red_bridges: Int,
  red_finish: Int,
  blue_bridges: Int,
  blue_finish: Int,
}

Line is fields.Fields

const columns = [
  column("gorge", "Gorge", sortable: false),
  column("red_bridges", "Red bridges", sortable: false),
  column("red_finish", "Red finish", sortable: false),
  column("blue_bridges", "Blue bridges", sortable: false),
  column("blue_finish", "Blue finish", sortable: false),
]

fn line_for(number: Int, leg: Leg) -> Line {
  (red, blue) = (leg.score(:red), leg.score(:blue))
  Line {
    number,
    gorge: leg.race.setup.course.title,
    red_bridges: red.bridges,
    red_finish: red.finish,
    blue_bridges: blue.bridges,
    blue_finish: blue.finish,
  }
}

// This is only drawn at a leg's finish, when every leg so far is finished.
pub view Scoreboard(legs: [Leg]) {
  live lines = List.filled_by(legs.size, i => line_for(i, legs[i]))
  live table = data_table.table(@lines, line => "{line.number}", columns)

  <div class="scoreboard">
    <data_table.Table table={@table} label="Scoreboard" cards={false}>
      view body() {
        for index, row in @table.page key row.id {
          <data_table.TableRow table={@table} index={index} row={row}/>
        }
        <tr class="totals">
          <td>"Total"</td>
          for side in Side.all { <td colspan="2">"{total(legs, side)}"</td> }
        </tr>
      }
    </data_table.Table>
  </div>
}
