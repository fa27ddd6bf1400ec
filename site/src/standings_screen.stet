// Everyone's grade, and what they still need.
import avatar { Avatar }
import fields
import extra/data_table
import ../../src/account
import ../../src/standings { Standing }
import ./layout { Shell }
import ./progress { needs_text, PointsMeter }

// The table sorts and searches by these fields.
data Row {
  id: Text,
  name: Text,
  grade: Int,
  grade_name: Text,
  points: Int,
  target: Int?,
  judges: Int,
  needs: Text,
}

Row is fields.Fields

fn Row.new(standing: Standing) -> Row {
  Row {
    id: standing.id,
    name: standing.name,
    grade: standing.grade,
    grade_name: standing.grade_name,
    points: standing.points,
    target: standing.goal?.points,
    judges: standing.judges.size,
    needs: standing.goal.map(goal => needs_text(goal)) else "Nothing: this is the highest grade",
  }
}

view StandingsScreen() at "/standings" in Shell {
  live me = await Server.account.me()
  live everyone = await Server.standings.everyone()
  live rows = @everyone.map(standing => Row(standing))
  live columns = [
    data_table.column("name", "Member", width: 270),
    data_table.column("grade", "Grade", width: 140, also_shows: ["grade_name"]),
    data_table.column("points", "Points", width: 200),
    data_table.column("judges", "Judges", width: 110),
    data_table.column(
      "needs",
      "Still needs",
      sortable: false,
      cell_class: "wrap",
      searchable: false,
    ),
  ]
  live table = data_table.table(@rows, row => row.id, @columns, is_paged: false)

  <title>"Standings"</title>
  <header>
    <hgroup>
      <h1>"Standings"</h1>
      <p>"Points and judges count only within a member's present grade."</p>
    </hgroup>
    <div class="standings-search"><data_table.Search table={@table}/></div>
  </header>
  <data_table.Table table={@table} label="Standings" class="standings">
    view cell(row, field) {
      match field {
        "name" => <span class="who">
          <Avatar name={row.name} aria-hidden="true"/>
          <a class="row-link" href="/members/{row.id}">{row.name}</a>
          if row.id == @me.id { <span class="badge primary">"You"</span> }
        </span>
        "grade" => <span class="badge hue-{row.grade % 6 + 1}">{row.grade_name}</span>
        "points" => if row.target is some(target) {
          <PointsMeter points={row.points} target={target}/>
        } else {
          <span class="number">{row.points}</span>
        }
        else => <span class={if field == "needs" { "needs-cell" } else { "judges-cell" }}>
          {@table.cell_text(row, field)}
        </span>
      }
    }
  </data_table.Table>
}
