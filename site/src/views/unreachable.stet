// The stretches that no plow can get to.
import fields
import extra/data_table
import ../county/county { sections }
import ../state/desk
import ./stretch_link { StretchLink }

data Row { id: Size, name: Text, village: Text, homes: Int, cause: Text }

Row is fields.Fields

fn row_for(id: Size) -> Row {
  section = sections[id]
  cause = if desk.closed.has(id) { "Closed" } else { "Cut off from the yard" }
  Row {
    id,
    name: section.name,
    village: section.road.village.label,
    homes: section.road.homes,
    cause,
  }
}

pub view Unreachable() {
  live rows = desk.outcome.plan.unreachable.map(id => row_for(id))
  live columns = [
    data_table.column("name", "Stretch"),
    data_table.column("village", "Village"),
    data_table.column("cause", "Why"),
    data_table.column("homes", "Homes"),
  ]
  live table = data_table.table(@rows, row => row.name, @columns)

  <div class="row">
    <p class="tally">
      "Of {sections.size} stretches: {desk.outcome.plan.order.size} cleared, {@rows.size} unreachable."
    </p>
    <button class="end" disabled={desk.closed.is_empty()} on.click={desk.reopen_all()}>
      "Reopen every road"
    </button>
  </div>
  <data_table.Table
    table={@table}
    label="Unreachable stretches"
    class="stranded"
    empty="Every road is open. To close one, click it on the map."
  >
    view cell(row, field) {
      if field == "name" {
        <StretchLink id={row.id} table="unreachable"/>
      } else {
        "{@table.cell_text(row, field)}"
      }
    }
  </data_table.Table>
  <data_table.Footer table={@table}/>
}
