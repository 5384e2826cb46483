// The stretches that keep other cleared roads from the hospital.
import fields
import extra/data_table
import ../county/blockage { blockage_of }
import ../county/county { sections }
import ../county/hold_up { HoldUp, hold_ups }
import ../drawing/words { moment, span, why_all_are_cut_off }
import ../state/desk
import ./stretch_link { StretchLink }

data Row { id: Size, name: Text, village: Text, cleared_at: Int, homes: Int, extra_minutes: Int }

Row is fields.Fields

fn row_for(hold_up: HoldUp) -> Row {
  section = sections[hold_up.clearing.stretch]
  Row {
    id: hold_up.clearing.stretch,
    name: section.name,
    village: section.road.village.label,
    cleared_at: hold_up.clearing.time,
    homes: hold_up.homes,
    extra_minutes: hold_up.longest_minutes,
  }
}

const none_is_held_up =
  "Nothing is held up. Each stretch has a way out in the minute that it's cleared."

pub view HoldUps() {
  // Hold-ups are about the way out, whichever wait is chosen.
  live blockage = blockage_of(desk.atlas, :way_out)
  live rows = hold_ups(desk.ways_out).map(row_for)
  live columns = [
    data_table.column("name", "Stretch", cell_class: "card-top"),
    data_table.column("village", "Village"),
    data_table.column("cleared_at", "Cleared"),
    data_table.column("homes", "Homes held up"),
    data_table.column("extra_minutes", "Longest extra wait"),
  ]
  live table = data_table.table(@rows, row => row.name, @columns)

  <p class="note">
    "Until each of these is cleared, homes whose own roads are already clear have no way out to the hospital."
  </p>
  <data_table.Table
    table={@table}
    label="Stretches that hold up others"
    class="hold-ups"
    empty={@blockage.map(why_all_are_cut_off) else none_is_held_up}
  >
    view cell(row, field) {
      match field {
        "name" => <StretchLink id={row.id} table="hold-ups"/>
        "cleared_at" => "{moment(row.cleared_at)}"
        "homes" => "{row.homes.with_commas()}"
        "extra_minutes" => "{span(row.extra_minutes)}"
        else => "{@table.cell_text(row, field)}"
      }
    }
  </data_table.Table>
  <data_table.Footer table={@table}/>
}
