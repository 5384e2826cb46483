// The plowing order, stretch by stretch.
import fields
import extra/data_table { DataTable }
import ../county/county { sections }
import ../drawing/words { moment, why_all_are_cut_off }
import ../rules/dispatch { Job }
import ../rules/wait { minute_of }
import ../state/desk
import ./stretch_link { StretchLink }

data Row {
  number: Int,
  id: Size,
  name: Text,
  village: Text,
  plow: Text,
  claimed_at: Int,
  cleared_at: Int,
  rate: F64,
}

Row is fields.Fields

fn row_for(number: Int, job: Job) -> Row {
  section = sections[job.offer.stretch]
  Row {
    number,
    id: job.offer.stretch,
    name: section.name,
    village: section.road.village.label,
    plow: "Plow {job.plow + 1}",
    claimed_at: job.start.time,
    cleared_at: job.cleared_at,
    rate: job.offer.points_a_minute(),
  }
}

pub view Order() {
  live order = desk.outcome.plan.order
  live rows = List.filled_by(@order.size, at => row_for(at + 1, @order[at]))
  live columns = [
    data_table.column("number", "No.", searchable: false),
    data_table.column("name", "Stretch", cell_class: "card-top"),
    data_table.column("village", "Village", filter: true),
    data_table.column("plow", "Plow", filter: true, searchable: false),
    data_table.column("rate", "Points/min", searchable: false),
    data_table.column("claimed_at", "Claimed", searchable: false),
    data_table.column("cleared_at", "Cleared", searchable: false),
  ]
  live table = data_table.table(@rows, row => row.name, @columns, default_sort: "number")

  <DataTable
    table={@table}
    label="Stretches"
    class="order"
    empty={why_all_are_cut_off(:yard_shut_in)}
  >
    view cell(row, field) {
      match field {
        "name" => <StretchLink id={row.id} table="order"/>
        "rate" => "{row.rate.to_fixed(1)}"
        "claimed_at" => "{moment(row.claimed_at)}"
        "cleared_at" => <span
          class="swatch"
          data-band={desk.bands.band_of(minute_of(row.cleared_at))}
        >
          {moment(row.cleared_at)}
        </span>
        else => "{@table.cell_text(row, field)}"
      }
    }
  </DataTable>
}
