// Every policy side by side, by each village's wait.
import fields
import icons { Icon }
import extra/data_table
import ../county/home_waits { county_wait, wait_in }
import ../county/outcome { Outcome }
import ../county/policy { Policy, presets, sliders_name }
import ../county/roads { Village }
import ../county/weights { Factor, Weights }
import ../drawing/words { span, which_wait }
import ../state/desk
import ../state/policies
import ./change { Change }
import ./controls { icon_of }
import ./left_out { LeftOut }

type Origin = sliders | preset | saved

// A table sorts by the fields of its rows, so each village has one.
data Waits {
  millbrook: Int?,
  tollgate: Int?,
  fox_run: Int?,
  highledge: Int?,
  barley_flats: Int?,
  loon_lake: Int?,
  crow_hollow: Int?,
  county: Int?,
}

// `waits` has each village's minutes, and then the whole county's. `sort` has the same by name.
data Row { origin: Origin, name: Text, weights: Weights, waits: List<Int?>, sort: Waits }

Row is fields.Fields

const rows_without_paging = 10
const places: List<Text> = Village.all.map(village => "{village.label}") + ["County"]
const wait_fields: List<Text> = Village.all.map(village => "sort.{village.name}") + ["sort.county"]

fn waits_of(outcome: Outcome) -> List<Int?> {
  Village.all.map(village => wait_in(outcome, village).minutes) + [county_wait(outcome).minutes]
}

fn by_name(waits: [Int?]) -> Waits {
  [millbrook, tollgate, fox_run, highledge, barley_flats, loon_lake, crow_hollow, county] =
    waits else panic("each village needs a field in Waits")
  Waits { millbrook, tollgate, fox_run, highledge, barley_flats, loon_lake, crow_hollow, county }
}

fn row_for(origin: Origin, policy: Policy) -> Row {
  waits = waits_of(Outcome(desk.conditions, policy.weights))
  Row { origin, name: policy.name, weights: policy.weights, waits, sort: by_name(waits) }
}

fn Row.policy(self) -> Policy { Policy { name: @name, weights: @weights } }

fn id_of(row: Row) -> Text { "{row.origin.name} {row.policy().id()}" }

pub view Comparison() {
  // These are kept apart, so that moving a slider plays out one storm and not all of them.
  live current = row_for(:sliders, Policy { name: sliders_name, weights: desk.weights })
  live ready_made = presets.map(policy => row_for(:preset, policy))
  live saved = policies.saved.map(policy => row_for(:saved, policy))

  live rows: List<Row> = [@current] + @ready_made + @saved
  live columns = [data_table.column("name", "Policy", cell_class: "wrap")] + List.filled_by(
    places.size,
    at => data_table.column(wait_fields[at], places[at], numeric: true),
  )
  live table = data_table.table(@rows, row => id_of(row), @columns)

  <p class="note">
    "Every policy faces the same fleet, closures and rushes. Differences are from “{policies.baseline.name}”, "
    "and a star marks the shortest wait in a column. Choose a name to put it on the sliders. "
    <b>{which_wait(desk.until)}</b>
  </p>
  <LeftOut/>
  <data_table.Table table={@table} label="Policies" class="comparison pin-first" cards={false}>
    view cell(row, field) {
      if wait_fields.find(field) is some(place) {
        <WaitCell
          minutes={row.waits[place]}
          baseline={waits_of(policies.baseline_outcome)[place]}
          shortest={@rows.filter_map(it => it.waits[place]).min()}
        />
      } else {
        <PolicyCell row={row}/>
      }
    }
  </data_table.Table>
  if @rows.size > rows_without_paging { <data_table.Footer table={@table}/> }
}

view PolicyCell(row: Row) {
  if row.origin == :sliders {
    <b class="policy-name">{row.name}</b>
  } else {
    <button
      class="link policy-name"
      aria-label="Use {row.name}"
      on.click={desk.set_weights(row.weights)}
    >
      {row.name}
    </button>
  }
  <span class="weights">
    for factor in Factor.all {
      <span data-factor={factor.name}>
        <Icon name={icon_of(factor)} aria-label={factor.label}/>
        "{row.weights.get(factor)}"
      </span>
    }
    if row.origin == :saved {
      <button
        class="plain delete"
        aria-label="Delete {row.name}"
        on.click={policies.delete(row.policy())}
      >
        <Icon name={icons.trash_2}/>
      </button>
    }
  </span>
}

view WaitCell(minutes: Int?, baseline: Int?, shortest: Int?) {
  if minutes is some(wait) {
    change = wait - (baseline else wait)
    <span
      class="wait"
      class.longer={change > 0}
      class.shorter={change < 0}
      style.--tint="{min(change.abs() / 4, 22)}%"
    >
      <span class="time" class.shortest={minutes == shortest}>{span(wait)}</span>
      <Change minutes={change}/>
    </span>
  } else {
    <span class="time danger">"cut off"</span>
  }
}
