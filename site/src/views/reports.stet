// The tabs under the map.
import widgets/tabs
import ../state/desk
import ./comparison { Comparison }
import ./hold_ups { HoldUps }
import ./method { Method }
import ./order { Order }
import ./shifts { Shifts }
import ./tradeoffs { Tradeoffs }
import ./unreachable { Unreachable }

table Report  | label: Str {
  policies    | "Compare policies"
  tradeoffs   | "Who pays for what"
  order       | "Plowing order"
  shifts      | "Plows and salt"
  unreachable | "Unreachable"
  hold_ups    | "Hold-ups"
  method      | "How it works"
}

pub view Reports() {
  var shown = Report.policies

  <section class="reports panel" aria-label="Reports">
    <tabs.Tabs
      id="reports"
      aria-label="Report"
      items={Report.all}
      selected={@shown}
      on.select={@shown = value}
    >
      view label(report) {
        {report.label}
        if report == :unreachable { " ({desk.outcome.plan.unreachable.size})" }
      }
    </tabs.Tabs>
    <tabs.Panel id="reports" class="report">
      match @shown {
        :policies => <Comparison/>
        :tradeoffs => <Tradeoffs/>
        :order => <Order/>
        :shifts => <Shifts/>
        :unreachable => <Unreachable/>
        :hold_ups => <HoldUps/>
        :method => <Method/>
      }
    </tabs.Panel>
  </section>
}
