// How the page writes its times and waits.
import ../county/blockage { Blockage }
import ../county/tradeoff { Effect }
import ../county/until { Until }
import ../rules/wait { Wait, minute_of }

pub fn span(minutes: Int) -> Text {
  if minutes < 60 { "{minutes}m" } else { "{minutes / 60}h {(minutes % 60).zero_pad(2)}m" }
}

pub fn exact_span(seconds: Int) -> Text { "{seconds / 60}m {(seconds % 60).zero_pad(2)}s" }

// A moment in the shift.
pub fn moment(seconds: Int) -> Text { span(minute_of(seconds)) }

pub fn wait_text(wait: Wait) -> Text { wait.minutes.map(span) else "cut off" }

pub fn change_text(minutes: Int) -> Text {
  if minutes == 0 { "same" } else if minutes > 0 { "+{span(minutes)}" } else { "−{span(-minutes)}" }
}

pub fn which_wait(until: Until) -> Text { "Waits are {until.phrase}." }

pub table why_all_are_cut_off(blockage: Blockage) -> Str {
  :yard_shut_in      => "No plow can leave the yard."
  :door_out_of_reach => "No plow can reach the hospital's door, so no home has a way out."
}

// Sums up who loses by a change of policy.
pub fn verdict(effects: [Effect], blockage: Blockage?) -> Text {
  if blockage is some(cause) { return why_all_are_cut_off(cause) }
  losers = effects.map(effect => (effect.village, effect.minutes else 0)).filter(it => it.1 > 0)
  (worst, minutes) = losers.max_by(it => it.1) else return "No village waits longer."
  if losers.size == 1 {
    return "Only {worst.label} waits longer, by {span(minutes)}."
  }

  "{losers.size} villages wait longer. {worst.label} loses the most, at {span(minutes)}."
}

test "a village whose wait is unchanged isn't counted as losing" {
  effects = [Effect { village: :tollgate, minutes: 0 }, Effect { village: :fox_run, minutes: 4 }]
  expect verdict(effects, none) == "Only Fox Run waits longer, by 4m."
}

expect [change_text(-61), change_text(0), change_text(5)] == ["−1h 01m", "same", "+5m"]
expect [span(0), span(59), span(60), span(125)] == ["0m", "59m", "1h 00m", "2h 05m"]
expect [moment(60), moment(61)] == ["1m", "2m"]
