// The minute from which a stretch is rushed: when that's due, and how it's typed.

pub const last_call_minute = 1440

// The minute of the shift at which a call comes in. A list of rushes has one for each stretch, or
// none if that isn't rushed.
pub type CallMinute = Int where 0 <= it <= last_call_minute

// A rush is due from the first second of its minute.
pub fn is_due(rush: CallMinute?, time: Int) -> Bool { rush is some(minute) and minute * 60 <= time }

// Reads a minute as someone types it. It may have a comma where the page would write one.
pub fn read_call_minute(typed: Str) -> CallMinute? {
  text = typed.trim()
  number = try text.replace(",", "").to_int()
  if text.has(',') and text != number.with_commas() { return none }
  CallMinute.of(number)
}

expect [is_due(2, 119), is_due(2, 120), is_due(0, 0), is_due(none, 0)] == [false, true, true, false]

test "every minute from 0 to 1,440 is read, with or without its comma" {
  for minute in 0..=1440 {
    for typed in ["{minute}", " {minute} ", minute.with_commas()] {
      expect read_call_minute(typed) == minute
    }
  }
}

test "nothing else is" {
  typed =
    each("1441", "1,441", "-1", "−1", "2.5", "2,5", "1.440", "1e2", "4 5", "45m", ",", "", " ")
  expect read_call_minute(typed) is none
}

expect read_call_minute("9".repeat(30)) is none
