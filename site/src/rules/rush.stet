// A call that sends one stretch to the front of the queue.

pub const last_call_minute = 1440

// The minute of the shift at which a call comes in. A list of rushes has one for each stretch, or
// none if that isn't rushed.
pub type CallMinute = Int where 0 <= it <= last_call_minute

// A rush is due from the first second of its minute.
pub fn is_due(rush: CallMinute?, time: Int) -> Bool { rush is some(minute) and minute * 60 <= time }

expect [is_due(2, 119), is_due(2, 120), is_due(0, 0), is_due(none, 0)] == [false, true, true, false]
