// The map sorts clearing times into a few bands of color, so that a time can be read off the
// legend.
import ./words { span }

pub const band_count = 6

// Each band is `minutes` long, but for the last, which has no end.
pub data Bands { minutes: Int } where minutes > 0

// The shortest bands of a round length that cover nine tenths of a shift.
pub fn Bands.for_shift(shift_minutes: Int) -> Bands {
  round_lengths = [15, 20, 30, 45, 60, 90, 120, 180]
  minutes = round_lengths.first_where(it => it * band_count * 10 >= shift_minutes * 9) else 240
  Bands { minutes }
}

pub fn Bands.band_of(self, minute: Int) -> Int {
  (minute.ceil_div(@minutes) - 1).clamp(0, band_count - 1)
}

pub fn Bands.label(self, band: Int) -> Text {
  if band == band_count - 1 { "later" } else { "by {span((band + 1) * @minutes)}" }
}

// How a stretch's clearing time differs from its time under the baseline.
pub table Swing | label: Str {
  much_sooner   | "1h+ sooner"
  sooner        | "15m+ sooner"
  similar       | "about the same"
  later         | "15m+ later"
  much_later    | "1h+ later"
}

pub fn Swing.of(minutes_later: Int) -> Swing {
  is_large = minutes_later.abs() >= 60
  if minutes_later.abs() < 15 { return :similar }
  if minutes_later < 0 {
    return if is_large { :much_sooner } else { :sooner }
  }

  if is_large { :much_later } else { :later }
}

expect [-60, -59, -15, -14].map(it => Swing.of(it)) == [:much_sooner, :sooner, :sooner, :similar]
expect [14, 15, 59, 60].map(it => Swing.of(it)) == [:similar, :later, :later, :much_later]

test "a band includes the minute that its label names" {
  bands = Bands.for_shift(282)
  expect [bands.label(0), bands.label(4), bands.label(5)] == ["by 45m", "by 3h 45m", "later"]
  expect [1, 45, 46, 225, 226, 9000].map(minute => bands.band_of(minute)) == [0, 0, 1, 4, 5, 5]
}
