// The moment of the shift that the map shows.
import ./desk

// However long the shift is, watching it takes this long.
const replay_milliseconds = 40_000.0

// Seconds into the shift. None is its end, wherever a change of policy may move that to.
var position: F64? = none
pub var is_playing = false

pub live now = @position?.to_int_clamped(0, desk.outcome.finish) else desk.outcome.finish
pub live is_under_way = @now < desk.outcome.finish

pub fn play_or_pause() {
  if not @is_playing and not @is_under_way { @position = 0.0 }
  @is_playing = not @is_playing
}

pub fn go_to(minute: Int) {
  @is_playing = false
  move_to(F64(minute * 60))
}

fn move_to(seconds: F64) {
  if seconds < F64(desk.outcome.finish) {
    @position = seconds
  } else {
    @position = none
    @is_playing = false
  }
}

task play {
  run while @is_playing

  var last_frame = await Window.next_frame()
  loop {
    frame = await Window.next_frame()

    // A hidden tab gets no frames, and shouldn't skip ahead when it's shown again.
    part = min(frame - last_frame, 250.0) / replay_milliseconds
    last_frame = frame
    if @position is some(seconds) { move_to(seconds + part * F64(desk.outcome.finish)) }
  }
}
