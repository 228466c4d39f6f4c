// The world that the page shows, and what the viewer can do to it.
import ../life/calendar { Date }

// A hidden tab gets no frames, and the world shouldn't leap ahead when it's shown again.
const longest_frame_seconds = 0.25

pub var date = Date {}
var unspent_ticks = 0.0

pub fn pass_time(seconds: F64) {
  @unspent_ticks += min(seconds, longest_frame_seconds) * F64(calendar.ticks_per_second)
  while @unspent_ticks >= 0.5 {
    @date.ticks += 1
    @unspent_ticks -= 1.0
  }
}
