// The world that the page shows, and what the viewer can do to it.
import ../life/calendar
import ../life/decoys { Decoy }
import ../life/world { World }
import ./picking { Target }

// A hidden tab gets no frames, and the world shouldn't leap ahead when it's shown again.
const longest_frame_seconds = 0.25

pub const first_seed = 1

pub var world = World(first_seed)
var unspent_ticks = 0.0

pub fn pass_time(seconds: F64) {
  @unspent_ticks += min(seconds, longest_frame_seconds) * F64(calendar.ticks_per_second)
  while @unspent_ticks >= 0.5 {
    @world.step()
    @unspent_ticks -= 1.0
  }
}

pub fn tap(target: Target) {
  match target {
    :grass(at) => @world.decoys.put(Decoy(at, @world.males.map(male => male.ring())))
    :decoy(at) => @world.decoys.pick_up(at)
    :sky => {}
  }
}
