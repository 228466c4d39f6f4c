// The world that the page shows, and what the viewer can do to it.
import shading { Vec2 }
import ../life/calendar
import ../life/decoys { Decoy }
import ../life/world { Bird, Individual, World }
import ../rules/opinion { Copying, MaleId }
import ./picking { Target }

// A hidden tab gets no frames, and the world shouldn't leap ahead when it's shown again.
const longest_frame_seconds = 0.25

const hurried_speed = 5.0
const first_seed = 1

// What the card is about. A dead bird's id has passed to a youngster, so it isn't kept.
pub type Subject = living(Bird) | dead(who: Individual, last_year: Int)

pub var world = World(first_seed)
pub var subject: Subject? = none
pub live followed: Bird? = if @subject is some(:living(bird)) { bird } else { none }
pub var is_paused = false
pub var is_hurried = false
pub var is_reading = false
pub var has_meddled = false
var unspent_ticks = 0.0

pub fn pass_time(seconds: F64) {
  if @is_paused or @is_reading { return }
  speed = if @is_hurried { hurried_speed } else { 1.0 }
  @unspent_ticks += min(seconds, longest_frame_seconds) * speed * F64(calendar.ticks_per_second)
  (before, year) = (followed_individual(), @world.date.year())
  while @unspent_ticks >= 0.5 {
    @world.step()
    @unspent_ticks -= 1.0
  }

  if before is some(who) and followed_individual() != who { @subject = :dead(who, year) }
}

fn followed_individual() -> Individual? { @world.individual(try @followed) }

pub fn tap(target: Target) {
  match target {
    :grass(at) => put_decoy(at)
    :decoy(at) => @world.decoys.pick_up(at)
    :bird(bird) => follow(bird)
    :sky => follow(none)
  }
}

fn put_decoy(at: Vec2) {
  @world.decoys.put(Decoy(at, @world.males.map(male => male.ring())))
  @has_meddled = true
}

pub fn back(id: MaleId) {
  @world.decoys.surround(@world.males[id].ring())
  @has_meddled = true
  follow(:male(id))
}

pub fn follow(bird: Bird?) { @subject = bird.map(one => Subject.living(one)) }
pub fn gather_decoys() { @world.decoys.gather() }
pub fn set_copying(copying: Copying) { @world.copying = copying }
pub fn toggle_pause() { @is_paused = not @is_paused }
pub fn toggle_hurry() { @is_hurried = not @is_hurried }
pub fn set_reading(is_open: Bool) { @is_reading = is_open }

pub fn start_over() {
  @world = World(Random.below(1_000_000))
  @subject = none
  @is_paused = false
  @is_reading = false
}
