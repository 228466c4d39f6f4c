// The two prairies, the one that the page shows, and what the viewer can do to them.
import ../life/calendar
import ../life/world { Bird, Individual }
import ../life/worlds { Worlds }
import ../rules/opinion { Copying, MaleId }
import ./news
import ./picking { Target }

// A hidden tab gets no frames, and the world shouldn't leap ahead when it's shown again.
const longest_frame_seconds = 0.25

const hurried_speed = 5.0
const first_seed = 1

// What the card is about. A dead bird's id has passed to a youngster, so it isn't kept.
pub type Subject = living(Bird) | dead(who: Individual, last_year: Int)

pub var worlds = Worlds(first_seed)
pub live world = @worlds.shown()
pub live is_other_shown = @worlds.is_other_shown
pub var subject: Subject? = none
pub live followed: Bird? = if @subject is some(:living(bird)) { bird } else { none }
pub var is_paused = false
pub var is_hurried = false
pub var is_reading = false
var unspent_ticks = 0.0

// The opening hint goes for good at the viewer's first decoy. Unlike Worlds.have_parted, this is
// about the viewer, so it outlasts a new prairie.
pub var needs_hint = true

// Nothing shows this count. Each change to it makes stage.stet aim the camera, even if the same
// male is backed again.
pub var backings = 0

pub fn pass_time(seconds: F64) {
  if @is_paused or @is_reading { return }
  speed = if @is_hurried { hurried_speed } else { 1.0 }
  @unspent_ticks += min(seconds, longest_frame_seconds) * speed * F64(calendar.ticks_per_second)
  (before, year) = (followed_individual(), @world.date.year())
  while @unspent_ticks >= 0.5 {
    @worlds.step()
    @unspent_ticks -= 1.0
  }

  if before is some(who) and followed_individual() != who { @subject = :dead(who, year) }
}

fn followed_individual() -> Individual? { @world.individual(try @followed) }

pub fn has_name_tag(id: Int) -> Bool {
  is_notable = @world.males[id].fame >= news.notable_fame and @world.date.phase() == :spring
  is_notable or @followed == :male(id)
}

pub fn tap(target: Target) {
  match target {
    :grass(at, beside) => if @worlds.meddle(:put(at, beside)) { @needs_hint = false }
    :decoy(at) => @worlds.meddle(:pick_up(at))
    :bird(bird) => follow(bird)
    :sky => follow(none)
  }
}

pub fn back(id: MaleId) {
  if not @worlds.meddle(:back(id)) { return }
  @needs_hint = false
  @backings += 1
  follow(:male(id))
}

pub fn switch_prairies() {
  @worlds.switch()
  is_kept = @followed is some(bird) and @worlds.is_on_both(bird)
  if not is_kept { follow(none) }
}

pub fn follow(bird: Bird?) { @subject = bird.map(one => Subject.living(one)) }
pub fn gather_decoys() { @worlds.meddle(:gather) }
pub fn clap() { @worlds.clap() }
pub fn set_copying(copying: Copying) { @worlds.set_copying(copying) }
pub fn toggle_pause() { @is_paused = not @is_paused }
pub fn toggle_hurry() { @is_hurried = not @is_hurried }
pub fn set_reading(is_open: Bool) { @is_reading = is_open }

pub fn start_over() {
  @worlds = Worlds(Random.below(1_000_000))
  @subject = none
  @is_paused = false
  @is_reading = false
}
