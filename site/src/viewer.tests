// Opens the page for a test, and keeps a twin of its world in step with it. The twin says where
// everything should be, and the picture shows whether it's there. It knows only of what's done
// through the Viewer, so once a test calls `wait` itself, or meddles through the tab, it's stale.
import shading { Vec2, vec2 }
import test_tabs { BoundingBox, BrowserTab, css, open_blank_tab, wait }
import ./life/acts { act_on }
import ./life/body { Body }
import ./life/male { Male }
import ./life/prairie
import ./life/world { Bird, World }
import ./picture/camera { Camera, to_picture }
import ./picture/poses

// The test's GPU is slow, so there are four frames a second, and it only draws the ones looked at.
const ticks_per_frame = 15
const hurried_speed = 5

pub data Color { r: Int, g: Int, b: Int }

// `shift` is how many pixels the page's picture lies from where `camera` has it.
pub data Viewer {
  tab: BrowserTab,
  twin: World,
  camera: Camera,
  shift: Vec2 = vec2(0, 0),
  has_touch: Bool,
  is_paused: Bool = false,
  is_hurried: Bool = false,
}

pub fn is_decoy_blue(color: Color) -> Bool { color.b > 170 and color.b > color.r + 50 }

pub fn Viewer.new(width: Int = 960, height: Int = 600, has_touch: Bool = false) -> Viewer {
  tab = open_blank_tab()
  tab.add_gpu()
  if has_touch { tab.add_touch_screen() }
  tab.resize(width, height)
  tab.set_frame_rate(4)
  tab.visit("/")
  tab.set_gpu_drawing(false)

  Viewer { tab, twin: World(1), camera: Camera(F32(width), F32(height)), has_touch }
}

// Presses a button in the toolbar, with a finger if there's a touch screen.
pub fn Viewer.click(edit self, button: Str) {
  if @has_touch { @tab.tap(button) } else { @tab.click(button) }
  @imitate(button)
}

pub fn Viewer.press(edit self, key: Str) {
  @tab.press(key)
  @imitate(key)
}

fn Viewer.imitate(edit self, control: Str) {
  match control {
    "Back an underdog" | "u" => act_on(edit @twin, :back(@twin.underdog()))
    "Clap" | "c" => @twin.clap()
    "Pause" | "p" => @is_paused = not @is_paused
    "Hurry the years" | "h" => @is_hurried = not @is_hurried
    else => panic("the twin doesn't know what {control} does")
  }
}

fn Viewer.frame_ticks(self) -> Int {
  if @is_paused { return 0 }
  if @is_hurried { ticks_per_frame * hurried_speed } else { ticks_per_frame }
}

fn Viewer.run_frames(edit self, frames: Int) {
  wait(250ms * frames)
  for _ in 0..frames * @frame_ticks() { @twin.step() }
}

pub fn Viewer.pass(edit self, seconds: Int) { @run_frames(seconds * 4) }

pub fn Viewer.resize(edit self, width: Int, height: Int) {
  @tab.resize(width, height)
  @camera.resize(F32(width), F32(height))
  @run_frames(1)
}

pub fn Viewer.window(self) -> BoundingBox {
  BoundingBox { x: 0, y: 0, width: @camera.window.x, height: @camera.window.y }
}

pub fn Viewer.look(edit self) {
  @tab.set_gpu_drawing(true)
  @run_frames(1)
  @tab.set_gpu_drawing(false)
}

pub fn Viewer.pixel(self, ground: Vec2, height: F32 = 0) -> Vec2 {
  @camera.to_window(to_picture(ground, height: height)) + @shift
}

// Finds where the page has moved its picture to, by the name over a male who has one.
pub fn Viewer.find_picture(edit self) {
  name = @tab.texts(css(".name"))[0]
  tag = @tab.bounding_boxes(css(".label:has(.name)"))[0]
  male =
    @twin.males.first_where(one => one.identity.name == name) else panic("the twin has no {name}")
  foot = vec2(F32(tag.x + tag.width / 2), F32(tag.y + tag.height))
  @shift += foot - @pixel(male.body.at, height: male.body.height + 1.7)
}

// The color of what's at this height above a place on the ground.
pub fn Viewer.color(self, ground: Vec2, height: F32 = 0) -> Color {
  pixel = @pixel(ground, height: height)
  color = @tab.color_at(css("canvas"), pixel.x, pixel.y)
  Color { r: color.r, g: color.g, b: color.b }
}

// The colors along a short line from left to right, for things that are patterned.
pub fn Viewer.colors(self, ground: Vec2, height: F32, width: F32) -> List<Color> {
  List.filled_by(7, k => @color(ground + vec2((F32(k) / 6 - 0.5) * width, 0), height: height))
}

// The colors at each half step from a male toward a hen, short of the circle round her.
pub fn Viewer.colors_between(self, male: Body, hen: Body) -> List<Color> {
  steps = (prairie.distance(male.at, hen.at) * 2).to_int_clamped(3, 99) - 3
  way = (hen.at - male.at).normalize_or_zero()
  List.filled_by(steps, k => @color(male.at + way * (F32(k) / 2)))
}

pub fn Viewer.shows_decoy(self, at: Vec2) -> Bool {
  @colors(at, 0.45, 0.5).count(is_decoy_blue) >= 4
}

// Whether a bird stands side on, out of the haze, and with no other bird that could hide it.
pub fn Viewer.sees_clearly(self, body: Body) -> Bool {
  everyone = @twin.males.map(male => male.body) + @twin.hens.map(hen => hen.body)
  overlapping = everyone.count(
    other => (to_picture(other.at, height: other.height) - to_picture(body.at)).length() < 1.5
  )
  overlapping == 1 and not body.is_flying() and body.facing.abs() == 1 and body.at.y > -8
}

pub fn Viewer.male_box(self, male: Male) -> BoundingBox {
  @box(male.body, poses.size_of(male), 1.3 * poses.size_of(male))
}

pub fn Viewer.decoy_box(self, at: Vec2) -> BoundingBox { @box(Body { at }, 0.65, 0.93) }

fn Viewer.box(self, body: Body, half_width: F32, height: F32) -> BoundingBox {
  side = vec2(half_width, 0)
  head = @pixel(body.at - side, height: body.height + height)
  foot = @pixel(body.at + side, height: body.height)
  (corner, extent) = (head.to_f64(), (foot - head).to_f64())
  BoundingBox { x: corner.x, y: corner.y, width: extent.x, height: extent.y }
}

pub fn Viewer.tap(self, ground: Vec2, height: F32 = 0) {
  @tap_pixel(@pixel(ground, height: height))
}

pub fn Viewer.tap_a_male(self) {
  male = @twin.males.first_where(one => @sees_clearly(one.body)) else panic("none is in sight")
  @tap(male.body.at, height: 0.5)
}

pub fn Viewer.tap_pixel(self, pixel: Vec2) {
  if @has_touch {
    @tab.finger_down(css("canvas"), pixel.x, pixel.y)
    return @tab.finger_up()
  }

  @tab.point_at(css("canvas"), pixel.x, pixel.y)
  @tab.pointer_down()
  @tab.pointer_up()
}

pub fn Viewer.drag(edit self, from: Vec2, way: Vec2) {
  to = from + way
  if @has_touch {
    @tab.finger_down(css("canvas"), from.x, from.y)
    @tab.finger_move(css("canvas"), to.x, to.y)
    @tab.finger_up()
  } else {
    @tab.point_at(css("canvas"), from.x, from.y)
    @tab.pointer_down()
    @tab.point_at(css("canvas"), to.x, to.y)
    @tab.pointer_up()
  }

  @camera.drag(way)
}

// Drags from corner to corner until the picture can go no farther. Each part of `way` is 1 or -1.
pub fn Viewer.drag_to_end(edit self, way: Vec2) {
  stroke = (@camera.window - 6) * way
  for _ in 0..3 { @drag((@camera.window - stroke) / 2, stroke) }
}

// Looks one notch closer at a pixel. A test's wheel turns in the middle of the window, so the place
// has to be dragged back.
pub fn Viewer.scroll_in(edit self, pixel: Vec2) {
  (middle, place) = (@camera.window / 2, @camera.from_window(pixel))
  @tab.scroll_by(css("canvas"), 0, -100)
  @camera.zoom_at(middle, shading.exp(0.3))
  @drag(middle, (pixel - @camera.to_window(place)).map(part => part.round()))
}

// Taps with keys alone, by moving the sight as near to the place as it will go.
pub fn Viewer.tap_by_keys(self, ground: Vec2, height: F32 = 0) {
  pixel = @pixel(ground, height: height)
  @tab.press_in(css("canvas"), "shift+up")
  expect @tab.count(css(".sight")) == 1
  sight = @tab.bounding_box(css(".sight"))
  @steer(F64(pixel.x) - sight.x - sight.width / 2, "shift+left", "shift+right")
  @steer(F64(pixel.y) - sight.y - sight.height / 2, "shift+up", "shift+down")
  @tab.press("enter")
}

fn Viewer.steer(self, pixels: F64, back: Str, forward: Str) {
  for _ in 0..(pixels.abs() / 10).round().to_int_clamped(0, 99) {
    @tab.press(if pixels < 0 { back } else { forward })
  }
}

// Goes on to the first frame of which `is_due` is true, and draws it.
pub fn Viewer.look_when(edit self, is_due: fn(World) -> Bool) {
  loop {
    var ahead = copy @twin
    for _ in 0..@frame_ticks() { ahead.step() }
    if is_due(ahead) { return @look() }
    @run_frames(1)
  }
}

// The first of the three springs ahead that a bird doesn't see. No two hens have the same nest.
pub fn year_missed(bird: Bird, world: World) -> Int? {
  var later = copy world
  while later.date.year() < 4 {
    later.step()
    is_alive = match bird {
      :male(id) => world.males[id].identity.last_year >= later.date.year()
      :hen(id) => later.hens.any(hen => hen.home == world.hens[id].home)
    }

    if not is_alive { return later.date.year() }
  }

  none
}

// Follows a hen through the first winter, which she doesn't survive.
pub fn Viewer.outlive_a_hen(edit self) {
  @pass(10)
  world = copy @twin
  id = List
      .filled_by(40, id => id)
      .first_where(
        id => world.hens[id].presence == 1
          and @sees_clearly(world.hens[id].body)
          and year_missed(:hen(id), world) == 2
      )
    else panic("no such hen is in sight")
  @tap(world.hens[id].body.at, height: 0.5)
  @click("Hurry the years")
  wait(15s)
}

// Backs Ike on the first screen, and hurries from there on.
pub fn hurrying_with_ike_backed() -> Viewer {
  var viewer = Viewer()
  viewer.click("Back an underdog")
  viewer.click("Hurry the years")
  viewer
}

// Backs Ike on the first screen, closes his card, and pauses at second 34 of year 4.
pub fn in_ikes_fourth_spring() -> Viewer {
  var viewer = Viewer()
  viewer.press("u")
  viewer.tab.click("Stop following")
  viewer.press("h")
  viewer.pass(57)
  viewer.press("h")
  viewer.pass(4)
  viewer.click("Pause")
  viewer
}
