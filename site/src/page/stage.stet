// The canvas, and the loop that moves the world and draws it there.
import browser
import gpu
import graphics
import shading { Vec2, clamp, vec2 }
import extra/gestures
import ../picture/camera { Camera }
import ../picture/scene { Scene }
import ../rules/opinion { MaleId }
import ./framing
import ./outlines
import ./panels
import ./picking
import ./play

pub var camera = Camera(1280, 800)
live window = @camera.window
var screen: HTMLCanvasElement? = none
var has_gpu: Bool? = none
var pointers = gestures.Pointers()

// The keyboard's pointer, as a share of the window's width and height.
var sight: Vec2? = none

// A browser may take its GPU away, as after a long sleep. The world is kept on the CPU, so it goes
// on from where it was once there's another.
task find_gpu {
  loop {
    @has_gpu = await gpu.start()
    if @has_gpu == true {
      await gpu.lost()
      @has_gpu = none
    }

    await sleep(2s)
  }
}

task animate {
  run while @has_gpu == true and @screen is some(canvas)

  scenery = Scene()
  var last_frame = await Window.next_frame()
  loop {
    now = await Window.next_frame()
    play.pass_time((now - last_frame) / 1000.0)
    last_frame = now
    graphics.resize_to_display(canvas)
    @camera.resize(F32(canvas.client_width), F32(canvas.client_height))
    scenery.draw(canvas, play.world, play.followed, @camera)
  }
}

// The picture stays still under a tap, unless he's at its very edge.
task show_followed_male {
  restart on play.followed

  await next_draw()
  some(:male(id)) = play.followed else return
  if not outlines.is_in_view(play.world.males[id].body.at, @camera) { show(id) }
}

// Backing him may open a card, which has to be drawn before it can be measured.
task show_him_with_decoys {
  restart on play.backings, @window

  await next_draw()
  if play.followed is some(:male(id)) { show(id) }
}

fn show(id: MaleId) {
  framing.show(edit @camera, play.world.males[id], play.world, panels.measure())
}

fn tap(pixel: Vec2) {
  play.tap(picking.target_at(play.world, @camera.from_window(pixel)))
}

fn press(event: PointerEvent) {
  @sight = none
  if event.button == 0 { @pointers.press(event) }
}

fn hear(event: KeyEvent) {
  if event.shift and heading(event.key) is some(way) {
    move_sight(way)
  } else if event.key == "Enter" and @sight is some(at) {
    if not event.repeat { tap(at * @camera.window) }
  } else if gestures.key(event, @camera.window.x, @camera.window.y) is some(motion) {
    move_camera(motion)
  }
}

table heading(key: Str) -> Vec2? {
  "ArrowLeft"  => vec2(-1, 0)
  "ArrowRight" => vec2(1, 0)
  "ArrowUp"    => vec2(0, -1)
  "ArrowDown"  => vec2(0, 1)
  else         => none
}

// It starts in the middle, and its steps are too short to skip over a bird.
fn move_sight(way: Vec2) {
  step = way * (@camera.window.y / 60) / @camera.window
  @sight = ((@sight else vec2(0.5, 0.5)) + step).map(share => clamp(share, 0, 1))
}

fn move_camera(motion: gestures.Motion) {
  framing.look_between(edit @camera, panels.measure())
  @camera.drag(vec2(F32(motion.dx), F32(motion.dy)))
  @camera.zoom_at(vec2(F32(motion.x), F32(motion.y)), F32(motion.scale))
}

pub view Stage() {
  <canvas
    role="img"
    aria-label="A prairie where grouse dance at dawn"
    tabindex="0"
    on.mount={@screen = element}
    on.pointerdown={press(event)}
    on.pointermove={if @pointers.move(event) is some(motion) { move_camera(motion) }}
    on.pointerup={if @pointers.lift(event) { tap(vec2(F32(event.x), F32(event.y))) }}
    on.pointercancel={@pointers.cancel(event)}
    on.wheel.prevent={move_camera(gestures.wheel(event, always_zooms: true))}
    on.keydown={hear(event)}
    on.keyup={if event.key == "Tab" { move_sight(Vec2.zero()) }}
    on.blur={@sight = none}
  ></canvas>
  if @sight is some(at) {
    <div class="sight" style.left="{at.x * 100}%" style.top="{at.y * 100}%">
      <small class="panel">"Shift and the arrows aim, and Enter taps."</small>
    </div>
  }
  if @has_gpu == false {
    <p class="panel no-gpu" role="alert">"This page needs WebGPU."</p>
  }
}
