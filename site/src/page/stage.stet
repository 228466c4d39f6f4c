// The canvas, and the loop that moves the world and draws it there.
import browser
import gpu
import graphics
import shading { vec2 }
import extra/gestures
import ../picture/camera { Camera, to_picture }
import ../picture/scene { Scene }
import ./picking
import ./play

pub var camera = Camera(1280, 800)
var screen: HTMLCanvasElement? = none
var has_gpu: Bool? = none
var pointers = gestures.Pointers()

// A browser may take its GPU away, as after a long sleep. The world is kept on the CPU, so it goes
// on from where it was once there's another.
task find_gpu {
  loop {
    @has_gpu = await gpu.start()
    if @has_gpu == true {
      await gpu.lost()
      @has_gpu = none
    }

    await sleep(2s)
  }
}

task animate {
  run while @has_gpu == true and @screen is some(canvas)

  scenery = Scene()
  var last_frame = await Window.next_frame()
  loop {
    now = await Window.next_frame()
    play.pass_time((now - last_frame) / 1000.0)
    last_frame = now
    graphics.resize_to_display(canvas)
    @camera.resize(F32(canvas.client_width), F32(canvas.client_height))
    scenery.draw(canvas, play.world, play.followed, @camera)
  }
}

task show_followed_male {
  restart on play.followed

  if play.followed is some(:male(id)) {
    @camera.bring_into_view(to_picture(play.world.males[id].body.at))
  }
}

fn tap(event: PointerEvent) {
  play.tap(picking.target_at(play.world, @camera.from_window(vec2(F32(event.x), F32(event.y)))))
}

fn move_camera(motion: gestures.Motion) {
  @camera.drag(vec2(F32(motion.dx), F32(motion.dy)))
  @camera.zoom_at(vec2(F32(motion.x), F32(motion.y)), F32(motion.scale))
}

pub view Stage() {
  <canvas
    role="img"
    aria-label="A prairie where grouse dance at dawn"
    tabindex="0"
    on.mount={@screen = element}
    on.pointerdown={if event.button == 0 { @pointers.press(event) }}
    on.pointermove={if @pointers.move(event) is some(motion) { move_camera(motion) }}
    on.pointerup={if @pointers.lift(event) { tap(event) }}
    on.pointercancel={@pointers.cancel(event)}
    on.wheel.prevent={move_camera(gestures.wheel(event, always_zooms: true))}
    on.keydown={
      if gestures.key(event, @camera.window.x, @camera.window.y) is some(motion) {
        move_camera(motion)
      }
    }
  ></canvas>
  if @has_gpu == false {
    <p class="panel no-gpu" role="alert">"This page needs WebGPU."</p>
  }
}
