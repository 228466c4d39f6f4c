// The canvas, and the loop that moves the world and draws it there.
import browser
import gpu
import graphics
import ../picture/camera { Camera }
import ../picture/scene { Scene }
import ./play

pub var camera = Camera(1280, 800)
var screen: HTMLCanvasElement? = none
var has_gpu: Bool? = none

// A browser may take its GPU away, as after a long sleep. The world is kept on the CPU, so it goes
// on from where it was once there's another.
task find_gpu {
  loop {
    @has_gpu = await gpu.start()
    if @has_gpu == true {
      await gpu.lost()
      @has_gpu = none
    }

    await sleep(2s)
  }
}

task animate {
  run while @has_gpu == true and @screen is some(canvas)

  scenery = Scene()
  var last_frame = await Window.next_frame()
  loop {
    now = await Window.next_frame()
    play.pass_time((now - last_frame) / 1000.0)
    last_frame = now
    graphics.resize_to_display(canvas)
    @camera.resize(F32(canvas.client_width), F32(canvas.client_height))
    scenery.draw(canvas, play.world, @camera)
  }
}

pub view Stage() {
  <canvas
    role="img"
    aria-label="A prairie where grouse dance at dawn"
    on.mount={@screen = element}
  ></canvas>
  if @has_gpu == false {
    <p class="panel no-gpu" role="alert">"This page needs WebGPU."</p>
  }
}
