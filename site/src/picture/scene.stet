// Draws a whole frame, from the backdrop forward.
import browser
import gpu
import graphics { Frame }
import shading { black }
import ../life/calendar { Date }
import ./camera { Camera }
import ./grass
import ./land
import ./light { Light }

// What stays on the GPU from frame to frame.
pub type Scene { blades: gpu.Buffer<grass.Blade> }

pub fn Scene.new() -> Scene { Scene { blades: grass.sow() } }

pub fn Scene.draw(self, canvas: HTMLCanvasElement, date: Date, camera: Camera) {
  frame = Frame.new(canvas)
  light = Light(date, camera.view().size.y / F32(frame.height))
  frame.render_to_screen(black, (edit pass) => {
    pass.camera = camera.view()
    land.draw(edit pass, light)
    grass.draw(edit pass, @blades, light)
  })
}
