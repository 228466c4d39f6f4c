// Draws a whole frame, from the backdrop forward.
import browser
import graphics { Frame }
import shading { black }
import ../life/calendar { Date }
import ./camera { Camera }
import ./land
import ./light { Light }

pub fn draw(canvas: HTMLCanvasElement, date: Date, camera: Camera) {
  frame = Frame.new(canvas)
  light = Light(date, camera.view().size.y / F32(frame.height))
  frame.render_to_screen(black, (edit pass) => {
    pass.camera = camera.view()
    land.draw(edit pass, light)
  })
}
