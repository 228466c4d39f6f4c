// Draws a whole frame, from the backdrop forward.
import browser
import gpu
import graphics { Frame }
import shading { black }
import ../life/world { Bird, World }
import ./camera { Camera }
import ./grass
import ./grouse
import ./land
import ./light { Light }
import ./marks
import ./motes
import ./poses
import ./thickets
import ./trodden

// What stays on the GPU from frame to frame.
pub type Scene { blades: gpu.Buffer<grass.Blade>, leaves: gpu.Buffer<thickets.Leaf> }

pub fn Scene.new() -> Scene {
  Scene { blades: grass.sow(), leaves: gpu.Buffer.of(thickets.plant()) }
}

pub fn Scene.draw(self, canvas: HTMLCanvasElement, world: World, followed: Bird?, camera: Camera) {
  frame = Frame.new(canvas)
  light = Light(world.date, camera.view().size.y / F32(frame.height))
  rings = trodden.rings(world.rings)
  figures = poses.figures(world, light.time)
  var on_the_grass = marks.all(world.males, figures, light)
  if followed is some(bird) { on_the_grass.append(marks.pointing_out(bird, world)) }

  frame.render_to_screen(black, (edit pass) => {
    pass.camera = camera.view()
    land.draw(edit pass, light)
    trodden.draw(edit pass, rings, light)
    thickets.draw(edit pass, @leaves, light)
    grouse.draw(edit pass, figures, light)
    grass.draw(edit pass, @blades, rings, light)
    marks.draw(edit pass, on_the_grass, light)
    land.draw_mist(edit pass, light)
    motes.draw(edit pass, motes.all(world, light), light)
  })
}
