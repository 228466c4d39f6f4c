// Keeps a place for each tradition's label, where it hides no dancer and no panel hides it.
// panels.stet measures the page, signs.stet finds the room, and captions.stet draws the labels.
import shading { Vec2 }
import ./outlines
import ./panels
import ./placing { Area }
import ./play
import ./signs { Sign }
import ./stage

pub live grounds = play.world.annals.grounds.filter(ground => ground.is_tradition())

var covered: List<Area> = []
var sizes: List<Vec2> = []

task measure {
  run while not @grounds.is_empty()

  loop {
    // Measuring makes the browser lay the page out, which would slow every frame.
    await sleep(125ms)
    @covered = panels.measure()
    @sizes = panels.label_sizes(@grounds.size)
  }
}

live rings = play.world.males.map(male => male.ring())
live around_rings = @rings.map(ring => outlines.around_dancer(ring, stage.camera))
live decoys = play.world.decoys.all.map(decoy => decoy.at)
live taken = @covered + @decoys.map(at => outlines.around_decoy(at, stage.camera))

live measured = List.filled_by(min(@grounds.size, @sizes.size), k => Sign {
  ground: @grounds[k].center,
  size: @sizes[k],
})

// These are in the order of `grounds`. A new label has no item here until it has been measured.
pub live places =
  signs.arrange(@measured, @taken, @around_rings, () => around_males(), stage.camera)

fn around_males() -> List<Area> {
  var areas = List<Area>()
  for id, male in play.world.males {
    areas.push(outlines.around_male(male, stage.camera))
    if play.has_name_tag(id) { areas.push(outlines.around_name_tag(male, stage.camera)) }
  }

  areas
}
