// What a viewer might do, in a form that a test can generate.
import shading { Vec2, vec2 }
import ../rules/opinion { Copying, MaleId }
import ./decoys { Decoy }
import ./world { World }

pub type Act =
  | put(x: i8, y: i8)
  | back(MaleId)
  | pick_up_oldest
  | gather
  | set_copying(Copying)
  | clap
  | switch

pub fn Act.moves_decoys(self) -> Bool { self is :put(_, _) | :back(_) | :pick_up_oldest | :gather }

// Where :put(x, y) is on the ground.
pub fn place(x: i8, y: i8) -> Vec2 { vec2(F32(x), F32(y)) / 5 }

// Does it to a prairie that's by itself. This is the model that Worlds is checked against.
pub fn act_on(edit world: World, act: Act) {
  match act {
    :put(x, y) => world.decoys.put(Decoy(place(x, y), world.males.map(male => male.ring())))
    :back(id) => world.decoys.surround(world.males[id].ring())
    :pick_up_oldest => if world.decoys.all.first()?.at is some(at) { world.decoys.pick_up(at) }
    :gather => world.decoys.gather()
    :set_copying(copying) => world.copying = copying
    :clap => world.clap()
    :switch => {}
  }
}
