// Turns what each bird is doing into a figure to paint.
import math { pi }
import shading { Vec2, saturate, sin, srgb, vec2 }
import ../life/body { Body }
import ../life/decoys { Decoy }
import ../life/hen { Hen }
import ../life/male { Male, bout_ticks, drumming_ticks }
import ../life/world { Bird, World }
import ./camera
import ./grouse { Figure, Plumage }

const male_plumage = Plumage { base: srgb(0xb97f48), bars: srgb(0x3d2112) }
const hen_plumage = Plumage { base: srgb(0xf6e3c0), bars: srgb(0xa67f55) }
const down = Plumage { base: srgb(0xffe24a), bars: srgb(0xffcb30) }

// Decoys are painted blue for the viewer's sake. The grouse don't seem to mind.
const decoy_paint = Plumage { base: srgb(0x8ff4ff), bars: srgb(0x3cc0ee) }

// A chick's `bird` is its mother, and a decoy has none.
pub data Pose { figure: Figure, bird: Bird? }

pub fn figures(world: World, time: F32) -> List<Figure> {
  of_all(world, time).map(pose => pose.figure)
}

pub fn of_all(world: World, time: F32) -> List<Pose> {
  var all = List<Pose>()

  // Each bird has a clock of its own, so that they don't all flap and peck together.
  for id, male in world.males {
    var figure = of_male(male, time + F32(id) * 1.7)
    is_sparring = world.duels.any(duel => duel.involves(id) and duel.ticks > 0)
    if is_sparring { figure.display = 1 }
    all.push(Pose { figure, bird: :male(id) })
  }

  for id, hen in world.hens {
    bird = Bird.hen(id)
    if hen.presence > 0 {
      all.push(Pose { figure: of_hen(hen, time + F32(id) * 1.3), bird })
    }

    if hen.plan == :leading_chicks {
      all.append(brood_of(hen).map(figure => Pose { figure, bird }))
    }
  }

  for decoy in world.decoys.all {
    all.push(Pose { figure: of_decoy(decoy, world.hens), bird: none })
  }

  all
}

// Fame goes to his chest.
pub fn size_of(male: Male) -> F32 { 0.92 + shading.smoothstep(0.5, 8, male.fame) * 0.5 }

fn of_male(male: Male, time: F32) -> Figure {
  figure = Figure {
    body: male.body,
    plumage: male_plumage,
    size: size_of(male),
    flap: sin(time * 30),
    is_male: true,
  }

  match male.stamina.activity {
    :dancing if male.beat < drumming_ticks => {
      // A foot comes down at each stamp.
      Figure {
        ..figure,
        display: 1,
        body: Body { ..male.body, stride: (F32(male.stamina.stamps % 2) + 0.5) * pi / 7 },
      }
    }
    :dancing => {
      boom = sin(F32(male.beat - drumming_ticks) / F32(bout_ticks - drumming_ticks) * pi)
      Figure { ..figure, display: 1, boom, stoop: boom * 0.12 }
    }
    :feeding => Figure {
      ..figure,
      stoop: pecking(time, if male.stamina.is_full() { -1 } else { 3 }),
    }
    :leaving | :returning => figure
  }
}

fn of_hen(hen: Hen, time: F32) -> Figure {
  stoop: F32 = if hen.plan is :preening(_) { pecking(time, -1.5) * 0.6 } else { 0 }
  Figure {
    body: hen.body,
    plumage: hen_plumage,
    size: 0.76 * hen.presence,
    stoop,
    flap: sin(time * 32),
  }
}

// The chicks leave the nest one by one, follow her in a line, and grow as they go.
pub fn brood_of(hen: Hen) -> List<Figure> {
  to_nest = hen.home - hen.body.at
  grown = 0.27 + F32(hen.ticks_on_plan) / 9000
  List
    .filled_by(3, k => {
      behind = 1 + F32(k) * 0.62
      body = Body {
        ..hen.body,
        at: hen.body.at + to_nest.normalize_or_zero() * behind,
        stride: hen.body.stride * 3 + behind,
      }

      Figure { body, plumage: down, size: grown * saturate((to_nest.length() - behind + 1) * 3) }
    })
    .filter(chick => chick.size > 0)
}

fn of_decoy(decoy: Decoy, hens: [Hen]) -> Figure {
  facing: F32 = if (decoy.ring else decoy.at).x < decoy.at.x { -1 } else { 1 }
  Figure {
    body: Body { at: decoy.at, facing },
    plumage: decoy_paint,
    size: 0.82,
    lead: lead_over(hens, decoy.at),
    is_wooden: true,
  }
}

// A decoy is painted in front of any hen who would hide it. It comes no farther forward than that,
// since it would then hide the male whom it's watching.
fn lead_over(hens: [Hen], at: Vec2) -> F32 {
  (foot, reach) = (camera.to_picture(at), vec2(1.2, 0.9) * camera.scale_at(at))
  var lead: F32 = 0
  for hen in hens {
    apart = camera.to_picture(hen.body.at, height: hen.body.height) - foot
    if hen.presence > 0 and (apart / reach).max_abs_component() < 1 {
      lead = max(lead, hen.body.at.y - at.y + 0.01)
    }
  }

  lead
}

// The hungrier a bird is, the less often it looks up.
fn pecking(time: F32, hunger: F32) -> F32 {
  saturate(sin(time * 1.9) * 3 + hunger) * (0.85 + sin(time * 24) * 0.15)
}
