// Paints a grouse from the side, out of a dozen simple shapes. It faces right, with y up and its
// feet at the origin.
import gpu
import graphics { RenderPass }
import shading { Rgb, Rgba, Vec2, abs, mix, noise, rgb, saturate, sin, smoothstep, srgb, vec2 }
import ../life/body { Body }
import ./camera
import ./cutout { circle, coverage, ellipse, taper }
import ./light { Light }

// From beak to tail, for a figure whose size is 1.
pub const body_length: F32 = 1.6

const soot = srgb(0x24160f)
const cream = srgb(0xfff3dc)
const ochre = srgb(0xd9a441)
const air_sac = rgb(1.5, 0.42, 0.02)
const eyebrow = rgb(1.4, 0.8, 0.03)

pub data Plumage { base: Rgb, bars: Rgb }

// `display`, `boom` and `stoop` run from 0 to 1, as it raises its tail and neck feathers, fills its
// air sac, and lowers its head to the ground. `flap` runs from -1 to 1. It's painted over any bird
// that's in front of it by less than `lead`.
pub data Figure {
  body: Body,
  plumage: Plumage,
  size: F32,
  display: F32 = 0,
  boom: F32 = 0,
  stoop: F32 = 0,
  flap: F32 = 0,
  lead: F32 = 0,
  is_male: Bool = false,
  is_wooden: Bool = false,
}

pub fn draw(edit pass: RenderPass, figures: [Figure], light: Light) {
  view = pass.camera
  far_to_near = gpu.Buffer.of(figures.sorted_by(figure => figure.nearness()))
  pass.draw(
    :triangle_strip,
    4,
    far_to_near.size,
    :premultiplied,
    (corner, k) => {
      figure = far_to_near.items()[k]
      point = cutout.square_corner(corner) * vec2(1.05, 0.95) + vec2(0, 0.65)
      (cutout.place(view, figure.body.at, figure.offset_of(point), lead: figure.lead), point)
    },
    (_, point, k) => far_to_near.items()[k].color_at(point, light),
    depth: :test_and_write,
  )
}

// Of two that are as near, the later one is painted in front.
pub fn Figure.nearness(self) -> F32 { @body.at.y + @lead }

// Whether it paints this place in the picture.
pub fn Figure.covers(self, at: Vec2) -> Bool {
  from_foot = (at - camera.to_picture(@body.at, height: @body.height)) / camera.scale_at(@body.at)
  @painted(from_foot * vec2(1, -1) / @stretch(), 0.05).a > 0.5
}

// A bird narrows as it turns, but never to a sliver.
fn Figure.stretch(self) -> Vec2 {
  width = max(abs(@body.facing), 0.55)
  vec2(if @body.facing < 0 { -width } else { width }, 1) * @size
}

fn Figure.offset_of(self, point: Vec2) -> Vec2 { point * @stretch() + vec2(0, @body.height) }

// One pixel, as the parts are painted over it in turn. `color` is premultiplied.
type Brush { point: Vec2, pixel: F32, color: Rgba = shading.transparent }

fn Brush.fill(edit self, distance: F32, color: Rgb) {
  @color = @color.mix(color.opaque(), coverage(distance, @pixel))
}

fn Brush.fill_outlined(edit self, distance: F32, color: Rgb) {
  @fill(distance - 0.012 - @pixel * 0.3, soot.mix(color, 0.12))
  @fill(distance, color)
}

fn Figure.painted(self, point: Vec2, pixel: F32) -> Rgba {
  var brush = Brush { point, pixel }
  if @is_wooden { paint_stand(edit brush) } else { @paint_legs(edit brush) }
  @paint_tail(edit brush)
  @paint_trunk(edit brush)
  @paint_wing(edit brush)
  if @is_male { @paint_finery(edit brush) }
  @paint_face(edit brush)
  brush.color
}

fn Figure.color_at(self, point: Vec2, light: Light) -> Rgba? {
  color = @painted(point, light.pixel / (@size * camera.scale_at(@body.at)))
  alpha = color.a
  if alpha < 0.04 { return none }

  // Birds keep a little of their own color in any light, so that they can always be told apart.
  paint = color.rgb() / alpha
  lit = light.shine_on(paint, smoothstep(0.15, 0.9, point.y), camera.to_picture(@body.at))
  lit.mix(paint, 0.3 - light.night * 0.2).opaque() * alpha
}

fn Figure.airborne(self) -> F32 { saturate(@body.height * 3) }

fn Figure.head(self) -> Vec2 {
  upright = vec2(0.42 + sin(@body.stride * 7) * 0.03, 1)
  upright.mix(vec2(0.66, 0.72), max(@display, @airborne())).mix(vec2(0.66, 0.2), @stoop)
}

fn paint_stand(edit brush: Brush) {
  brush.fill_outlined(ellipse(brush.point, vec2(0, 0), vec2(0.28, 0.09), 0), cream)
  brush.fill_outlined(taper(brush.point, vec2(0, 0.03), vec2(0, 0.3), 0.04, 0.04), ochre)
}

fn Figure.paint_legs(self, edit brush: Brush) {
  for leg in 0..2 {
    swing = shading.direction(@body.stride * 7 + F32(leg) * 3.14)
    hip = vec2(F32(leg) * 0.12 - 0.04, 0.3)
    foot = vec2(hip.x - swing.x * 0.12, max(swing.y, 0) * 0.13).mix(vec2(-0.25, 0.24), @airborne())
    toes = taper(brush.point, foot, foot + vec2(0.11, 0), 0.022, 0.012)
    brush.fill_outlined(min(taper(brush.point, hip, foot, 0.036, 0.018), toes), ochre)
  }
}

fn Figure.paint_tail(self, edit brush: Brush) {
  root = vec2(-0.32, 0.52)
  for feather in 0..4 {
    angle = mix(2.95, 1.62, @display) + F32(feather) * mix(0.07, 0.21, @display)
    tip = root + shading.direction(angle) * mix(0.42, 0.62, @display)
    color = if @is_male {
      soot.mix(cream, smoothstep(0.63, 0.66, (brush.point - root).length()))
    } else {
      @plumage.bars
    }

    brush.fill_outlined(taper(brush.point, root, tip, 0.07, mix(0.05, 0.08, @display)), color)
  }

  if @is_male {
    brush.fill(
      ellipse(
        brush.point,
        vec2(-0.46, 0.5 + @display * 0.12),
        vec2(0.11, 0.07 + @display * 0.12),
        0.4,
      ),
      cream,
    )
  }
}

fn Figure.paint_trunk(self, edit brush: Brush) {
  point = brush.point
  belly = ellipse(point, vec2(0, 0.52), vec2(0.48, 0.3), mix(0.2, -0.08, max(@display, @stoop)))
  neck = taper(point, vec2(0.24, 0.58), @head(), 0.2, 0.09)
  feathers = @barred(point.x - (point.y - 0.5).powi(2) * 1.3 + point.y * 0.3, point)
  color = feathers.mix(@plumage.base, smoothstep(0.3, 0.12, (point - @head()).length()))
  brush.fill_outlined(min(min(belly, neck), circle(point, @head(), 0.125)), color)
}

fn Figure.barred(self, across_bars: F32, point: Vec2) -> Rgb {
  @plumage.base.mix(
    @plumage.bars,
    smoothstep(-0.5, 0.5, sin(across_bars * 46 + noise(point * 14) * 2.5)),
  )
}

// The wing is folded on the ground, hangs low in a display, and beats in the air.
fn Figure.paint_wing(self, edit brush: Brush) {
  (point, shoulder) = (brush.point, vec2(0.08, 0.58))
  tip = vec2(-0.38, 0.46)
    .mix(vec2(-0.27, 0.2), @display)
    .mix(vec2(-0.16, 0.62 + @flap * 0.72), @airborne())
  wing = taper(point, shoulder, tip, 0.17 + @airborne() * 0.04, 0.04 + @airborne() * 0.08)
  brush.fill(wing - 0.02, @plumage.bars * 0.45)
  brush.fill(wing, @barred((point - shoulder - vec2(0.2, 0.05)).length() * 0.9, point) * 0.8)
}

// A male has long neck feathers that stand up like horns, a yellow comb and an orange air sac.
fn Figure.paint_finery(self, edit brush: Brush) {
  (point, head) = (brush.point, @head())
  nape = head + vec2(-0.13, 0.02)
  for feather in 0..2 {
    tip = nape
      + shading.direction(mix(4.2, 1.35, @display) + F32(feather) * 0.36) * mix(0.3, 0.52, @display)
    brush.fill(taper(point, nape, tip, 0.06, 0.022), soot)
  }

  brush.fill(
    ellipse(point, head + vec2(0.02, 0.1), vec2(0.085, 0.03 + @display * 0.03), -0.2),
    eyebrow,
  )
  (center, radius) = (head + vec2(-0.15, -0.16), 0.03 + @display * 0.08 + @boom * 0.12)
  gleam = smoothstep(radius, 0, (point - center - vec2(-0.3, 0.4) * radius).length())
  brush.fill_outlined(circle(point, center, radius), air_sac.mix(eyebrow, gleam * 0.7))
}

fn Figure.paint_face(self, edit brush: Brush) {
  head = @head()
  brush.fill(taper(brush.point, head + vec2(0.12, 0), head + vec2(0.23, -0.04), 0.036, 0.006), soot)
  brush.fill(circle(brush.point, head + vec2(0.04, 0.02), 0.028), soot)
}
