// Measures the page. That makes the browser lay it out, so it isn't done in every frame.
import page
import shading { vec2 }
import ./placing { Area }

const selectors = [".masthead", ".favorites", ".bird, .notice", ".hint", ".tools"]

pub fn measure() -> List<Area> { selectors.filter_map(selector => area_of(selector)) }

pub fn area_of(selector: Str) -> Area? {
  box = try page.rect(selector)
  size = vec2(F32(box.width), F32(box.height))
  Area { center: vec2(F32(box.x), F32(box.y)) + size / 2, size }
}
