// Measures the page. That makes the browser lay it out, so it isn't done in every frame.
import page
import shading { Vec2, vec2 }
import ./placing { Area }

const selectors = [".masthead", ".favorites", ".bird, .notice", ".hint", ".tools"]

pub fn measure() -> List<Area> { selectors.filter_map(selector => area_of(selector)) }

// The sizes of the first `count` traditions' labels, as far as they've been drawn.
pub fn label_sizes(count: Int) -> List<Vec2> {
  List.filled_by(count, k => k).filter_map(k => area_of("#ground-{k}")?.size)
}

fn area_of(selector: Str) -> Area? {
  box = try page.rect(selector)
  size = vec2(F32(box.width), F32(box.height))
  Area { center: vec2(F32(box.x), F32(box.y)) + size / 2, size }
}
