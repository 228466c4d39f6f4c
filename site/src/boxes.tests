// The sizes of window that the tests try, and the boxes that the page lays out in them.
import shading { vec2 }
import test_tabs { BoundingBox }
import ./page/placing { Area }

// Phones held each way, windows on both sides of the break at 700 pixels, and a desktop. None is
// from 861 to 920 pixels wide, which toolbar.css also tells apart, so windows.tests tries that by
// itself.
pub const windows = [
  (320, 480), (320, 568), (360, 640), (390, 800), (700, 501), (568, 320), (844, 360), (701, 501),
  (960, 600), (700, 600), (800, 390),
]

pub fn window_box(width: Int, height: Int) -> BoundingBox {
  BoundingBox { x: 0, y: 0, width: F64(width), height: F64(height) }
}

pub fn fits_across(box: BoundingBox, outer: BoundingBox) -> Bool {
  outer.x <= box.x and box.x + box.width <= outer.x + outer.width
}

pub fn is_within(box: BoundingBox, outer: BoundingBox) -> Bool {
  fits_across(box, outer) and outer.y <= box.y and box.y + box.height <= outer.y + outer.height
}

pub fn area_of(box: BoundingBox) -> Area {
  size = vec2(F32(box.width), F32(box.height))
  Area { center: vec2(F32(box.x), F32(box.y)) + size / 2, size }
}
