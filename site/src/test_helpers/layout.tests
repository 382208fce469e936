// The windows that the page is tried in, and what it is to be in sight.
import test_tabs { BoundingBox, BrowserTab, css }

// These run from a small phone to a large monitor, and lie on both sides of each change of layout.
pub fn windows() -> List<(Int, Int)> {
  [320, 390, 568, 740, 832, 833, 960, 961, 1024, 1280, 1920, 2560]
    .flat_map(width => [320, 390, 480, 481, 700, 850, 1080, 1366].map(height => (width, height)))
    .filter(((width, height)) => max(width, height) >= 568)
}

pub fn is_within(box: BoundingBox, top: F64, bottom: F64) -> Bool {
  box.y >= top - 1.0 and box.y + box.height <= bottom + 1.0
}

pub fn holds(outer: BoundingBox, inner: BoundingBox) -> Bool {
  is_within(inner, outer.y, outer.y + outer.height)
    and inner.x >= outer.x
    and inner.x + inner.width <= outer.x + outer.width
}

pub fn expect_the_controls_in_sight(tab: BrowserTab, height: Int) {
  for part in ["#lake", ".advice", ".forecast", ".dip"] {
    expect is_within(tab.bounding_box(css(part)), 0.0, F64(height))
  }

  expect not tab.overflows_horizontally(css("html"))
}
