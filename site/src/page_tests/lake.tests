// What's drawn on the lake, read back a pixel at a time.
import test_tabs { BrowserTab, TestColor, css, wait }
import ../silhouette { Silhouette, Span, foot_of }
import ../sitting { Sitting }
import ../test_helpers/samples { commission_of, play }
import ../test_helpers/shadow { Shadow, Spot, grid }
import ../test_helpers/steps { hold_space, open_page }

with test_tabs

// The color at a place that's given in centimeters from the raised hanger. The canvas is 2,800 by
// 1,200 pixels, with 3.1 to a centimeter, and the hanger is 254 cm above the surface at 965.
fn color_at(tab: BrowserTab, x: F64, y: F64) -> TestColor {
  box = tab.bounding_box(css("#lake"))
  across = (1400.0 + x * 3.1) / 2800.0
  down = (965.0 + (y - 254.0) * 3.1) / 1200.0

  // `color_at` spreads the whole canvas over its box, though the page crops it.
  tab.color_at(css("#lake"), across * box.width, down * box.height)
}

fn is_red_silk(color: TestColor) -> Bool { color.a == 255 and color.r > 2 * color.g }
fn is_salt(color: TestColor) -> Bool { color.a == 255 and color.g > 95 and color.b > color.g - 30 }

test "a dip turns the hem from silk to salt, and leaves the bodice as it was" {
  set_time_limit(120s)
  tab = open_page()
  expect is_red_silk(color_at(tab, -5.0, 25.0)) and is_red_silk(color_at(tab, 0.0, 205.0))
  hold_space(tab, 1600ms)
  wait(7s)
  expect is_red_silk(color_at(tab, -5.0, 25.0)) and is_salt(color_at(tab, 0.0, 205.0))
}

test "the outline that's drawn is the chosen commission's" {
  tab = open_page()

  // The Bell is tinted far outside the skirt, where the slim stem of the Tulip doesn't reach.
  expect color_at(tab, 85.0, 205.0).a > 15
  tab.click("The Tulip")
  wait(200ms)
  expect color_at(tab, 85.0, 205.0).a == 0
}

// The page's gown is mirrored by one that the test plays beside it, six ticks to a frame.
fn play_beside(tab: BrowserTab, edit mirror: Sitting, is_held: Bool, frames: Int) {
  if is_held { tab.key_down("space") }
  wait(100ms * frames)
  if is_held { tab.key_up("space") }
  play(edit mirror, is_held, 6 * frames)
}

fn waterline_of(sitting: Sitting) -> F64 { F64(sitting.waterline) / 1000.0 }

// The lake's surface stays put, so the hanger is drawn as far above it as the sitting says.
fn color_of(tab: BrowserTab, mirror: Sitting, spot: Spot) -> TestColor {
  color_at(tab, spot.x, spot.y + 254.0 - waterline_of(mirror))
}

// The gown is solid above the surface and dim below it, and nothing solid is left where it hung.
fn expect_gown_drawn(tab: BrowserTab, mirror: Sitting) {
  waterline = waterline_of(mirror)
  shadow = Shadow(mirror.gown.knots)
  (top, bottom) = (waterline - 250.0, waterline + 50.0)
  var dry = 0, submerged = 0
  for spot in grid(Spot { x: -152.0, y: top }, Spot { x: 152.0, y: bottom }, 16.0) {
    if shadow.misses(spot, 3.0) and not spot.is_near_hanger() {
      expect color_of(tab, mirror, spot).a < 255
    } else if shadow.covers(spot, 3.0) and spot.y < waterline - 12.0 {
      expect color_of(tab, mirror, spot).a == 255
      dry += 1
    } else if shadow.covers(spot, 3.0) and spot.y > waterline + 12.0 {
      expect 0 < color_of(tab, mirror, spot).a < 255
      submerged += 1
    }
  }

  expect dry > 5 and (submerged > 0) == mirror.is_dipping()
}

test "the gown is drawn going into the lake as it's dipped, and coming out again" {
  set_time_limit(180s)
  tab = open_page()
  tab.click("Dip freely")
  tab.click("Crosswind")
  var mirror = Sitting(:crosswind)
  for (is_held, frames) in [(true, 20), (true, 15), (false, 15)] {
    play_beside(tab, edit mirror, is_held, frames)
    expect_gown_drawn(tab, mirror)
  }
}

// Whether a spot is scored as inside the outline, which stands on the middle of the hem. It's none
// for a spot that's close to the dashes.
fn is_scored(outline: Silhouette, mirror: Sitting, spot: Spot) -> Bool? {
  hem = mirror.gown.knots[800..]
  x = spot.x - F64(hem.sum(knot => knot.place.x)) / 40_000.0
  y = spot.y - F64(hem.sum(knot => knot.place.y)) / 40_000.0
  row = ((y + 269.0) / 3.0).round().to_int_clamped()
  near = [-2, -1, 0, 1, 2].map(step => outline.rows.get(row + step) else Span {})
  if near.all(span => F64(span.left + 4) < x < F64(span.right - 4)) { return true }
  if near.all(span => span.width() == 0 or not (F64(span.left - 4) < x < F64(span.right + 4))) {
    return false
  }

  none
}

// Away from the gown, just what's scored is tinted gold. A wisp of the breeze is much whiter.
fn expect_outline_drawn(tab: BrowserTab, mirror: Sitting, outline: Silhouette) {
  shadow = Shadow(mirror.gown.knots)
  (middle, bottom) = (foot_of(mirror.gown.knots).x, waterline_of(mirror) - 25.0)
  var tinted = 0
  for spot in grid(
    Spot { x: middle - 150.0, y: -40.0 },
    Spot { x: middle + 150.0, y: bottom },
    15.0,
  ) {
    is_inside = is_scored(outline, mirror, spot) else continue
    if not shadow.misses(spot, 5.0) or spot.is_near_hanger() { continue }
    color = color_of(tab, mirror, spot)
    if is_inside {
      expect color.a > 15
      tinted += 1
    } else {
      expect color.a <= 15 or color.b > 200
    }
  }

  expect tinted > 10
}

test "the outline stands on the hem, wherever the wind and the crane have taken that" {
  set_time_limit(180s)
  outline = commission_of(:order(:wave)).outline
  tab = open_page()
  tab.click("The Wave")
  var mirror = Sitting(:crosswind)
  play_beside(tab, edit mirror, false, 52)
  expect foot_of(mirror.gown.knots).x > 100.0
  expect_outline_drawn(tab, mirror, outline)

  play_beside(tab, edit mirror, false, 20)
  play_beside(tab, edit mirror, true, 10)
  expect foot_of(mirror.gown.knots).x < -50.0 and mirror.gown.stiff_count() > 0
  expect_outline_drawn(tab, mirror, outline)
}

// Along the surface, just the water that's below the hem is shaded, and it can be seen through.
fn expect_landing_drawn(tab: BrowserTab, mirror: Sitting) {
  across = mirror.gown.knots[800..].map(knot => F64(knot.place.x) / 1000.0)
  (left, right) = (across.min() else 0.0, across.max() else 0.0)
  for share in [-0.2, 0.3, 0.5, 0.7, 1.2] {
    spot = Spot { x: left + (right - left) * share, y: waterline_of(mirror) }
    opacity = color_of(tab, mirror, spot).a
    expect if 0.0 < share < 1.0 { 30 < opacity < 128 } else { opacity == 0 }
  }
}

test "a faint ring shows where a raised hem will meet the water, and follows it in the wind" {
  set_time_limit(180s)
  tab = open_page()
  tab.click("Dip freely")
  tab.click("Tempest")
  var mirror = Sitting(:tempest)

  // It's looked at in the squall and in the easterly, and then with the hem crusted.
  for frames in [52, 30] {
    play_beside(tab, edit mirror, false, frames)
    expect foot_of(mirror.gown.knots).x.abs() > 50.0
    expect_landing_drawn(tab, mirror)
  }

  play_beside(tab, edit mirror, true, 15)
  play_beside(tab, edit mirror, false, 50)
  expect mirror.gown.stiff_count() > 0
  expect_landing_drawn(tab, mirror)
}
