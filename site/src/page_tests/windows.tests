// What has to be in sight, whatever the shape of the window.
import test_tabs { BoundingBox, BrowserTab, css, wait }
import ../letters
import ../portrait { Portrait }
import ../sitting { Sitting }
import ../test_helpers/layout { expect_the_controls_in_sight, holds, windows }
import ../test_helpers/samples { portrait_for, stand_in }
import ../test_helpers/shadow { seen_at }
import ../test_helpers/steps { advice, go_to, hold_space, open_page, open_portrait, toggle_fitting }
import ../wind { Wind }

with test_tabs

// How far to either side the winds blow the hem, in centimeters.
fn widest_swing() -> F64 {
  var widest = 0
  for wind in Wind.all {
    var sitting = Sitting(wind)
    for _ in 0..wind.period() {
      sitting.advance(false)
      for knot in sitting.gown.knots[800..] { widest = max(widest, knot.place.x.abs()) }
    }
  }

  F64(widest) / 1000.0
}

// The canvas is 2,800 by 1,200 pixels, with 3.1 to a centimeter, and is cropped to fill its box.
// The neckline hangs at 177 and the surface is at 965.
fn expect_the_gown_in_sight(tab: BrowserTab, swing: F64) {
  box = tab.bounding_box(css("#lake"))
  scale = max(box.width / 2800.0, box.height / 1200.0)
  expect box.width / scale >= 2.0 * swing * 3.1
  expect box.height / scale >= 2.0 * (600.0 - 177.0)
}

// What's below a dialog's edge can be scrolled to, but what's above it can't.
fn expect_the_title_in_reach(tab: BrowserTab) {
  expect tab.bounding_box(css(".viewer h2")).y >= tab.bounding_box(css(".viewer")).y
}

test "on an upright tablet, the hem stays in sight in any gust" {
  tab = open_page()
  tab.resize(834, 1194)
  expect_the_gown_in_sight(tab, widest_swing())
}

test "on a phone that's on its side, the button and the marks are in sight with the lake" {
  tab = open_page()
  tab.resize(740, 360)
  expect_the_controls_in_sight(tab, 360)
}

test "in a short window, a portrait's title isn't cut off" {
  tab = open_portrait(stand_in(:order(:bell), 72))
  tab.resize(844, 390)
  expect_the_title_in_reach(tab)
}

// The figure is 1.15 times as tall as its type, which is at most 1.7rem.
fn is_count_on_one_line(tab: BrowserTab) -> Bool { tab.bounding_box(css("#stiff")).height < 36.0 }

// Makes the Bell, and looks in every frame of its dips. The gown can be anywhere on the lake.
fn make_the_bell_in_sight(width: Int, height: Int) -> BrowserTab {
  tab = open_page()
  tab.resize(width, height)
  for (pause, frames) in [(4000ms, 17), (6600ms, 42)] {
    wait(pause)
    tab.key_down("space")
    for _ in 0..frames {
      wait(100ms)
      expect not tab.bounding_box(css(".advice")).overlaps(tab.bounding_box(css("#lake")))
    }

    tab.key_up("space")
  }

  expect tab.texts(css("#stiff")) == ["800 of 800"]
  tab
}

test "on a laptop and an upright phone, the advice never lies over the gown" {
  set_time_limit(720s)
  for (width, height) in [(1366, 768), (390, 800)] { make_the_bell_in_sight(width, height).close() }
}

test "a large phone on its side gives the lake its full height, and the count one line" {
  set_time_limit(180s)
  for (width, height) in [(844, 390), (932, 430)] {
    tab = make_the_bell_in_sight(width, height)
    expect tab.bounding_box(css("#lake")).height == F64(height) and is_count_on_one_line(tab)
    expect_the_controls_in_sight(tab, height)
    tab.close()
  }
}

test "in any window, the whole gown and all of the controls are in sight" {
  set_time_limit(120s)
  tab = open_page()
  swing = widest_swing()
  for (width, height) in windows() {
    tab.resize(width, height)
    expect_the_gown_in_sight(tab, swing)
    expect_the_controls_in_sight(tab, height)
  }
}

// The lake's box in each window, having checked that the dock keeps off it and holds its words.
fn lakes_clear_of_the_dock(tab: BrowserTab) -> List<BoundingBox> {
  windows().map(((width, height)) => {
    tab.resize(width, height)
    lake = tab.bounding_box(css("#lake"))
    parts = tab.bounding_boxes(css(".dock > *"))
    for i, part in parts {
      expect not part.overlaps(lake) and not parts[..i].any(other => other.overlaps(part))
      expect part.x >= 0.0 and part.x + part.width <= F64(width)
    }

    expect is_count_on_one_line(tab) and not tab.overflows_horizontally(css(".figure, .advice"))
    expect_the_controls_in_sight(tab, height)
    lake
  })
}

test "in any window, nothing in the dock covers the lake, or moves it as the words change" {
  set_time_limit(600s)
  tab = open_page()
  lakes = lakes_clear_of_the_dock(tab)

  // This advice is the longest, and then the count is.
  tab.click("Marks")
  expect lakes_clear_of_the_dock(tab) == lakes
  hold_space(tab, 6s)
  expect tab.texts(css("#stiff")) == ["800 of 800"] and lakes_clear_of_the_dock(tab) == lakes
}

test "in any window, a caller's gusts are in sight with the lake, and don't move it" {
  set_time_limit(240s)
  tab = open_page()
  lakes = lakes_clear_of_the_dock(tab)
  wordiest = List
    .filled_by(999, i => i + 1)
    .max_by(caller => letters.gusts_of(caller).sum(gust => gust.label.size))
  go_to(tab, "/#caller-{wordiest else panic("there are no callers")}")
  expect advice(tab).size > 45 and lakes_clear_of_the_dock(tab) == lakes

  go_to(tab, "/#caller-1")
  for (width, height) in [(1366, 768), (390, 800), (844, 390)] {
    tab.resize(width, height)
    expect tab.is_visible("Dip in: Lull, Breath")
    expect_the_controls_in_sight(tab, height)
  }
}

test "any phone on its side gives the lake its full height" {
  tab = open_page()
  for (width, height) in [
    (568, 320), (640, 360), (667, 375), (740, 360), (812, 375), (833, 390), (896, 414), (915, 412),
    (932, 430),
  ] {
    tab.resize(width, height)
    lake = tab.bounding_box(css("#lake"))
    expect lake.y == 0.0 and lake.height == F64(height)
  }
}

test "in any window, a portrait's title can be reached" {
  set_time_limit(120s)
  tab = open_portrait(stand_in(:order(:bell), 72))
  for (width, height) in windows() {
    tab.resize(width, height)
    expect_the_title_in_reach(tab)
  }
}

fn is_close_in_sight(tab: BrowserTab, width: Int, height: Int) -> Bool {
  window = BoundingBox { x: 0.0, y: 0.0, width: F64(width), height: F64(height) }
  viewer = tab.bounding_box(css(".viewer"))
  holds(window, viewer) and holds(viewer, tab.bounding_box("Close"))
}

// Its notes have a verdict and every button.
fn crowded_portrait() -> Portrait {
  portrait_for(:wave, [(252, 348), (420, 528), (750, 870), (1098, 1240)])
}

const named_windows = [(390, 800), (667, 375), (844, 390), (1366, 768)]

test "in any window, a portrait's Close is in sight, with the fitting off and on" {
  set_time_limit(240s)
  tab = open_portrait(crowded_portrait())
  for thirds in [0, 3] {
    expect tab.count(css(".thirds dd")) == thirds
    for (width, height) in windows() + named_windows {
      tab.resize(width, height)
      expect is_close_in_sight(tab, width, height)
    }

    toggle_fitting(tab)
  }
}

test "Close stays in sight as a portrait is scrolled to its last button, and back to its picture" {
  set_time_limit(120s)
  tab = open_portrait(crowded_portrait())
  toggle_fitting(tab)
  for (width, height) in named_windows[..] + [(320, 568), (568, 320)] {
    tab.resize(width, height)
    for (distance, part) in [(2000.0, ".choices > :last-child"), (-2000.0, "#portrait")] {
      tab.scroll_by(css(".notes h2"), 0.0, distance)
      expect holds(tab.bounding_box(css(".viewer")), tab.bounding_box(css(part)))
      expect is_close_in_sight(tab, width, height)
    }
  }
}

// How far to the left a raised gown ever reaches in each centimeter of its height, in any wind. The
// hanger is in the first 30 of them.
fn leftmost_reach() -> List<F64> {
  var reach = List.filled_by(300, row => if row < 40 { -21.0 } else { 0.0 })
  for wind in Wind.all {
    var sitting = Sitting(wind)
    for _ in 0..2 * wind.period() {
      sitting.advance(false)
      for knot in sitting.gown.knots {
        spot = seen_at(knot)
        row = spot.y.to_int_clamped() + 30

        // A panel hangs up to 12 cm between its knots.
        for near in row - 6..=row + 6 { reach[near] = min(reach[near], spot.x) }
      }
    }
  }

  reach
}

test "in any window, neither the title nor the subtitle lies over a raised gown" {
  set_time_limit(180s)
  tab = open_page()
  reach = leftmost_reach()
  var crowded = List<(Int, Int)>()
  for (width, height) in windows() + [(961, 577), (1057, 320), (1057, 481), (1366, 768)] {
    tab.resize(width, height)
    lake = tab.bounding_box(css("#lake"))
    scale = max(lake.width / 2800.0, lake.height / 1200.0)
    for words in tab.bounding_boxes(css("main > header > *")) {
      // The canvas is centered in its box, and the hanger is 422 of its pixels above the middle.
      bottom = ((words.y + words.height - lake.y - lake.height / 2.0) / scale + 422.0) / 3.1
      right = (words.x + words.width - lake.x - lake.width / 2.0) / scale / 3.1
      gown = reach[..bottom.to_int_clamped(-30, 269) + 31].min() else 0.0
      if right >= gown { crowded.push((width, height)) }
    }
  }

  expect crowded == []
  expect tab.is_visible("Whatever goes into the lake keeps the shape that it had.")
}
