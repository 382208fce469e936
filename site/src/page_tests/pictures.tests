// Each picture of a portrait is read back, and has to show the gown that the player made.
import test_tabs { BrowserTab, TestColor, becomes_true, css, wait }
import ../gown { Gown }
import ../recording { Dip, Recording }
import ../sitting { replay }
import ../test_helpers/png_file { Picture, read_png }
import ../test_helpers/shadow { Shadow, Spot, grid, seen_at }
import ../test_helpers/steps { download_picture, hold_space, open_page }
import ../wind { Wind }

with test_tabs

// Dips freely in a wind, from a time until the portrait is unveiled, and returns the gown that
// this should have made.
fn make_gown(tab: BrowserTab, wind: Wind, seconds_before: Int) -> Gown {
  tab.click(wind.title)
  wait(1s * seconds_before)
  hold_space(tab, 8s)
  replay(Recording { wind, dips: [Dip { from: 60 * seconds_before, to: 2000 }] }).gown
}

// The velvet behind a free gown is a deep pink, with less green than the darkest salt.
fn is_salt(color: TestColor) -> Bool { color.a == 255 and color.g > 62 }

// A picture is 960 by 1,200. The gown is in its middle and reaches down to 920, and it's as large
// as fits in 780 by 810 with 30 cm for its hanger.
fn expect_picture_of(gown: Gown, color_at: fn(Spot) -> TestColor) {
  seen = gown.knots.map(seen_at)
  left = min(seen.map(spot => spot.x).min() else 0.0, -30.0)
  right = max(seen.map(spot => spot.x).max() else 0.0, 30.0)
  bottom = seen.map(spot => spot.y).max() else 0.0
  scale = min(780.0 / (right - left), 810.0 / (bottom + 30.0))

  shadow = Shadow(gown.knots)
  var salt = 0
  for pixel in grid(Spot { x: 60.0, y: 60.0 }, Spot { x: 900.0, y: 880.0 }, 48.0) {
    spot = Spot {
      x: (pixel.x - 480.0) / scale + (left + right) / 2.0,
      y: (pixel.y - 920.0) / scale + bottom,
    }

    // A glint reaches a little way past the edge.
    if shadow.covers(spot, 2.0) {
      expect is_salt(color_at(pixel))
      salt += 1
    } else if shadow.misses(spot, 8.0) and not spot.is_near_hanger() {
      expect not is_salt(color_at(pixel))
    }
  }

  expect salt > 25
}

fn expect_canvas_of(gown: Gown, tab: BrowserTab, canvas: Str) {
  box = tab.bounding_box(css(canvas))
  expect_picture_of(gown, pixel => {
    tab.color_at(css(canvas), pixel.x / 960.0 * box.width, pixel.y / 1200.0 * box.height)
  })
}

test "the portrait that's unveiled is of the gown that was just made" {
  set_time_limit(180s)
  tab = open_page()
  tab.click("Dip freely")
  tab.click("Crosswind")
  wait(4s)
  tab.key_down("space")
  expect becomes_true(9s, () => tab.count(css("#portrait")) == 1)

  // It's painted again in each frame, and hasn't yet turned far.
  wait(200ms)
  gown = replay(Recording { wind: :crosswind, dips: [Dip { from: 240, to: 2000 }] }).gown
  expect_canvas_of(gown, tab, "#portrait")
}

test "after a reload, each thumbnail and the portrait that it opens are of their own gown" {
  set_time_limit(240s)
  tab = open_page()
  tab.click("Dip freely")
  older = make_gown(tab, :mistral, 3)
  tab.click("Close")
  newer = make_gown(tab, :bellows, 0)

  // A portrait then stays facing the front.
  tab.set_reduced_motion(true)
  tab.reload()
  tab.click("Gallery")
  expect_canvas_of(newer, tab, ".wall button:first-child canvas")
  expect_canvas_of(older, tab, ".wall button:last-child canvas")
  tab.click("Mistral Study: Made in 1 dip")
  wait(2s)
  expect_canvas_of(older, tab, "#portrait")
}

test "the downloaded picture is of the glittering gown, faces the front, and is labeled" {
  set_time_limit(180s)
  tab = open_page()
  tab.click("Dip freely")
  gown = make_gown(tab, :tempest, 3)
  wait(2s)
  download_picture(tab)
  picture = read_png(tab.downloads()[0].body)
  expect picture.width == 960 and picture.height == 1200
  expect_picture_of(gown, pixel => {
    picture.color_at(pixel.x.to_int_clamped(), pixel.y.to_int_clamped())
  })

  expect glint_pixels(picture) > 500
  (title, caption) = label_widths(picture)

  // labels.tests has the words. This shows that they're what is inked: here the title is shorter,
  // and the caption is longer.
  tab.click("Close")
  tab.click("The Wave")
  hold_space(tab, 9s)
  download_picture(tab)
  wave = label_widths(read_png(tab.downloads()[1].body))
  expect wave.0 < title and wave.1 > 2 * caption
}

fn label_widths(picture: Picture) -> (Int, Int) {
  title = width_of_words(picture, 1000, 1075, TestColor { r: 0xf6, g: 0xef, b: 0xf2, a: 255 })
  (title, width_of_words(picture, 1085, 1130, TestColor { r: 0xff, g: 0xd9, b: 0x8a, a: 255 }))
}

// Only the heart of a glint is pure white.
fn glint_pixels(picture: Picture) -> Int {
  var count = 0
  for y in 0..920 {
    for x in 0..picture.width {
      if picture.color_at(x, y) == TestColor { r: 255, g: 255, b: 255, a: 255 } { count += 1 }
    }
  }

  count
}

// Some rows hold a line of writing in this ink, in the middle and inside the frame.
fn width_of_words(picture: Picture, top: Int, bottom: Int, ink: TestColor) -> Int {
  var inked = List<Int>()
  for x in 0..picture.width {
    for y in top..bottom {
      if picture.color_at(x, y) == ink { inked.push(x) }
    }
  }

  expect inked.size > 100
  (left, right) = (inked[0], inked[inked.size - 1])
  expect left > 30 and right < 930 and (left + right - 960).abs() < 30
  right - left
}
