// What's drawn on the lake, read back a pixel at a time.
import test_tabs { BrowserTab, TestColor, css, wait }
import ./steps { hold_space, open_page }

with test_tabs

// The color at a place that's given in centimeters from the raised hanger. The canvas is 2,800 by
// 1,200 pixels, with 3.1 to a centimeter, and the hanger is 254 cm above the surface at 965.
fn color_at(tab: BrowserTab, x: F64, y: F64) -> TestColor {
  box = tab.bounding_box(css("#lake"))
  across = (1400.0 + x * 3.1) / 2800.0
  down = (965.0 + (y - 254.0) * 3.1) / 1200.0

  // `color_at` spreads the whole canvas over its box, though the page crops it.
  tab.color_at(css("#lake"), across * box.width, down * box.height)
}

fn is_red_silk(color: TestColor) -> Bool { color.a == 255 and color.r > 2 * color.g }
fn is_salt(color: TestColor) -> Bool { color.a == 255 and color.g > 95 and color.b > color.g - 30 }

test "a dip turns the hem from silk to salt, and leaves the bodice as it was" {
  set_time_limit(120s)
  tab = open_page()
  expect is_red_silk(color_at(tab, -5.0, 25.0)) and is_red_silk(color_at(tab, 0.0, 205.0))
  hold_space(tab, 1600ms)
  wait(7s)
  expect is_red_silk(color_at(tab, -5.0, 25.0)) and is_salt(color_at(tab, 0.0, 205.0))
}

test "the outline that's drawn is the chosen commission's" {
  tab = open_page()

  // The Bell is tinted far outside the skirt, where the slim stem of the Tulip doesn't reach.
  expect color_at(tab, 85.0, 205.0).a > 15
  tab.click("The Tulip")
  wait(200ms)
  expect color_at(tab, 85.0, 205.0).a == 0
}
