// The wind keeps its pace, and the same dips make the same gown, on any screen.
import test_tabs { css, wait }
import ../portrait { portrait_of }
import ../recording { Dip, Recording }
import ../sitting { replay }
import ../test_helpers/steps { hold_space, kept_portraits, open_page }

with test_tabs

// Each press falls on a half second, which is on a frame at all of these rates.
fn expect_the_same_gown_at(frame_rate: Int) {
  tab = open_page(frame_rate: frame_rate)
  wait(300ms)
  hold_space(tab, 1500ms)
  wait(500ms)
  hold_space(tab, 4500ms)

  // There are 60 ticks to a second, and the gown is finished just before the key comes up.
  dips = [Dip { from: 30, to: 120 }, Dip { from: 150, to: 417 }]
  made = replay(Recording { wind: :thermal, dips })
  expect tab.texts(css(".blowing")) == ["Lull"]
  kept = kept_portraits()
  expect kept.map(portrait => portrait.recording) == [made.recording]
  expect kept[0] == portrait_of(made, :order(:bell), 61, kept[0].made)
}

test "the same dips make the same gown at 10 frames a second" {
  set_time_limit(120s)
  expect_the_same_gown_at(10)
}

test "the same dips make the same gown at 60 frames a second" {
  set_time_limit(180s)
  expect_the_same_gown_at(60)
}

test "the same dips make the same gown at 144 frames a second" {
  set_time_limit(300s)
  expect_the_same_gown_at(144)
}

test "a minute in a hidden tab moves the wind on by only one slow frame" {
  tab = open_page()
  start = tab.bounding_box(css(".mark")).x

  // The strip is 600 ticks wide.
  pixels_per_tick = tab.bounding_box(css(".forecast")).width / 600.0
  tab.hide()
  wait(1m)
  expect tab.bounding_box(css(".mark")).x == start
  tab.show()
  wait(1s)
  expect ((start - tab.bounding_box(css(".mark")).x) / pixels_per_tick).is_near(6.0 + 60.0, 0.1)
}
