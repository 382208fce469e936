// The forecast, the marks and the maker's replay, as the page shows them.
import test_tabs { becomes_true, css, role, wait }
import ./steps { hold_space, is_held, likeness, open_page, stiff }

with test_tabs

test "the mark reaches the line in the updraft, just as the page says to hold" {
  set_time_limit(120s)
  tab = open_page()
  expect tab.texts(css(".blowing")) == ["Lull"]
  expect tab.texts(role(:status)) == ["Dip 1 of 2: wait for the gold mark"]
  expect becomes_true(5s, () => tab.is_visible("Dip 1 of 2: hold now"))
  expect tab.texts(css(".blowing")) == ["Updraft"]

  // The Bell's first dip is 100 ticks long, on a strip of 600, and a frame is 6 ticks.
  strip = tab.bounding_box(css(".forecast"))
  mark = tab.bounding_box(css(".mark"))
  expect mark.width.is_near(strip.width / 6.0, 1.0)
  expect 0.0 <= tab.bounding_box(css(".now")).x - mark.x <= strip.width / 100.0
}

test "the marks can be put away" {
  tab = open_page()
  expect tab.texts(css(".mark")) == ["Dip 1"]
  tab.click("Marks")
  expect tab.count(css(".mark")) == 0
  expect tab.is_visible("Hold when you like the shape, and let go before it changes.")
}

test "the maker's replay ignores the player, matches perfectly, and gives the player's gown back" {
  set_time_limit(180s)
  tab = open_page()
  hold_space(tab, 1500ms)
  wait(500ms)
  own = stiff(tab)
  expect own > 0

  tab.click("Watch it made")
  hold_space(tab, 2s)
  expect stiff(tab) == 0 and not is_held(tab)
  wait(3s)
  expect is_held(tab)
  wait(12s)
  expect stiff(tab) == 800 and likeness(tab) == 100
  wait(3s)
  expect tab.count(role(:dialog)) == 0

  tab.click("Back to my gown")
  expect stiff(tab) == own and not is_held(tab)
}
