import test_tabs { css, role, wait }
import ./steps { hold_space, is_held, likeness, open_page, stiff }

with test_tabs

test "dipping on the marks earns a portrait that can be downloaded, and leads to the next order" {
  set_time_limit(180s)
  tab = open_page()
  wait(4s)
  hold_space(tab, 1700ms)
  wait(6600ms)
  hold_space(tab, 4200ms)
  expect stiff(tab) == 800 and tab.count(role(:dialog)) == 0
  expect tab.is_disabled("Hold to dip")
  score = likeness(tab)
  expect score >= 93

  wait(2500ms)
  expect tab.texts(css(".caption")) == ["{score}% likeness, in 2 dips"]
  expect tab.is_visible("The client is speechless. It's just what was asked for.")

  tab.click("Download picture")
  wait(500ms)
  expect tab.downloads().map(file => file.name) == ["the-bell.png"]
  expect tab.downloads()[0].body[1..4] == "PNG".bytes

  tab.click("Next: The Tulip")
  expect tab.count(role(:dialog)) == 0 and stiff(tab) == 0
  expect tab.texts(css(".brief h2")) == ["The Tulip"]
}

test "a key that's still down when the portrait opens neither closes it nor dips the next gown" {
  set_time_limit(180s)
  tab = open_page()
  tab.click("Dip freely")
  tab.key_down("space")
  wait(8s)
  tab.key_repeat("space")
  tab.key_up("space")
  expect tab.texts(css(".caption")) == ["Made in 1 dip"] and tab.count(css(".verdict")) == 0

  tab.click("Make another")
  wait(1s)
  expect stiff(tab) == 0 and not is_held(tab)
}
