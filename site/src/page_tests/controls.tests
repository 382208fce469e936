// The button, the keys and the side panel.
import test_tabs { css, wait }
import ../orders { Order, recording_of }
import ../silhouette { Silhouette }
import ../sitting { replay }
import ../test_helpers/steps { hold_space, is_held, likeness, open_page, stiff, title }

with test_tabs

test "holding Space stiffens the hem, and letting go stops it" {
  set_time_limit(120s)
  tab = open_page()
  wait(1s)
  expect stiff(tab) == 0
  hold_space(tab, 1500ms)
  wait(500ms)
  dipped = stiff(tab)
  wait(1s)
  expect 40 <= dipped < 400 and stiff(tab) == dipped
}

test "the button stays down until both the key and the pointer have let go, wherever that is" {
  tab = open_page()
  tab.point_at("Hold to dip", 20.0, 20.0)
  tab.pointer_down()
  hold_space(tab, 100ms)
  expect is_held(tab)
  tab.point_at(css(".brief h2"), 5.0, 5.0)
  tab.pointer_up()
  expect not is_held(tab)
}

test "a canceled touch, or Enter losing the focus, lets the button go" {
  tab = open_page()
  tab.finger_down("Hold to dip", 20.0, 20.0)
  expect is_held(tab)
  tab.cancel_touch()
  expect not is_held(tab)

  tab.focus("Hold to dip")
  tab.key_down("enter")
  expect is_held(tab)
  tab.focus("Start over")
  expect not is_held(tab)
}

test "leaving the tab lets the button go" {
  tab = open_page()
  tab.key_down("space")
  expect is_held(tab)
  tab.hide()
  tab.show()
  expect not is_held(tab)
}

test "Space dips, and doesn't press the button that was last clicked" {
  tab = open_page()
  tab.click("Start over")
  hold_space(tab, 1500ms)
  expect stiff(tab) > 0
  tab.click("Start over")
  expect stiff(tab) == 0
}

test "another commission hangs a new gown, and the same one doesn't" {
  tab = open_page()
  expect tab.count(css(".tile polygon")) == 6
  hold_space(tab, 1500ms)
  tab.click(css(".tile", showing: "The Bell"))
  expect stiff(tab) > 0
  tab.click("The Wave")
  tab.click("Take it down")
  expect stiff(tab) == 0 and title(tab) == "The Wave"
  expect tab.is_visible("For the last ferryman")
}

test "the Bell's likeness rises as the updraft fills the skirt, and falls in the lull" {
  set_time_limit(120s)
  tab = open_page()
  wait(5s)
  expect likeness(tab) > 85
  wait(3s)
  expect likeness(tab) < 45
}

test "free dipping has a choice of winds, and no likeness" {
  tab = open_page()
  expect tab.count(css("#likeness")) == 1
  tab.click("Dip freely")
  tab.click("Tempest")
  expect title(tab) == "Tempest Study" and tab.count(css("#likeness")) == 0
}

test "the sound stays off after a reload" {
  tab = open_page()
  expect tab.attribute("Sound", "aria-pressed") == "true"
  tab.click("Sound")
  tab.reload()
  expect tab.attribute("Sound", "aria-pressed") == "false"
}

test "on a phone nothing overflows, and choosing a commission brings the lake back into view" {
  tab = open_page()
  tab.resize(360, 700)
  expect not tab.overflows_horizontally(css("html"))
  tab.click("The Wave")
  wait(1s)
  button = tab.bounding_box("Hold to dip")
  expect tab.bounding_box(css("#lake")).y > -1.0 and button.y + button.height < 700.0
}

test "each tile shows its own commission's outline" {
  set_time_limit(120s)
  tab = open_page()
  for i, order in Order.all {
    edge = Silhouette.of_gown(replay(recording_of(order)).gown).edge()
    points = tab.attribute(css(".tile:nth-child({i + 1}) polygon"), "points") else ""
    drawn = points.split(' ').list()
    expect tab.texts(css(".tile span"))[i] == order.title and drawn.size == edge.size
    for at, point in drawn {
      (x, y) = point.cut(',')
      expect x.to_float()?.is_near(edge[at].x, 0.1) == true
      expect y?.to_float()?.is_near(edge[at].y, 0.6) == true
    }
  }
}
