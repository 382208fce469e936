// A portrait that's on show, with its verdict and its buttons.
import test_tabs { css, role, wait }
import ../test_helpers/steps {
  caption, download_picture, hold_space, is_held, likeness, make_by_ticks, make_first_dip,
  make_second_dip, open_page, pinched_bell, poor_bell, show_portrait, stiff, title,
}

with test_tabs

test "dipping on the marks earns a portrait that can be downloaded, and leads to the next order" {
  set_time_limit(180s)
  tab = open_page()
  make_first_dip(tab)
  make_second_dip(tab)
  expect stiff(tab) == 800 and tab.count(role(:dialog)) == 0
  expect tab.is_disabled("Hold to dip")
  score = likeness(tab)
  expect score >= 93

  wait(2500ms)
  expect caption(tab) == "{score}% likeness, in 2 dips"
  expect tab.is_visible("The client is speechless. It's just what was asked for.")

  download_picture(tab)
  expect tab.downloads().map(file => file.name) == ["the-bell.png"]
  expect tab.downloads()[0].body[1..4] == "PNG".bytes

  tab.click("Next: The Tulip")
  expect tab.count(role(:dialog)) == 0 and stiff(tab) == 0
  expect title(tab) == "The Tulip"
}

test "a key that's still down when the portrait opens neither closes it nor dips the next gown" {
  set_time_limit(180s)
  tab = open_page()
  tab.click("Dip freely")
  tab.key_down("space")
  wait(8s)
  tab.key_repeat("space")
  tab.key_up("space")
  expect caption(tab) == "Made in 1 dip" and tab.count(css(".verdict")) == 0

  tab.click("Make another")
  wait(1s)
  expect stiff(tab) == 0 and not is_held(tab)
}

test "a portrait that's removed before it's unveiled isn't unveiled" {
  set_time_limit(180s)
  tab = open_page()
  tab.click("Dip freely")
  hold_space(tab, 6s)
  show_portrait(tab, "Thermal Study: Made in 1 dip")
  tab.click("Remove from gallery")
  tab.click("Remove")
  tab.click("Back to the lake")
  wait(3s)
  expect tab.count(css("#portrait")) == 0
}

test "a portrait that another tab removes is taken off show, and the wind blows again" {
  set_time_limit(180s)
  first = open_page()
  first.click("Dip freely")
  hold_space(first, 8s)
  expect first.count(css("#portrait")) == 1

  second = open_page()
  show_portrait(second, "Thermal Study: Made in 1 dip")
  second.click("Remove from gallery")
  second.click("Remove")
  wait(200ms)
  expect first.count(css("#portrait")) == 0
  first.click("Start over")
  hold_space(first, 1500ms)
  expect stiff(first) > 0
}

test "the client has a verdict for no stars, for one and for two" {
  set_time_limit(240s)
  tab = open_page()
  for (order, dips, earned, verdict) in [
    ("The Bell", poor_bell[..], 61, "It's a lovely thing, but it isn't what was ordered."),
    ("The Bell", pinched_bell[..], 79, "The client can see what you meant, and takes it home."),
    (
      "The Wave",
      [(252, 348), (420, 528), (750, 870), (1098, 1242)][..],
      91,
      "The client is delighted, though a fold or two went their own way.",
    ),
  ] {
    for button in [css(".tile", showing: order), "Start over"] { tab.click(button) }
    make_by_ticks(tab, dips)
    expect tab.texts(css(".caption, .verdict"))
      == ["{earned}% likeness, in {dips.size} dips", verdict]
    tab.click("Close")
  }
}
