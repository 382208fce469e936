// A half-made gown is taken down only if the player says so.
import test_tabs { BrowserTab, css, role, wait }
import ../test_helpers/samples { portrait_for, stand_in }
import ../test_helpers/steps {
  go_to, hold_space, is_asked, is_held, make_first_dip, open_page, open_with, show_portrait, stiff,
  title,
}

with test_tabs

// Returns the count of stiff panels.
fn dip_the_hem(tab: BrowserTab) -> Int {
  hold_space(tab, 1200ms)
  wait(500ms)
  expect stiff(tab) > 0
  stiff(tab)
}

test "another commission waits for a yes, and meanwhile the wind waits and Space does nothing" {
  set_time_limit(180s)
  tab = open_page()
  make_first_dip(tab)
  wait(1s)
  (dipped, mark) = (stiff(tab), tab.bounding_box(css(".mark")))
  tab.click("The Tulip")
  expect is_asked(tab)
  hold_space(tab, 2s)
  expect is_asked(tab)
  tab.click("Keep it")
  expect title(tab) == "The Bell" and dipped > 0 and stiff(tab) == dipped
  expect tab.bounding_box(css(".mark")) == mark

  // A second is a tenth of the strip.
  wait(1s)
  moved = mark.x - tab.bounding_box(css(".mark")).x
  expect moved.is_near(tab.bounding_box(css(".forecast")).width / 10.0, 0.1)
    and stiff(tab) == dipped

  tab.click("The Tulip")
  tab.click("Take it down")
  expect title(tab) == "The Tulip" and tab.texts(css("#stiff")) == ["0 of 800"]
  tab.click("The Queen")
  expect not is_asked(tab) and title(tab) == "The Queen"
}

test "a gown that's waiting behind the maker's is asked about, and Start over needs no question" {
  set_time_limit(180s)
  tab = open_page()
  make_first_dip(tab)
  dipped = stiff(tab)
  tab.click("Watch it made")
  tab.click("Dip freely")
  expect is_asked(tab)
  tab.click("Keep it")
  tab.click("Back to my gown")
  expect title(tab) == "The Bell" and dipped > 0 and stiff(tab) == dipped
  tab.click("Start over")
  expect not is_asked(tab) and title(tab) == "The Bell" and stiff(tab) == 0
}

test "another wind is asked about, and Escape keeps the gown and ends a dip that was under way" {
  tab = open_page()
  tab.click("Dip freely")
  _ = dip_the_hem(tab)
  tab.key_down("space")
  tab.click("Mistral")
  dipped = stiff(tab)
  wait(1s)
  tab.key_up("space")
  expect is_asked(tab)
  tab.press("escape")
  wait(1s)
  expect not is_asked(tab) and not is_held(tab)
  expect title(tab) == "Thermal Study" and stiff(tab) == dipped
}

test "Make another and Next are asked about, and a no leaves the portrait on show" {
  set_time_limit(120s)
  tab = open_with([stand_in(:order(:bell), 72)])
  for (button, next) in [("Make another", "The Bell"), ("Next: The Tulip", "The Tulip")] {
    dipped = dip_the_hem(tab)
    show_portrait(tab, "The Bell: 72% likeness, in 0 dips")
    tab.click(button)
    expect is_asked(tab)
    tab.press("escape")
    expect not is_asked(tab) and tab.count(css("#portrait")) == 1 and stiff(tab) == dipped
    tab.click(button)
    tab.click("Take it down")
    expect tab.count(css("dialog")) == 0 and title(tab) == next and stiff(tab) == 0
  }
}

test "a gown gives way at once if a tap left it bare, or if it's finished" {
  set_time_limit(120s)
  tab = open_page()
  hold_space(tab, 100ms)
  wait(500ms)
  tab.click("Dip freely")
  expect title(tab) == "Thermal Study"
  hold_space(tab, 6s)
  expect stiff(tab) == 800
  tab.click("The Wave")
  expect title(tab) == "The Wave" and stiff(tab) == 0
}

test "Hang it is already a yes, and takes away a question about the gown that it replaced" {
  tab = open_page()
  _ = dip_the_hem(tab)
  go_to(tab, "/#mistral-0-400")
  tab.click("The Tulip")
  expect is_asked(tab)
  tab.click("Hang it")
  expect not is_asked(tab) and title(tab) == "A Friend's Gown" and stiff(tab) == 0
  _ = dip_the_hem(tab)
}

test "the marks, the sound, the gallery and the maker's replay leave the count as it was" {
  set_time_limit(120s)
  tab = open_page()
  make_first_dip(tab)
  wait(1s)
  dipped = stiff(tab)
  expect dipped > 0
  for button in ["Marks", "Marks", "Sound", "Sound", "Gallery", "Back to the lake"] {
    tab.click(button)
    expect stiff(tab) == dipped
  }

  tab.click("Watch it made")
  tab.click("Back to my gown")
  expect stiff(tab) == dipped
}

// Says no to any question, and leaves any dialog or replay.
fn return_to_the_gown(tab: BrowserTab) {
  while tab.count(css("dialog")) > 0 { tab.press("escape") }
  if tab.count(role(:button, "Back to my gown")) > 0 { tab.click("Back to my gown") }
  wait(100ms)
}

// The buttons are read from the screen that `way_in` leads to, so a new one is tried too.
fn expect_each_button_to_keep_the_gown(tab: BrowserTab, way_in: [Str], buttons: Str) {
  dipped = stiff(tab)
  for step in way_in { tab.click(step) }
  labels = tab.texts(css(buttons)).filter(label => label != "Start over")
  return_to_the_gown(tab)
  expect dipped > 0 and not labels.is_empty()
  for label in labels {
    for step in way_in { tab.click(step) }
    tab.click(css(buttons, text: label))
    if tab.count(css("button[aria-busy=true]")) > 0 { wait(100ms) }

    // Stet dims whatever has this attribute, so nothing that's idle may have it.
    expect (label, tab.count(css("[aria-busy]:not([aria-busy=true])"))) == (label, 0)
    return_to_the_gown(tab)
    expect (label, stiff(tab)) == (label, dipped)
  }
}

test "no button but Start over takes any salt away without a yes" {
  set_time_limit(300s)
  tab = open_with([portrait_for(:bell, [(252, 354), (432, 664)])])
  _ = dip_the_hem(tab)
  on_the_page = "main button:not(dialog *, .dip)"
  expect_each_button_to_keep_the_gown(tab, [], on_the_page)
  expect_each_button_to_keep_the_gown(tab, ["Watch it made"], on_the_page)
  expect_each_button_to_keep_the_gown(tab, ["Gallery"], ".gallery button")
  expect_each_button_to_keep_the_gown(tab, ["Callers"], ".roll button")
  to_the_portrait = ["Gallery", "The Bell: 79% likeness, in 2 dips"]
  expect_each_button_to_keep_the_gown(tab, to_the_portrait, ".viewer button")

  tab.click("Dip freely")
  tab.click("Take it down")
  _ = dip_the_hem(tab)
  expect_each_button_to_keep_the_gown(tab, [], on_the_page)
}

test "nor does a key, the window, a link, or removing a portrait" {
  set_time_limit(120s)
  tab = open_with([stand_in(:order(:bell), 72)])
  dipped = dip_the_hem(tab)
  for key in ["escape", "enter", "backspace", "delete", "r"] { tab.press(key) }
  tab.hide()
  tab.show()
  tab.resize(390, 800)
  for address in ["/#nonsense", "/#caller-0", "/#caller-7", "/#mistral-0-400"] {
    go_to(tab, address)
  }

  tab.back()
  tab.back()
  tab.resize(1280, 800)
  for button in ["Gallery", "The Bell: 72% likeness, in 0 dips", "Remove from gallery", "Remove"] {
    tab.click(button)
  }

  return_to_the_gown(tab)
  expect title(tab) == "The Bell" and stiff(tab) == dipped
}
