// Which gowns the page calls "by eye".
import test_tabs { BrowserTab, css, wait }
import ../test_helpers/steps {
  caption, dip_by_ticks, go_to, good_bell, hold_space, kept_portraits, make_by_ticks, open_page,
  pinched_bell, redo, stiff,
}

with test_tabs

fn qualifies(tab: BrowserTab) -> Bool {
  words = tab.texts(css(".by-eye"))
  expect words == ["This gown is by eye"] or words == ["This gown has had help"]
  words == ["This gown is by eye"]
}

test "a gown that was hung with the marks on isn't by eye, but the next one is" {
  set_time_limit(240s)
  tab = open_page()
  tab.click("Start over")
  tab.click("Marks")
  expect not qualifies(tab) and tab.has_text(css(".help"), "turn Marks off and start over")
  make_by_ticks(tab, good_bell)
  expect caption(tab) == "99% likeness, in 2 dips"

  tab.click("Make another")
  dip_by_ticks(tab, good_bell[..1])
  tab.click("Gallery")
  tab.click("Back to the lake")
  expect qualifies(tab)
  make_by_ticks(tab, good_bell[1..], start: 354)
  expect caption(tab) == "99% likeness, in 2 dips, by eye"
  expect kept_portraits().map(portrait => portrait.is_by_eye) == [false, true]
}

test "a glimpse of the marks or the maker spoils a gown at once, and Start over hangs a good one" {
  set_time_limit(240s)
  tab = open_page()
  tab.click("Marks")
  tab.click("Start over")
  for (show, hide) in [("Marks", "Marks"), ("Watch it made", "Back to my gown")] {
    dip_by_ticks(tab, good_bell[..1])
    expect qualifies(tab)
    tab.click(show)
    expect not qualifies(tab)
    tab.click(hide)
    expect not qualifies(tab)
    make_by_ticks(tab, good_bell[1..], start: 354)
    expect caption(tab) == "99% likeness, in 2 dips"
    tab.click("Close")
    tab.click("Start over")
    expect qualifies(tab)
  }
}

test "help that's shown before the first dip counts, and starting over ends a replay" {
  tab = open_page("/#caller-1")
  expect qualifies(tab)
  tab.click("Watch it made")
  expect not qualifies(tab)
  tab.click("Start over")
  expect qualifies(tab) and tab.is_visible("Watch it made")
  tab.click("Marks")
  tab.click("Start over")
  expect not qualifies(tab)
}

test "help that's shown after the last knot has set changes nothing" {
  set_time_limit(120s)
  tab = open_page("/#caller-1")
  hold_space(tab, 6s)
  expect stiff(tab) == 800
  for button in ["Marks", "Watch it made", "Back to my gown"] { tab.click(button) }
  expect qualifies(tab)
  wait(3s)
  expect caption(tab).ends_with("in 1 dip, by eye")
  tab.click("Make another")
  expect not qualifies(tab)
}

test "a friend's gown can be made by eye, and a free one can't" {
  set_time_limit(180s)
  tab = open_page()
  tab.click("Marks")
  go_to(tab, "/#mistral-0-400")
  tab.click("Start over")
  hold_space(tab, 9s)
  expect caption(tab) == "100% likeness, in 1 dip, by eye"
  tab.click("Close")
  tab.click("Dip freely")
  expect tab.count(css(".by-eye")) == 0
  hold_space(tab, 9s)
  expect caption(tab) == "Made in 1 dip"
  expect kept_portraits().map(portrait => portrait.is_by_eye) == [true, false]
}

test "a gown that keeps a dip which had help isn't by eye, however often it's redone" {
  set_time_limit(240s)
  tab = open_page()
  tab.click("Start over")
  dip_by_ticks(tab, good_bell[..1])
  tab.click("Marks")
  make_by_ticks(tab, pinched_bell[1..], start: 354)
  redo(tab)
  expect not qualifies(tab) and tab.count(css(".mark")) == 0
  make_by_ticks(tab, good_bell[1..], start: 354)
  expect caption(tab) == "99% likeness, in 2 dips" and tab.count(css(".best-by-eye")) == 0
  redo(tab)
  expect stiff(tab) == 162 and not qualifies(tab)
  tab.click("Start over")
  expect qualifies(tab)
}

test "a gown that was by eye is redone by eye, unless the marks are on" {
  set_time_limit(180s)
  tab = open_page()
  for button in ["Marks", "Start over"] { tab.click(button) }
  make_by_ticks(tab, good_bell)
  redo(tab)
  expect stiff(tab) == 162 and qualifies(tab)
  for button in ["Start over", "Marks", "Gallery", "The Bell: 99% likeness, in 2 dips, by eye"] {
    tab.click(button)
  }

  redo(tab)
  expect stiff(tab) == 162 and not qualifies(tab)
}

test "turning the marks off between two dips doesn't make a gown by eye, even once it's finished" {
  set_time_limit(120s)
  tab = open_page()
  tab.click("Start over")
  dip_by_ticks(tab, good_bell[..1])
  tab.click("Marks")
  dip_by_ticks(tab, good_bell[1..], start: 354)
  expect stiff(tab) == 800 and not qualifies(tab)
  wait(2500ms)
  expect caption(tab) == "99% likeness, in 2 dips"
  tab.click("Close")
  expect not qualifies(tab)
}
