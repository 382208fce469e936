// The page on a slow network or device, where each commission takes ten seconds to be ready.
import test_tabs { BrowserTab, css, wait }
import ../book { Delay }
import ../test_helpers/samples { portrait_for, stand_in }
import ../test_helpers/steps {
  caption, hold_space, open_page, open_portrait, open_with, stiff, title,
}

data TenSeconds {}

TenSeconds is Delay {
  fn time(self) -> Duration { 10s }
}

with test_tabs, Delay = TenSeconds {}

test "a gown that's finished before its outline is ready still gets its likeness" {
  set_time_limit(180s)
  tab = open_page()
  hold_space(tab, 8s)
  expect tab.count(css(".tile:last-child polygon")) == 0
  expect caption(tab) == "54% likeness, in 1 dip"
}

const friends_link = "/#mistral-0-400"

test "a link that's slow to open leaves the gown that was begun meanwhile, until it's asked for" {
  set_time_limit(180s)
  tab = open_page(friends_link)
  hold_space(tab, 2s)
  wait(1s)
  dipped = stiff(tab)
  wait(8s)
  expect dipped > 0 and stiff(tab) == dipped

  wait(20s)
  tab.click("Hang it")
  expect title(tab) == "A Friend's Gown" and stiff(tab) == 0
}

test "a fitting waits for an outline that isn't ready, and says so" {
  set_time_limit(120s)
  tab = open_portrait(stand_in(:caller(40), 50))
  tab.click("Fitting")
  expect tab.is_visible("Fetching the outline…") and tab.count(css(".thirds")) == 0
  wait(11s)
  expect not tab.is_visible("Fetching the outline…") and tab.count(css(".thirds dd")) == 3
}

fn begin_a_redo() -> BrowserTab {
  tab = open_with([portrait_for(:wave, [(252, 348), (420, 528), (750, 870), (1098, 1240)])])
  for button in ["Gallery", "The Wave: 91% likeness, in 4 dips", "Redo from dip"] {
    tab.click(button)
  }

  wait(1s)
  expect tab.attribute("Redo from dip", "aria-busy") == "true" and stiff(tab) == 0
  tab
}

test "a slow redo keeps its portrait on show, and hangs the dip that was chosen last" {
  set_time_limit(180s)
  tab = begin_a_redo()
  tab.type("Dip to redo from", "2")
  wait(9500ms)
  expect tab.count(css("#portrait")) == 1
  wait(600ms)
  expect tab.count(css("dialog")) == 0 and 72 <= stiff(tab) < 120
}

test "closing a portrait calls its slow redo off" {
  set_time_limit(180s)
  tab = begin_a_redo()
  for button in ["Close", "Back to the lake"] { tab.click(button) }
  wait(10s)
  expect title(tab) == "The Bell" and stiff(tab) == 0
}
