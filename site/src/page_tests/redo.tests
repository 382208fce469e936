// Redoing a gown from one of its dips, as the page shows it. A last dip is held on to the end of
// the frame in which the gown is finished.
import test_tabs { BrowserTab, css, wait }
import ../orders { recording_of }
import ../portrait { Portrait }
import ../recording { Dip }
import ../test_helpers/samples { portrait_for }
import ../test_helpers/steps {
  advice, caption, is_asked, kept_portraits, link_code, make_by_ticks, open_page, open_portrait,
  open_with, pinched_bell, redo, show_portrait, shows_marks, stiff, title,
}

with test_tabs

// The dips that the portrait offers, and the one that's chosen.
fn offer(tab: BrowserTab) -> Text {
  "{tab.texts(css(".redo option")).join(" ")}: {tab.value("Dip to redo from")}"
}

test "a Bell keeps its good hem, the marks lead on from it, and both portraits are kept" {
  set_time_limit(240s)
  tab = open_page()
  tab.click("Start over")
  make_by_ticks(tab, pinched_bell)
  expect caption(tab) == "79% likeness, in 2 dips" and offer(tab) == "2: 2"

  redo(tab)
  expect tab.count(css("dialog")) == 0 and title(tab) == "The Bell" and stiff(tab) == 162
  expect tab.texts(css(".blowing, .mark")) == ["Updraft", "Dip 2"]
  expect advice(tab) == "Dip 2 of 2: wait for the gold mark"
  wait(1s)
  expect stiff(tab) == 173 and advice(tab) == "Dip 2 of 2: wait for the gold mark"
  make_by_ticks(tab, [(750, 984)], start: 414)
  expect caption(tab) == "99% likeness, in 2 dips" and link_code(tab) == "thermal-252-354-750-980"
  expect tab.texts(css(".best"))[0] == "★★★ 99%"

  tab.close()
  expect kept_portraits().map(portrait => Portrait { ..portrait, made: Moment.epoch() }) == [
    portrait_for(:bell, [(252, 354), (432, 664)]),
    portrait_for(:bell, [(252, 354), (750, 980)]),
  ]
}

test "after a reload the same dip makes the very same gown, and Start over hangs a bare one" {
  set_time_limit(240s)
  tab = open_page()
  tab.click("Start over")
  make_by_ticks(tab, pinched_bell)
  tab.reload()
  show_portrait(tab, "The Bell: 79% likeness, in 2 dips")
  redo(tab)
  make_by_ticks(tab, pinched_bell[1..], start: 354)
  redo(tab)
  expect stiff(tab) == 162
  tab.click("Start over")
  expect stiff(tab) == 0

  tab.close()
  [first, second] = kept_portraits() else panic("there aren't two portraits")
  expect second.made > first.made and Portrait { ..second, made: first.made } == first
}

test "a Wave can be redone from any dip but its first, and so can the gown that that makes" {
  set_time_limit(240s)
  tab = open_page()
  tab.click("The Wave")
  make_by_ticks(tab, [(252, 348), (420, 528), (750, 870), (1098, 1242)])
  for (dip, panels) in [("2", 72), ("3", 280), ("4", 508)] {
    expect caption(tab) == "91% likeness, in 4 dips" and offer(tab) == "2 3 4: 4"
    tab.type("Dip to redo from", dip)
    redo(tab)
    if dip != "2" { tab.click("Take it down") }
    expect title(tab) == "The Wave" and stiff(tab) == panels
    if dip != "4" { show_portrait(tab, "The Wave: 91% likeness, in 4 dips") }
  }

  make_by_ticks(tab, [(930, 1068)], start: 870)
  expect caption(tab) == "94% likeness, in 4 dips" and offer(tab) == "2 3 4: 4"
}

test "a redo asks before taking down a half-made gown, and a caller's turns the marks off" {
  set_time_limit(240s)
  tab = open_page("/#caller-1")
  tab.click("Start over")
  make_by_ticks(tab, [(444, 564), (792, 1008)])
  expect caption(tab) == "80% likeness, in 2 dips, by eye"
  tab.click("Close")
  tab.click("The Bell")
  make_by_ticks(tab, [(252, 354)])
  show_portrait(tab, "Caller 1: 80% likeness, in 2 dips, by eye")
  redo(tab)
  expect is_asked(tab)
  tab.click("Keep it")
  expect title(tab) == "The Bell" and stiff(tab) == 173 and shows_marks(tab)

  redo(tab)
  tab.click("Take it down")
  expect title(tab) == "Caller 1" and stiff(tab) == 240 and advice(tab) == "Dip in: Lull, Breath"
  make_by_ticks(tab, [(624, 858)], start: 564)
  expect caption(tab) == "99% likeness, in 2 dips, by eye"
  tab.click("Close")
  tab.click("Callers")
  expect tab.texts(css(".finished td")) == ["Caller 1", "★★★ 99%", "99%"]
}

test "a free gown is redone in its own wind, and is half-made from the start" {
  set_time_limit(180s)
  tab = open_page()
  tab.click("Dip freely")
  tab.click("Tempest")
  make_by_ticks(tab, [(240, 330), (420, 690)])
  for button in ["Close", "The Bell"] { tab.click(button) }
  show_portrait(tab, "Tempest Study: Made in 2 dips")
  redo(tab)
  expect title(tab) == "Tempest Study" and stiff(tab) == 52 and tab.count(css("#likeness")) == 0
  tab.click("The Tulip")
  expect is_asked(tab)
}

test "a redone gown whose kept dip never reached the water gives way at once" {
  set_time_limit(120s)
  tab = open_portrait(portrait_for(:bell, [(30, 36), (252, 547)]))
  redo(tab)
  wait(1s)
  expect tab.count(css("dialog")) == 0 and stiff(tab) == 0
  expect advice(tab) == "Dip 1 of 2: wait for the gold mark"
  make_by_ticks(tab, [(252, 552)], start: 96)
  expect link_code(tab) == "thermal-30-36-252-547"

  redo(tab)
  tab.click("The Tulip")
  expect not is_asked(tab) and title(tab) == "The Tulip"
}

test "a gown that took one dip, or is too long for a link, can't be redone" {
  set_time_limit(120s)
  bell = portrait_for(:bell, [(252, 354), (432, 664)])
  for (dips, is_offered) in [
    ([Dip { from: 252, to: 550 }][..], false),
    ([Dip { from: 252, to: 354 }, Dip { from: 10_570, to: 10_801 }][..], false),
    ([Dip { from: 252, to: 354 }, Dip { from: 10_570, to: 10_800 }][..], true),
  ] {
    var portrait = copy bell
    portrait.recording.dips = dips
    tab = open_portrait(portrait)
    expect tab.is_visible("Make another") and tab.is_visible("Redo from dip") == is_offered
    tab.close()
  }
}

test "an earlier version's Bell is redone with the long wait that it had" {
  set_time_limit(180s)
  tab = open_portrait(portrait_for(:bell, [(1782, 1884), (1962, 2194)]))
  redo(tab)
  expect stiff(tab) == 162
  make_by_ticks(tab, [(2280, 2514)], start: 1884)
  expect caption(tab) == "99% likeness, in 2 dips"
  expect link_code(tab) == "thermal-1782-1884-2280-2510"
}

test "a friend's gown is redone to its own outline, and a redo ends the maker's replay" {
  set_time_limit(180s)
  pinched = portrait_for(:bell, [(252, 354), (432, 664)])
  tab = open_with([Portrait { ..pinched, job: :sent(recording_of(:bell)) }])
  tab.click("Watch it made")
  show_portrait(tab, "A Friend's Gown: 79% likeness, in 2 dips")
  redo(tab)
  expect title(tab) == "A Friend's Gown" and stiff(tab) == 162
  make_by_ticks(tab, [(750, 984)], start: 354)
  expect caption(tab) == "99% likeness, in 2 dips"
}

test "the time of the kept dips counts toward a link's limits" {
  set_time_limit(720s)
  tab = open_portrait(portrait_for(:bell, [(252, 354), (10_440, 10_500), (10_530, 10_800)]))
  redo(tab)
  make_by_ticks(tab, [(10_740, 11_040)], start: 10_500)
  expect caption(tab).ends_with("in 3 dips") and not tab.is_visible("Redo from dip")
  expect link_code(tab) == ""
  expect tab.has_text(css(".toast"), "Only a gown that took under 3 minutes fits in a link.")
}

// Once any button has had to wait, Stet dims whatever has aria-busy, even if that's "false".
test "Redo from dip isn't dimmed by sending a link or downloading, nor on the next portrait" {
  set_time_limit(120s)
  tab = open_portrait(portrait_for(:bell, [(252, 354), (432, 664)]))
  for button in ["Send as a commission", "Download picture"] {
    tab.click(button)
    wait(500ms)
    expect tab.attribute("Redo from dip", "aria-busy") is none
  }

  for button in ["Close", "The Bell: 79% likeness, in 2 dips"] { tab.click(button) }
  expect tab.attribute("Redo from dip", "aria-busy") is none
  tab.click("Redo from dip")
  expect tab.attribute("Redo from dip", "aria-busy") == "true"
}
