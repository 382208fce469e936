// Notices are in sight and keep off the controls, whatever the shape of the window.
import test_tabs { BoundingBox, BrowserTab, css, wait }
import ../test_helpers/layout { expect_the_controls_in_sight, holds, windows }
import ../test_helpers/samples { portrait_for }
import ../test_helpers/steps {
  go_to, make_by_ticks, open_page, open_with, pinched_bell, stiff, title,
}

with test_tabs

// The page's toasts, and any notice that Stet draws by itself.
fn notices(tab: BrowserTab) -> List<BoundingBox> { tab.bounding_boxes(css(".toast, #notices p")) }

fn are_notices_well_placed(tab: BrowserTab, width: Int, height: Int) -> Bool {
  window = BoundingBox { x: 0.0, y: 0.0, width: F64(width), height: F64(height) }
  controls = tab.bounding_boxes(css(".dip, .forecast, .notes header button"))
  boxes = notices(tab)
  for i, box in boxes {
    if not holds(window, box) or (controls + boxes[..i]).any(other => other.overlaps(box)) {
      return false
    }
  }

  true
}

fn offer_a_friends_gown(tab: BrowserTab) {
  tab.click("Start over")
  make_by_ticks(tab, [(252, 354)])
  go_to(tab, "/#thermal-252-354-750-980")
  expect tab.is_visible("Hang it") and stiff(tab) == 173
}

test "on a phone, a touch that's meant to dip doesn't take a link's offer" {
  set_time_limit(180s)
  tab = open_page()
  tab.resize(667, 375)
  offer_a_friends_gown(tab)
  for (width, height) in [(844, 390), (932, 430), (375, 667), (360, 640), (1366, 768), (667, 375)] {
    tab.resize(width, height)
    expect are_notices_well_placed(tab, width, height)
    expect_the_controls_in_sight(tab, height)
  }

  button = tab.bounding_box("Hold to dip")
  tab.finger_down("Hold to dip", 549.0 - button.x, 316.0 - button.y)
  wait(3s)
  tab.finger_up()
  expect title(tab) == "The Bell" and stiff(tab) > 173
  tab.tap("Hang it")
  expect title(tab) == "A Friend's Gown" and stiff(tab) == 0
}

test "on a phone, Link copied keeps off Close, and then off the next gown's controls" {
  set_time_limit(180s)
  tab = open_page()
  tab.resize(844, 390)
  tab.click("Start over")
  make_by_ticks(tab, pinched_bell)
  for button in ["Send as a commission", "Make another"] {
    tab.click(button)
    expect tab.has_text(css(".toast"), "Link copied.") and are_notices_well_placed(tab, 844, 390)
  }
}

// The windows in which a notice is out of sight or in the way, at any of these distances down.
fn crowded_windows(tab: BrowserTab, scrolled: Str, steps: [F64]) -> List<(Int, Int)> {
  windows().filter(((width, height)) => {
    tab.resize(width, height)
    var is_crowded = not are_notices_well_placed(tab, width, height)
    for step in steps + [-5000.0] {
      tab.scroll_by(css(scrolled), 0.0, step)
      if not are_notices_well_placed(tab, width, height) { is_crowded = true }
    }

    is_crowded
  })
}

// One of these is Stet's own notice, that the choice of sound couldn't be saved.
fn open_with_a_pile_of_notices() -> BrowserTab {
  tab = open_with([portrait_for(:bell, [(252, 354), (432, 664)])])
  offer_a_friends_gown(tab)
  tab.set_storage_full(true)
  for button in ["Sound", "Gallery", "The Bell: 79% likeness, in 2 dips", "Fitting"] {
    tab.click(button)
  }

  wait(200ms)
  for _ in 0..3 { tab.press_in("Send as a commission", "enter") }
  expect notices(tab).size == 5
  tab
}

test "in any window, however it's scrolled, notices are in sight and clear of a portrait's Close" {
  set_time_limit(600s)
  tab = open_with_a_pile_of_notices()
  expect crowded_windows(tab, ".notes header button", [2000.0]) == []
}

test "in any window, however it's scrolled, notices are in sight and clear of the controls" {
  set_time_limit(600s)
  tab = open_with_a_pile_of_notices()
  for _ in 0..2 { tab.press("escape") }
  expect tab.count(css("dialog")) == 0 and notices(tab).size == 5
  expect crowded_windows(tab, ".dip", [130.0, 130.0, 130.0]) == []
}
