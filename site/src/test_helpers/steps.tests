// Steps and questions that the page tests share.
import json
import test_tabs { BrowserTab, css, open_blank_tab, wait }
import ../portrait { Portrait }
import ./samples { stand_in }

// Ten frames a second are the fewest at which the gown keeps time, and each is six ticks.
pub fn open_page(address: Str = "/", frame_rate: Int = 10) -> BrowserTab {
  tab = open_blank_tab()
  tab.set_frame_rate(frame_rate)
  go_to(tab, address)
  tab
}

pub fn go_to(tab: BrowserTab, address: Str) {
  tab.visit(address)
  wait(200ms)
}

pub fn title(tab: BrowserTab) -> Text { only_text(tab, ".brief h2") }
pub fn advice(tab: BrowserTab) -> Text { only_text(tab, ".advice") }
pub fn caption(tab: BrowserTab) -> Text { only_text(tab, ".caption") }

fn only_text(tab: BrowserTab, part: Str) -> Text {
  [text] = tab.texts(css(part)) else panic("there isn't just one {part}")
  text
}

pub fn stiff(tab: BrowserTab) -> Int {
  only_text(tab, "#stiff").cut(' ').0.to_int() else panic("the count isn't a number")
}

pub fn likeness(tab: BrowserTab) -> Int {
  only_text(tab, "#likeness").cut('%').0.to_int() else panic("the likeness isn't a number")
}

pub fn bests(tab: BrowserTab) -> List<Text> { tab.texts(css(".best")) }
pub fn bests_by_eye(tab: BrowserTab) -> List<Text> { tab.texts(css(".best-by-eye")) }
pub fn labels(tab: BrowserTab) -> List<Text> { tab.texts(css(".wall .sr-only")) }

pub fn is_held(tab: BrowserTab) -> Bool { tab.attribute("Hold to dip", "aria-pressed") == "true" }
pub fn shows_marks(tab: BrowserTab) -> Bool { tab.attribute("Marks", "aria-pressed") == "true" }
pub fn is_asked(tab: BrowserTab) -> Bool { tab.is_visible("Take down your half-made gown?") }

// The last dip of each is held on to the end of the frame in which the gown is finished.
pub const good_bell = [(252, 354), (750, 984)]
pub const pinched_bell = [(252, 354), (432, 666)]
pub const poor_bell = [(30, 120), (150, 420)]

pub fn hold_space(tab: BrowserTab, time: Duration) {
  tab.key_down("space")
  wait(time)
  tab.key_up("space")
}

// Dips from and to these ticks, each of which has to be a whole number of frames. `start` is the
// tick that the gown is at now.
pub fn dip_by_ticks(tab: BrowserTab, dips: [(Int, Int)], start: Int = 0) {
  var now = start
  for (from, to) in dips {
    wait(1s * from / 60 - 1s * now / 60)
    hold_space(tab, 1s * to / 60 - 1s * from / 60)
    now = to
  }
}

// Dips in the same way, and then waits for the portrait.
pub fn make_by_ticks(tab: BrowserTab, dips: [(Int, Int)], start: Int = 0) {
  dip_by_ticks(tab, dips, start: start)
  wait(2500ms)
}

// The good Bell's two dips, on a page that has just been opened, and so has played 12 ticks. The
// second is held on until the gown is on its way out.
pub fn make_first_dip(tab: BrowserTab) { dip_by_ticks(tab, [(252, 354)], start: 12) }
pub fn make_second_dip(tab: BrowserTab) { dip_by_ticks(tab, [(750, 1002)], start: 354) }

// The portraits that are on the browser's disk, from the oldest to the newest. A test can't list
// the files there, so a new tab's gallery names them.
pub fn kept_portraits() -> List<Portrait> {
  tab = open_page()
  tab.click("Gallery")
  kept = List.filled_by(tab.count(css(".wall button")), i => {
    id = tab.attribute(css(".wall button:nth-child({i + 1})"), "data-id") else panic("it has no id")
    file = tab.stored_file("salt-dress-portraits/{id}") else panic("it isn't on the disk")
    json.try_decode<Portrait>(file.text()) else panic("it can't be read")
  })

  tab.close()
  kept.reversed()
}

pub fn store_portraits(tab: BrowserTab, portraits: List<Portrait>) {
  for i, portrait in portraits {
    tab.store_file("salt-dress-portraits/{i}", json.encode(portrait).bytes)
  }

  wait(100ms)
}

// Opens the page with these portraits already kept.
pub fn open_with(portraits: List<Portrait>) -> BrowserTab {
  tab = open_page()
  store_portraits(tab, portraits)
  tab
}

// Opens the page with this portrait kept, and on show.
pub fn open_portrait(portrait: Portrait) -> BrowserTab {
  tab = open_with([portrait])
  show_portrait(tab, "{portrait.job.title()}: {portrait.caption()}")
  tab
}

pub fn show_portrait(tab: BrowserTab, label: Str) {
  tab.click("Gallery")
  tab.click(label)
}

pub fn remove(tab: BrowserTab, label: Str) {
  show_portrait(tab, label)
  for button in ["Remove from gallery", "Remove"] { tab.click(button) }
  wait(100ms)
}

pub fn toggle_fitting(tab: BrowserTab) {
  tab.click("Fitting")
  wait(200ms)
}

pub fn download_picture(tab: BrowserTab) {
  tab.click("Download picture")
  wait(500ms)
}

// Presses "Send as a commission", and returns what's after the link's #, or "" if there's no link.
pub fn link_code(tab: BrowserTab) -> Text {
  tab.click("Send as a commission")
  (tab.copied() else "").cut('#').1 else ""
}

// In a test, the worker that plays the kept dips takes 10 ms. Each wait ends with a frame, so the
// last is too short for the new gown to play a tick.
pub fn redo(tab: BrowserTab) {
  tab.click("Redo from dip")
  wait(9ms)
  wait(1ms)
}

// An earlier version saved portraits and no scores. With no room, this one can't put a score back.
pub fn open_with_an_old_bell(is_storage_full: Bool) -> BrowserTab {
  tab = open_with([stand_in(:order(:bell), 99), stand_in(:free(:mistral), none, second: 1)])
  tab.set_storage_full(true)
  tab.store_file("salt-dress-scores/bell-99", none)
  wait(100ms)
  expect tab.stored_file("salt-dress-scores/bell-99") is none
  tab.set_storage_full(is_storage_full)
  tab.reload()
  tab
}
