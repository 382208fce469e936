// Steps and questions that the page tests share.
import json
import test_tabs { BrowserTab, css, open_blank_tab, wait }
import ../portrait { Portrait }

// Ten frames a second are the fewest at which the gown keeps time, and each is six ticks.
pub fn open_page(address: Str = "/", frame_rate: Int = 10) -> BrowserTab {
  tab = open_blank_tab()
  tab.set_frame_rate(frame_rate)
  tab.visit(address)
  wait(200ms)
  tab
}

pub fn hold_space(tab: BrowserTab, time: Duration) {
  tab.key_down("space")
  wait(time)
  tab.key_up("space")
}

// The two dips that make the Bell, each after its wait. A round of its wind is 8.5 seconds.
pub fn make_first_dip(tab: BrowserTab) {
  wait(4s)
  hold_space(tab, 1700ms)
}

pub fn make_second_dip(tab: BrowserTab) {
  wait(6600ms)
  hold_space(tab, 4200ms)
}

pub fn stiff(tab: BrowserTab) -> Int {
  tab.texts(css("#stiff"))[0].cut(' ').0.to_int() else panic("the count isn't a number")
}

pub fn likeness(tab: BrowserTab) -> Int {
  tab.texts(css("#likeness"))[0].cut('%').0.to_int() else panic("the likeness isn't a number")
}

pub fn is_held(tab: BrowserTab) -> Bool { tab.attribute("Hold to dip", "aria-pressed") == "true" }

// The portraits that are on the browser's disk, from the oldest to the newest. A test can't list
// the files there, so a new tab's gallery names them.
pub fn kept_portraits() -> List<Portrait> {
  tab = open_page()
  tab.click("Gallery")
  kept = List.filled_by(tab.count(css(".wall button")), i => {
    id = tab.attribute(css(".wall button:nth-child({i + 1})"), "data-id") else panic("it has no id")
    file = tab.stored_file("salt-dress-portraits/{id}") else panic("it isn't on the disk")
    json.try_decode<Portrait>(file.text()) else panic("it can't be read")
  })

  tab.close()
  kept.reversed()
}

pub fn store_portraits(tab: BrowserTab, portraits: List<Portrait>) {
  for i, portrait in portraits {
    tab.store_file("salt-dress-portraits/{i}", json.encode(portrait).bytes)
  }

  wait(100ms)
}

pub fn remove(tab: BrowserTab, label: Str) {
  for button in ["Gallery", label, "Remove from gallery", "Remove"] { tab.click(button) }
  wait(100ms)
}

pub fn bests(tab: BrowserTab) -> List<Text> { tab.texts(css(".best")) }

pub fn labels(tab: BrowserTab) -> List<Text> { tab.texts(css(".wall .sr-only")) }

pub fn title(tab: BrowserTab) -> Text { tab.texts(css(".brief h2"))[0] }

pub fn is_asked(tab: BrowserTab) -> Bool { tab.is_visible("Take down your half-made gown?") }

pub fn go_to(tab: BrowserTab, address: Str) {
  tab.visit(address)
  wait(200ms)
}

pub fn shows_marks(tab: BrowserTab) -> Bool { tab.attribute("Marks", "aria-pressed") == "true" }

// Dips a gown that has just been hung, from and to these ticks, and waits for its portrait. Each
// tick has to be a whole number of frames. A redone gown's ticks go on from `start`.
pub fn make_by_ticks(tab: BrowserTab, dips: [(Int, Int)], start: Int = 0) {
  var now = start
  for (from, to) in dips {
    wait(1s * from / 60 - 1s * now / 60)
    hold_space(tab, 1s * to / 60 - 1s * from / 60)
    now = to
  }

  wait(2500ms)
}

// The last dip of each is held on to the end of the frame in which the gown is finished.
pub const good_bell = [(252, 354), (750, 984)]
pub const poor_bell = [(30, 120), (150, 420)]

// In a test, the worker that plays the kept dips takes 10 ms. Each wait ends with a frame, so the
// last is too short for the new gown to play a tick.
pub fn redo(tab: BrowserTab) {
  tab.click("Redo from dip")
  wait(9ms)
  wait(1ms)
}
