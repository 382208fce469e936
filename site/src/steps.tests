// Steps and questions that the page tests share.
import json { Json }
import test_tabs { BrowserTab, css, open_blank_tab, wait }
import ./portrait { Portrait }

// Ten frames a second are the fewest at which the gown keeps time, and each is six ticks.
pub fn open_page(address: Str = "/", frame_rate: Int = 10) -> BrowserTab {
  tab = open_blank_tab()
  tab.set_frame_rate(frame_rate)
  tab.visit(address)
  wait(200ms)
  tab
}

pub fn hold_space(tab: BrowserTab, time: Duration) {
  tab.key_down("space")
  wait(time)
  tab.key_up("space")
}

pub fn stiff(tab: BrowserTab) -> Int {
  tab.texts(css("#stiff"))[0].cut(' ').0.to_int() else panic("the count isn't a number")
}

pub fn likeness(tab: BrowserTab) -> Int {
  tab.texts(css("#likeness"))[0].cut('%').0.to_int() else panic("the likeness isn't a number")
}

pub fn is_held(tab: BrowserTab) -> Bool { tab.attribute("Hold to dip", "aria-pressed") == "true" }

data Stored { portraits: List<Portrait> }
Stored is Json

// The portraits that the browser has saved, from the oldest to the newest.
pub fn kept_portraits(tab: BrowserTab) -> List<Portrait> {
  saved = tab.stored(:local, "salt-dress-album") else return []
  (json.try_decode<Stored>(saved) else panic("the album can't be read")).portraits
}

pub fn store_portraits(tab: BrowserTab, portraits: List<Portrait>) {
  tab.store(:local, "salt-dress-album", json.encode(Stored { portraits }))
}
