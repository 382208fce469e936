// Steps and questions that the page tests share.
import test_tabs { BrowserTab, css, open_blank_tab, wait }

// Ten frames a second are the fewest at which the gown keeps time, and each is six ticks.
pub fn open_page(address: Str = "/") -> BrowserTab {
  tab = open_blank_tab()
  tab.set_frame_rate(10)
  tab.visit(address)
  wait(200ms)
  tab
}

pub fn hold_space(tab: BrowserTab, time: Duration) {
  tab.key_down("space")
  wait(time)
  tab.key_up("space")
}

pub fn stiff(tab: BrowserTab) -> Int {
  tab.texts(css("#stiff"))[0].cut(' ').0.to_int() else panic("the count isn't a number")
}

pub fn likeness(tab: BrowserTab) -> Int {
  tab.texts(css("#likeness"))[0].cut('%').0.to_int() else panic("the likeness isn't a number")
}

pub fn is_held(tab: BrowserTab) -> Bool { tab.attribute("Hold to dip", "aria-pressed") == "true" }
