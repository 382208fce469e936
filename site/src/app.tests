import test_tabs { BrowserTab, css, open_tab, wait }

with test_tabs

fn stiff(tab: BrowserTab) -> Int {
  tab.texts(css("#stiff"))[0].cut(' ').0.to_int() else panic("the count isn't a number")
}

test "holding Space stiffens the hem, and letting go stops it" {
  tab = open_tab("/")
  tab.set_frame_rate(10)
  wait(1s)
  expect stiff(tab) == 0
  tab.key_down("space")
  wait(1500ms)
  tab.key_up("space")
  wait(500ms)
  dipped = stiff(tab)
  wait(1s)
  expect 40 <= dipped < 400 and stiff(tab) == dipped
}
