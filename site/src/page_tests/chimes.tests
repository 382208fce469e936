// The notes that ring as the crust grows.
import test_tabs { wait }
import ../chimes { Speaker }
import ../test_helpers/samples { play, portrait_for }
import ../test_helpers/steps { hold_space, open_page, open_portrait, redo, stiff }

data FakeSpeaker { was_tapped: Bool = true }

FakeSpeaker is Speaker {
  fn is_allowed(self) -> Bool { @was_tapped }
  fn play(self, _frequency: F64) {}
}

fn notes() -> List<F64> { Speaker.play.calls.map(call => call.args.frequency) }

test "each band rings once, higher than the last" with test_tabs, Speaker = FakeSpeaker {} {
  set_time_limit(120s)
  hold_space(open_page(), 6s)
  heard = notes()
  expect heard.size == 20 and heard[0] == 220.0 and heard[5] == 440.0
  for i in 1..heard.size { expect heard[i] > heard[i - 1] }
}

test "a redone gown's kept bands ring no chimes, and the rest go on from them"
    with test_tabs, Speaker = FakeSpeaker {} {
  set_time_limit(120s)
  tab = open_portrait(portrait_for(:bell, [(252, 354), (432, 664)]))
  redo(tab)
  wait(1s)
  expect stiff(tab) == 173 and notes().is_empty()
  hold_space(tab, 5s)
  expect notes().size == 16 and notes()[1] == 440.0
}

test "with the sound off, nothing rings" with test_tabs, Speaker = FakeSpeaker {} {
  tab = open_page()
  tab.click("Sound")
  hold_space(tab, 2s)
  expect stiff(tab) > 80 and notes().is_empty()
}

// A finger doesn't count as a tap until it's lifted, and notes that are held back all sound at
// once.
test "no notes pile up during the first touch"
    with test_tabs, Speaker = FakeSpeaker { was_tapped: false } {
  tab = open_page()
  tab.finger_down("Hold to dip", 20.0, 20.0)
  wait(2s)
  expect stiff(tab) > 80 and notes().is_empty()
}
