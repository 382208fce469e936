// Making room on a device that's full. A test's device stays full until the test says otherwise.
import test_tabs { BrowserTab, wait }
import ./fitting { portrait_for }
import ./portrait { portrait_of }
import ./sitting { Sitting }
import ./steps {
  bests, hold_space, kept_portraits, labels, make_by_ticks, open_page, remove, store_portraits,
}
import ./wind { Wind }

with test_tabs

const unsaved = "Your changes couldn't be saved on this device."
const refusal = "This portrait stays, since its stars couldn't be saved without it."

fn kept_titles() -> List<Text> { kept_portraits().map(portrait => portrait.job.title()) }

// Three free gowns are saved, and a fourth is waiting.
fn open_with_a_fourth_waiting() -> BrowserTab {
  tab = open_page()
  winds = [Wind.crosswind, :bellows, :mistral]
  store_portraits(tab, List.filled_by(3, i => {
    portrait_of(Sitting(:thermal), :free(winds[i]), none, Moment.epoch() + 1s * i)
  }))

  tab.set_storage_full(true)
  tab.click("Dip freely")
  hold_space(tab, 6s)
  tab.click("Start over")
  expect tab.is_visible(unsaved)
  tab
}

test "a removal lasts, though there's still no room for a new portrait" {
  set_time_limit(180s)
  tab = open_with_a_fourth_waiting()
  remove(tab, "Crosswind Study: Made in 0 dips")
  expect labels(tab).size == 3 and tab.is_visible(unsaved)
  tab.reload()
  expect tab.browser_messages() == ["Leave site?"]
  expect kept_titles() == ["Bellows Study", "Mistral Study"]
}

test "once removals have made room, the portrait that was waiting is saved, with no reload" {
  set_time_limit(180s)
  tab = open_with_a_fourth_waiting()
  for wind in ["Crosswind", "Bellows", "Mistral"] {
    remove(tab, "{wind} Study: Made in 0 dips")
    if wind != "Mistral" { tab.click("Back to the lake") }
  }

  // A browser may take a moment to count the room that has been made.
  wait(2s)
  tab.set_storage_full(false)
  wait(8s)
  expect not tab.is_visible(unsaved)
  tab.reload()
  expect tab.browser_messages().is_empty() and kept_titles() == ["Thermal Study"]
}

test "while a new best is unsaved, only the portrait that holds it is refused" {
  set_time_limit(180s)
  tab = open_page()
  tulip = portrait_for(:tulip, [(430, 525), (760, 995)])
  store_portraits(tab, [portrait_for(:bell, [(252, 354), (750, 980)]), tulip])
  tab.reload()
  tab.set_storage_full(true)
  tab.click("The Queen")
  make_by_ticks(tab, [(6, 480)])
  tab.click("Close")

  for label in ["The Bell: 99% likeness, in 2 dips", "The Tulip: {tulip.caption()}"] {
    remove(tab, label)
    wait(3s)
    expect not tab.is_visible(refusal) and not labels(tab).has(label)
    tab.click("Back to the lake")
  }

  remove(tab, "The Queen: 79% likeness, in 1 dip")
  wait(3s)
  expect tab.is_visible(refusal) and labels(tab) == ["The Queen: 79% likeness, in 1 dip"]
  tab.reload()
  expect kept_titles().is_empty() and bests(tab)[0] == "★★★ 99%"
}
