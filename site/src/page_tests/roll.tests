// The list of finished callers, which the Callers button opens.
import json
import test_tabs { BrowserTab, css, wait }
import ../portrait { stars_text }
import ../scores { Score }
import ../test_helpers/steps {
  go_to, hold_space, is_asked, likeness, make_first_dip, open_page, stiff, title,
}

with test_tabs

fn offered(tab: BrowserTab) -> List<Text> { tab.texts(css(".offer button")) }
fn listed(tab: BrowserTab) -> List<Text> { tab.texts(css(".finished tbody td")) }

// Finishes the gown in one dip and removes its portrait, and returns its likeness.
fn finish_and_remove(tab: BrowserTab) -> Int {
  hold_space(tab, 9s)
  for button in ["Remove from gallery", "Remove"] { tab.click(button) }
  wait(100ms)
  likeness(tab)
}

test "the finished callers are listed after their portraits have gone, and the next is offered" {
  set_time_limit(180s)
  tab = open_page()
  tab.click("Callers")
  expect offered(tab) == ["Caller 1"] and tab.count(css(".finished")) == 0
  tab.click("Caller 1")
  first = finish_and_remove(tab)
  go_to(tab, "/#caller-3")
  tab.click("Marks")
  third = finish_and_remove(tab)

  tab.reload()
  wait(200ms)
  tab.click("Callers")
  expect offered(tab) == ["Caller 2"] and first != third
  expect listed(tab) == [
    "Caller 1", "{stars_text(first)} {first}%", "{first}%",
    "Caller 3", "{stars_text(third)} {third}%", "",
  ]

  tab.click("Caller 1")
  expect title(tab) == "Caller 1" and tab.count(css("dialog")) == 0
}

test "a caller is asked about before it replaces a half-made gown, and meanwhile the wind waits" {
  set_time_limit(120s)
  tab = open_page()
  make_first_dip(tab)
  wait(1s)
  (dipped, gusts) = (stiff(tab), tab.attribute(css(".gust:first-child"), "style"))
  tab.key_down("space")
  tab.click("Callers")
  wait(2s)
  tab.click("Caller 1")
  expect is_asked(tab)
  tab.click("Keep it")
  tab.click("Back to the lake")
  expect tab.attribute(css(".gust:first-child"), "style") == gusts
  wait(1s)
  expect tab.attribute(css(".gust:first-child"), "style") != gusts
  expect title(tab) == "The Bell" and dipped > 0 and stiff(tab) == dipped
}

test "choosing the caller that's in hand goes back to its gown" {
  tab = open_page("/#caller-1")
  hold_space(tab, 1500ms)
  tab.click("Callers")
  tab.click(css(".offer button"))
  expect tab.count(css("dialog")) == 0 and stiff(tab) > 0
}

test "once all 999 are finished none is offered, and the last can be reached on a small phone" {
  set_time_limit(960s)
  tab = open_page()
  tab.hide()
  for caller in 1..=999 {
    score = Score { job: :caller(caller), likeness: caller % 100, is_by_eye: caller == 999 }
    tab.store_file("salt-dress-scores/{score.key()}", json.encode(score).bytes)
  }

  tab.show()
  tab.resize(320, 568)
  tab.reload()
  wait(500ms)
  tab.click("Callers")
  expect tab.texts(css(".offer")) == ["Every caller has been served."]
  expect not tab.overflows_horizontally(css(".roll, .finished"))
  tab.scroll_by(css(".finished"), 0.0, 100_000.0)
  wait(200ms)
  expect listed(tab).reversed()[..3] == ["99%", "★★★ 99%", "Caller 999"]
}
