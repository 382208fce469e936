// Each commission's best likeness, overall and by eye.
import test_tabs { css, wait }
import ../orders { Order }
import ../test_helpers/samples { stand_in }
import ../test_helpers/steps {
  bests, bests_by_eye, caption, good_bell, hold_space, kept_portraits, likeness, make_by_ticks,
  open_page, open_with, open_with_an_old_bell, poor_bell, remove, store_portraits,
}

with test_tabs

test "each commission shows its own best likeness" {
  tab = open_with([
    stand_in(:order(:bell), 71),
    stand_in(:order(:bell), 95, second: 1),
    stand_in(:order(:bell), 40, second: 2),
    stand_in(:order(:queen), 85, second: 3),
  ])
  expect bests(tab) == ["★★★ 95%", "☆☆☆", "★★☆ 85%", "☆☆☆", "☆☆☆", "☆☆☆"]
}

test "stars outlast their portrait, a reload and a worse gown" {
  set_time_limit(180s)
  tab = open_with_an_old_bell(false)
  remove(tab, "The Bell: 99% likeness, in 0 dips")
  tab.click("Back to the lake")
  remove(tab, "Mistral Study: Made in 0 dips")
  tab.reload()
  tab.click("Gallery")
  expect tab.count(css(".bare")) == 1 and bests(tab)[..2] == ["★★★ 99%", "☆☆☆"]

  tab.click("Back to the lake")
  tab.click("Start over")
  wait(500ms)
  hold_space(tab, 1500ms)
  wait(500ms)
  hold_space(tab, 7s)
  expect caption(tab) == "61% likeness, in 2 dips"
  expect bests(tab)[..2] == ["★★★ 99%", "☆☆☆"]
  tab.reload()
  expect bests(tab)[..2] == ["★★★ 99%", "☆☆☆"]
}

test "two tabs that finish the same commission at once both keep the better likeness" {
  set_time_limit(180s)
  (first, second) = (open_page(), open_page())
  first.click("Start over")
  wait(3s)
  second.click("Start over")
  first.key_down("space")
  second.key_down("space")
  wait(9s)
  scores = [likeness(first), likeness(second)]
  expect scores[0] != scores[1]
  for tab in [first, second] {
    tab.click("Remove from gallery")
    tab.click("Remove")
  }

  wait(200ms)
  second.reload()
  best = "The Bell, best {max(scores[0], scores[1])}%"
  expect kept_portraits().is_empty() and first.is_visible(best) and second.is_visible(best)
}

test "each best is the highest that was ever earned, whatever another tab keeps or removes" {
  tab = open_page()
  for (order, earned, shown) in [
    (Order.bell, 0, ["☆☆☆ 0%", "☆☆☆"]),
    (:bell, 85, ["★★☆ 85%", "☆☆☆"]),
    (:tulip, 70, ["★★☆ 85%", "★☆☆ 70%"]),
    (:bell, 84, ["★★☆ 85%", "★☆☆ 70%"]),
    (:tulip, 100, ["★★☆ 85%", "★★★ 100%"]),
  ] {
    store_portraits(tab, [stand_in(:order(order), earned)])
    tab.store_file("salt-dress-portraits/0", none)
    wait(100ms)
    expect bests(tab)[0] == shown[0] and bests(tab)[1] == shown[1]
  }
}

test "a best by eye stands beside the overall best, in each tab, and outlasts its portrait" {
  set_time_limit(240s)
  tab = open_page()
  tab.click("Start over")
  make_by_ticks(tab, good_bell)
  expect bests(tab)[0] == "★★★ 99%" and bests_by_eye(tab).is_empty()
  for button in ["Close", "Marks", "Start over"] { tab.click(button) }
  make_by_ticks(tab, poor_bell)
  tab.click("Close")

  second = open_page()
  for label in ["The Bell: 61% likeness, in 2 dips, by eye", "The Bell: 99% likeness, in 2 dips"] {
    expect bests(second)[0] == "★★★ 99%" and bests_by_eye(second) == ["61% by eye"]
    remove(tab, label)
    tab.click("Back to the lake")
  }

  tab.reload()
  expect kept_portraits().is_empty() and bests(tab)[0] == "★★★ 99%"
  expect bests_by_eye(tab) == ["61% by eye"] and tab.is_visible("The Bell, best 99%, 61% by eye")
}

test "a gown that's by eye counts overall too, and a worse one lowers neither best" {
  tab = open_page()
  for (earned, best) in [(40, "40%"), (60, "60%"), (50, "60%")] {
    store_portraits(tab, [stand_in(:order(:bell), earned, is_by_eye: true)])
    tab.store_file("salt-dress-portraits/0", none)
    wait(100ms)
    expect bests(tab)[0] == "☆☆☆ {best}" and bests_by_eye(tab) == ["{best} by eye"]
  }
}

test "a score that was saved before there were callers still counts, and isn't by eye" {
  tab = open_page()
  saved = `{"order":"queen","likeness":88}`
  tab.store_file("salt-dress-scores/queen-88", saved.bytes)
  tab.reload()
  wait(200ms)
  expect bests(tab)[2] == "★★☆ 88%" and bests_by_eye(tab).is_empty()
  expect tab.stored_file("salt-dress-scores/queen-88")?.text() == saved
}
