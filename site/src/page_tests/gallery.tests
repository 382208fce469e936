// The portraits that are kept, and removing them.
import json
import test_tabs { BrowserTab, css, role, wait }
import ../orders { Order }
import ../portrait { Percent, Portrait }
import ../recording { Dip, Recording }
import ../test_helpers/samples { stand_in }
import ../test_helpers/steps {
  bests, bests_by_eye, caption, good_bell, hold_space, kept_portraits, labels, likeness,
  make_by_ticks, open_page, open_with, poor_bell, remove, show_portrait, stiff, store_portraits,
  title,
}

with test_tabs

test "a finished gown is kept once, even if the player starts over before it's unveiled" {
  set_time_limit(180s)
  tab = open_page()
  tab.click("Dip freely")
  hold_space(tab, 6s)
  expect stiff(tab) == 800
  tab.click("Start over")
  wait(3s)
  expect tab.count(role(:dialog)) == 0

  tab.reload()
  tab.click("Gallery")
  expect labels(tab) == ["Thermal Study: Made in 1 dip"]
}

test "each commission shows its own best likeness" {
  tab = open_with([
    stand_in(:order(:bell), 71),
    stand_in(:order(:bell), 95, second: 1),
    stand_in(:order(:bell), 40, second: 2),
    stand_in(:order(:queen), 85, second: 3),
  ])
  expect bests(tab) == ["★★★ 95%", "☆☆☆", "★★☆ 85%", "☆☆☆", "☆☆☆", "☆☆☆"]
}

test "the newest portrait is first, and one is removed only after a yes" {
  tab = open_with([stand_in(:order(:wave), 60), stand_in(:free(:mistral), none, second: 1)])
  tab.click("Gallery")
  expect labels(tab) == ["Mistral Study: Made in 0 dips", "The Wave: 60% likeness, in 0 dips"]

  tab.click("The Wave: 60% likeness, in 0 dips")
  tab.click("Remove from gallery")
  tab.click("Cancel")
  expect tab.count(css(".wall button")) == 2
  tab.click("Remove from gallery")
  tab.click("Remove")
  expect labels(tab) == ["Mistral Study: Made in 0 dips"]
}

test "the gallery says when it's empty, and the dip waits while it's open" {
  tab = open_page()
  tab.key_down("space")
  tab.click("Gallery")
  expect tab.count(css(".bare")) == 1
  wait(2s)
  tab.click("Back to the lake")
  wait(1s)
  expect stiff(tab) == 0
}

test "a damaged album doesn't stop the page" {
  tab = open_page()
  tab.store(:local, "salt-dress-album", `{"portraits":[{"places":[]}]}`)
  tab.click("Gallery")
  expect tab.count(css(".bare")) == 1
}

test "a damaged portrait doesn't take the others with it" {
  tab = open_with([stand_in(:order(:wave), 60), stand_in(:order(:bell), 70, second: 1)])
  tab.store_file("salt-dress-portraits/0", `{"places":[]}`.bytes)
  tab.reload()
  tab.click("Gallery")
  expect labels(tab) == ["The Bell: 70% likeness, in 0 dips"]
}

// This is what the page saved before each portrait had a record of its own.
fn old_album() -> Text {
  places = List.filled_by(840, i => "[{i % 40 * 10},{i / 40 * 100},0]").join(",")
  rest = `"recording":{"wind":"thermal","dips":[{"from":0,"to":400}]},"places":[` + places + "]}"
  wave = `{"made":"2027-01-02T10:00:00.000Z","job":{"order":"wave"},"likeness":90,` + rest
  tulip = `{"made":"2027-01-03T10:00:00.000Z","job":{"order":"tulip"},"likeness":75,` + rest
  `{"portraits":[` + "{wave},{tulip}]}"
}

test "portraits from an earlier version hang beside new ones, count, and can be removed" {
  set_time_limit(180s)
  tab = open_page()
  tab.store(:local, "salt-dress-album", old_album())
  tab.click("Dip freely")
  hold_space(tab, 8s)
  tab.reload()
  expect bests(tab) == ["☆☆☆", "★☆☆ 75%", "☆☆☆", "☆☆☆", "☆☆☆", "★★☆ 90%"]
  tab.click("Gallery")
  expect labels(tab) == [
    "Thermal Study: Made in 1 dip",
    "The Tulip: 75% likeness, in 1 dip",
    "The Wave: 90% likeness, in 1 dip",
  ]

  tab.click("The Tulip: 75% likeness, in 1 dip")
  tab.click("Remove from gallery")
  tab.click("Remove")
  tab.reload()
  tab.click("Gallery")
  expect labels(tab) == ["Thermal Study: Made in 1 dip", "The Wave: 90% likeness, in 1 dip"]
  expect bests(tab)[1] == "★☆☆ 75%"
}

// A browser lets a text shrink however full it is, but a test's device refuses even that.
test "on a full device, an earlier version's portrait leaves the gallery only for good" {
  set_time_limit(120s)
  tab = open_page()
  tab.store(:local, "salt-dress-album", old_album())
  wait(100ms)
  for label in ["The Tulip: 75% likeness, in 1 dip", "The Wave: 90% likeness, in 1 dip"] {
    tab.set_storage_full(true)
    remove(tab, label)
    left = labels(tab)
    tab.set_storage_full(false)
    tab.reload()
    tab.click("Gallery")
    expect labels(tab) == left
    tab.click("Back to the lake")
    if left.has(label) {
      remove(tab, label)
      tab.click("Back to the lake")
    }
  }

  expect tab.stored(:local, "salt-dress-album") is none and bests(tab)[5] == "★★☆ 90%"
}

test "a portrait is still shown when there's no room to keep it" {
  set_time_limit(180s)
  tab = open_page()
  tab.set_storage_full(true)
  hold_space(tab, 8s)
  expect tab.count(css("#portrait")) == 1
}

test "two tabs that are dipping at the same time both keep their portraits" {
  set_time_limit(180s)
  (first, second) = (open_page(), open_page())
  second.click("The Wave")
  first.key_down("space")
  wait(100ms)
  second.key_down("space")
  wait(6s)
  expect stiff(first) == 800 and stiff(second) == 800
  expect kept_portraits().map(portrait => portrait.job.title()).sorted() == ["The Bell", "The Wave"]
  second.click("Start over")
  second.click("Gallery")
  expect labels(second).size == 2
}

test "removing a portrait leaves one that another tab finished at the very same instant" {
  set_time_limit(180s)
  (first, second) = (open_page(), open_page())
  first.click("The Tulip")
  second.click("The Tulip")
  first.key_down("space")
  second.key_down("space")
  wait(8s)
  first.click("Remove from gallery")
  first.click("Remove")
  first.click("Gallery")
  expect labels(first).size == 1
}

test "a gown that's finished when there's no room stays in the gallery, to be downloaded" {
  set_time_limit(180s)
  tab = open_page()
  tab.set_storage_full(true)
  tab.click("Dip freely")
  hold_space(tab, 6s)
  tab.click("Start over")
  tab.click("Gallery")
  expect labels(tab) == ["Thermal Study: Made in 1 dip"]
}

// A browser gives a site 5 MB for text, which 420 portraits would fill.
test "a portrait takes none of the little room that a browser has for text" {
  set_time_limit(180s)
  tab = open_page()
  tab.click("Dip freely")
  hold_space(tab, 6s)
  expect stiff(tab) == 800
  expect tab.stored_keys(:local).sum(key => (tab.stored(:local, key) else "").size) < 1000
}

test "a friend's gown can be taken up again from the gallery, with its own outline and wind" {
  set_time_limit(180s)
  sent = Recording { wind: :mistral, dips: [Dip { from: 0, to: 400 }] }
  tab = open_with([stand_in(:sent(sent), 50)])
  show_portrait(tab, "A Friend's Gown: 50% likeness, in 0 dips")
  tab.click("Make another")
  hold_space(tab, 7s)
  expect title(tab) == "A Friend's Gown" and likeness(tab) == 100
  expect kept_portraits().map(portrait => portrait.likeness) == [50, 100]
}

fn is_painted(tab: BrowserTab, place: Int) -> Bool {
  tab.color_at(css(".wall button:nth-child({place}) canvas"), 5.0, 5.0).a == 255
}

// Painting one takes 10 ms and 700 KB.
test "a large gallery paints only the portraits that are near the part in sight" {
  set_time_limit(180s)
  tab = open_with(List.filled_by(100, i => stand_in(:order(:bell), 70, second: i)))
  tab.click("Gallery")
  expect is_painted(tab, 1) and is_painted(tab, 12)
  expect not is_painted(tab, 50) and not is_painted(tab, 100)

  tab.focus(css(".wall button:last-child"))
  wait(500ms)
  expect is_painted(tab, 100) and not is_painted(tab, 50)
}

// An earlier version saved portraits and no scores. With no room, this one can't put a score back.
fn open_with_an_old_bell(is_storage_full: Bool) -> BrowserTab {
  tab = open_with([stand_in(:order(:bell), 99), stand_in(:free(:mistral), none, second: 1)])
  tab.set_storage_full(true)
  tab.store_file("salt-dress-scores/bell-99", none)
  wait(100ms)
  expect tab.stored_file("salt-dress-scores/bell-99") is none
  tab.set_storage_full(is_storage_full)
  tab.reload()
  tab
}

test "stars outlast their portrait, a reload and a worse gown" {
  set_time_limit(180s)
  tab = open_with_an_old_bell(false)
  remove(tab, "The Bell: 99% likeness, in 0 dips")
  tab.click("Back to the lake")
  remove(tab, "Mistral Study: Made in 0 dips")
  tab.reload()
  tab.click("Gallery")
  expect tab.count(css(".bare")) == 1 and bests(tab)[..2] == ["★★★ 99%", "☆☆☆"]

  tab.click("Back to the lake")
  tab.click("Start over")
  wait(500ms)
  hold_space(tab, 1500ms)
  wait(500ms)
  hold_space(tab, 7s)
  expect caption(tab) == "61% likeness, in 2 dips"
  expect bests(tab)[..2] == ["★★★ 99%", "☆☆☆"]
  tab.reload()
  expect bests(tab)[..2] == ["★★★ 99%", "☆☆☆"]
}

test "on a full device, a portrait that alone holds its stars stays until they can be saved" {
  set_time_limit(120s)
  tab = open_with_an_old_bell(true)
  remove(tab, "The Bell: 99% likeness, in 0 dips")
  wait(2s)
  expect tab.has_text(css(".toast"), "This portrait stays, since its stars couldn't be saved")
  tab.click("Close")
  tab.click("Back to the lake")

  // Any other portrait can go, to make room.
  remove(tab, "Mistral Study: Made in 0 dips")
  expect labels(tab) == ["The Bell: 99% likeness, in 0 dips"]
  tab.set_storage_full(false)
  tab.click("Back to the lake")
  remove(tab, "The Bell: 99% likeness, in 0 dips")
  tab.reload()
  expect bests(tab)[0] == "★★★ 99%" and kept_portraits().is_empty()
}

test "on a full device, a portrait whose stars are already saved can be removed" {
  tab = open_with([stand_in(:order(:bell), 99)])
  tab.set_storage_full(true)
  remove(tab, "The Bell: 99% likeness, in 0 dips")
  tab.reload()
  expect bests(tab)[0] == "★★★ 99%" and kept_portraits().is_empty()
}

test "two tabs that finish the same commission at once both keep the better likeness" {
  set_time_limit(180s)
  (first, second) = (open_page(), open_page())
  first.click("Start over")
  wait(3s)
  second.click("Start over")
  first.key_down("space")
  second.key_down("space")
  wait(9s)
  scores = [likeness(first), likeness(second)]
  expect scores[0] != scores[1]
  for tab in [first, second] {
    tab.click("Remove from gallery")
    tab.click("Remove")
  }

  wait(200ms)
  second.reload()
  best = "The Bell, best {max(scores[0], scores[1])}%"
  expect kept_portraits().is_empty() and first.is_visible(best) and second.is_visible(best)
}

test "each best is the highest that was ever earned, whatever another tab keeps or removes" {
  tab = open_page()
  for (order, earned, shown) in [
    (Order.bell, 0, ["☆☆☆ 0%", "☆☆☆"]),
    (:bell, 85, ["★★☆ 85%", "☆☆☆"]),
    (:tulip, 70, ["★★☆ 85%", "★☆☆ 70%"]),
    (:bell, 84, ["★★☆ 85%", "★☆☆ 70%"]),
    (:tulip, 100, ["★★☆ 85%", "★★★ 100%"]),
  ] {
    store_portraits(tab, [stand_in(:order(order), earned)])
    tab.store_file("salt-dress-portraits/0", none)
    wait(100ms)
    expect bests(tab)[0] == shown[0] and bests(tab)[1] == shown[1]
  }
}

test "a best by eye stands beside the overall best, in each tab, and outlasts its portrait" {
  set_time_limit(240s)
  tab = open_page()
  tab.click("Start over")
  make_by_ticks(tab, good_bell)
  expect bests(tab)[0] == "★★★ 99%" and bests_by_eye(tab).is_empty()
  for button in ["Close", "Marks", "Start over"] { tab.click(button) }
  make_by_ticks(tab, poor_bell)
  tab.click("Close")

  second = open_page()
  for label in ["The Bell: 61% likeness, in 2 dips, by eye", "The Bell: 99% likeness, in 2 dips"] {
    expect bests(second)[0] == "★★★ 99%" and bests_by_eye(second) == ["61% by eye"]
    remove(tab, label)
    tab.click("Back to the lake")
  }

  tab.reload()
  expect kept_portraits().is_empty() and bests(tab)[0] == "★★★ 99%"
  expect bests_by_eye(tab) == ["61% by eye"] and tab.is_visible("The Bell, best 99%, 61% by eye")
}

fn bell_by_eye(likeness: Percent) -> Portrait { stand_in(:order(:bell), likeness, is_by_eye: true) }

test "a gown that's by eye counts overall too, and a worse one lowers neither best" {
  tab = open_page()
  for (earned, best) in [(40, "40%"), (60, "60%"), (50, "60%")] {
    store_portraits(tab, [bell_by_eye(earned)])
    tab.store_file("salt-dress-portraits/0", none)
    wait(100ms)
    expect bests(tab)[0] == "☆☆☆ {best}" and bests_by_eye(tab) == ["{best} by eye"]
  }
}

test "on a full device, a portrait that alone holds a best by eye stays until that can be saved" {
  set_time_limit(120s)
  tab = open_with([stand_in(:order(:bell), 99)])
  tab.store_file("salt-dress-portraits/eye", json.encode(bell_by_eye(61)).bytes)
  wait(100ms)
  tab.set_storage_full(true)
  tab.store_file("salt-dress-scores/bell-61-eye", none)
  wait(100ms)
  tab.reload()
  remove(tab, "The Bell: 61% likeness, in 0 dips, by eye")
  wait(2s)
  expect tab.has_text(css(".toast"), "This portrait stays, since its stars couldn't be saved")
  tab.set_storage_full(false)
  for button in ["Remove from gallery", "Remove"] { tab.click(button) }
  wait(100ms)
  tab.reload()
  expect kept_portraits().size == 1 and bests_by_eye(tab) == ["61% by eye"]
}

test "a score that the last version saved still counts, and isn't by eye" {
  tab = open_page()
  saved = `{"order":"queen","likeness":88}`
  tab.store_file("salt-dress-scores/queen-88", saved.bytes)
  tab.reload()
  wait(200ms)
  expect bests(tab)[2] == "★★☆ 88%" and bests_by_eye(tab).is_empty()
  expect tab.stored_file("salt-dress-scores/queen-88")?.text() == saved
}
