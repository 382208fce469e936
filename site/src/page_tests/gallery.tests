// The portraits that are kept, and removing them.
import test_tabs { BrowserTab, css, role, wait }
import ../recording { Dip, Recording }
import ../test_helpers/samples { old_album_text, stand_in }
import ../test_helpers/steps {
  bests, hold_space, kept_portraits, labels, likeness, open_page, open_with, show_portrait, stiff,
  title,
}

with test_tabs

test "a finished gown is kept once, even if the player starts over before it's unveiled" {
  set_time_limit(180s)
  tab = open_page()
  tab.click("Dip freely")
  hold_space(tab, 6s)
  expect stiff(tab) == 800
  tab.click("Start over")
  wait(3s)
  expect tab.count(role(:dialog)) == 0

  tab.reload()
  tab.click("Gallery")
  expect labels(tab) == ["Thermal Study: Made in 1 dip"]
}

test "the newest portrait is first, and one is removed only after a yes" {
  tab = open_with([stand_in(:order(:wave), 60), stand_in(:free(:mistral), none, second: 1)])
  tab.click("Gallery")
  expect labels(tab) == ["Mistral Study: Made in 0 dips", "The Wave: 60% likeness, in 0 dips"]

  tab.click("The Wave: 60% likeness, in 0 dips")
  tab.click("Remove from gallery")
  tab.click("Cancel")
  expect tab.count(css(".wall button")) == 2
  tab.click("Remove from gallery")
  tab.click("Remove")
  expect labels(tab) == ["Mistral Study: Made in 0 dips"]
}

test "the gallery says when it's empty, and the dip waits while it's open" {
  tab = open_page()
  tab.key_down("space")
  tab.click("Gallery")
  expect tab.count(css(".bare")) == 1
  wait(2s)
  tab.click("Back to the lake")
  wait(1s)
  expect stiff(tab) == 0
}

test "a damaged album doesn't stop the page" {
  tab = open_page()
  tab.store(:local, "salt-dress-album", `{"portraits":[{"places":[]}]}`)
  tab.click("Gallery")
  expect tab.count(css(".bare")) == 1
}

test "a damaged portrait doesn't take the others with it" {
  tab = open_with([stand_in(:order(:wave), 60), stand_in(:order(:bell), 70, second: 1)])
  tab.store_file("salt-dress-portraits/0", `{"places":[]}`.bytes)
  tab.reload()
  tab.click("Gallery")
  expect labels(tab) == ["The Bell: 70% likeness, in 0 dips"]
}

test "portraits from an earlier version hang beside new ones, count, and can be removed" {
  set_time_limit(180s)
  tab = open_page()
  tab.store(:local, "salt-dress-album", old_album_text())
  tab.click("Dip freely")
  hold_space(tab, 8s)
  tab.reload()
  expect bests(tab) == ["☆☆☆", "★☆☆ 75%", "☆☆☆", "☆☆☆", "☆☆☆", "★★☆ 90%"]
  tab.click("Gallery")
  expect labels(tab) == [
    "Thermal Study: Made in 1 dip",
    "The Tulip: 75% likeness, in 1 dip",
    "The Wave: 90% likeness, in 1 dip",
  ]

  tab.click("The Tulip: 75% likeness, in 1 dip")
  tab.click("Remove from gallery")
  tab.click("Remove")
  tab.reload()
  tab.click("Gallery")
  expect labels(tab) == ["Thermal Study: Made in 1 dip", "The Wave: 90% likeness, in 1 dip"]
  expect bests(tab)[1] == "★☆☆ 75%"
}

test "two tabs that are dipping at the same time both keep their portraits" {
  set_time_limit(180s)
  (first, second) = (open_page(), open_page())
  second.click("The Wave")
  first.key_down("space")
  wait(100ms)
  second.key_down("space")
  wait(6s)
  expect stiff(first) == 800 and stiff(second) == 800
  expect kept_portraits().map(portrait => portrait.job.title()).sorted() == ["The Bell", "The Wave"]
  second.click("Start over")
  second.click("Gallery")
  expect labels(second).size == 2
}

test "removing a portrait leaves one that another tab finished at the very same instant" {
  set_time_limit(180s)
  (first, second) = (open_page(), open_page())
  first.click("The Tulip")
  second.click("The Tulip")
  first.key_down("space")
  second.key_down("space")
  wait(8s)
  first.click("Remove from gallery")
  first.click("Remove")
  first.click("Gallery")
  expect labels(first).size == 1
}

// A browser gives a site 5 MB for text, which 420 portraits would fill.
test "a portrait takes none of the little room that a browser has for text" {
  set_time_limit(180s)
  tab = open_page()
  tab.click("Dip freely")
  hold_space(tab, 6s)
  expect stiff(tab) == 800
  expect tab.stored_keys(:local).sum(key => (tab.stored(:local, key) else "").size) < 1000
}

test "a friend's gown can be taken up again from the gallery, with its own outline and wind" {
  set_time_limit(180s)
  sent = Recording { wind: :mistral, dips: [Dip { from: 0, to: 400 }] }
  tab = open_with([stand_in(:sent(sent), 50)])
  show_portrait(tab, "A Friend's Gown: 50% likeness, in 0 dips")
  tab.click("Make another")
  hold_space(tab, 7s)
  expect title(tab) == "A Friend's Gown" and likeness(tab) == 100
  expect kept_portraits().map(portrait => portrait.likeness) == [50, 100]
}

fn is_painted(tab: BrowserTab, place: Int) -> Bool {
  tab.color_at(css(".wall button:nth-child({place}) canvas"), 5.0, 5.0).a == 255
}

// Painting one takes 10 ms and 700 KB.
test "a large gallery paints only the portraits that are near the part in sight" {
  set_time_limit(180s)
  tab = open_with(List.filled_by(100, i => stand_in(:order(:bell), 70, second: i)))
  tab.click("Gallery")
  expect is_painted(tab, 1) and is_painted(tab, 12)
  expect not is_painted(tab, 50) and not is_painted(tab, 100)

  tab.focus(css(".wall button:last-child"))
  wait(500ms)
  expect is_painted(tab, 100) and not is_painted(tab, 50)
}
