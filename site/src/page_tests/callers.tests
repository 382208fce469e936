// The callers, as the page shows them.
import test_tabs { BrowserTab, becomes_true, css, wait }
import ../job { Job }
import ../silhouette
import ../sitting { Sitting }
import ../test_helpers/samples { commission_of, play, stand_in }
import ../test_helpers/steps {
  advice, download_picture, go_to, hold_space, is_held, likeness, make_first_dip, open_page,
  show_portrait, shows_marks, stiff, store_portraits, title,
}
import ../wind { Gust }

with test_tabs

// The gusts that an element names, in order.
fn gusts_in(tab: BrowserTab, part: Str) -> List<Text> {
  words = tab.texts(css(part))[0].replace(",", "").replace(".", "").split(' ').list()
  words.filter(word => Gust.all.any(gust => gust.label == word)).map(word => Text(word))
}

// Watches the maker to the end, and returns the gust that the forecast showed as each dip began.
fn watch_the_dips(tab: BrowserTab) -> List<Text> {
  tab.click("Watch it made")
  var gusts = List<Text>(), was_held = false
  for _ in 0..450 {
    if stiff(tab) == 800 { break }
    wait(100ms)
    if is_held(tab) and not was_held { gusts += tab.texts(css(".blowing")) }
    was_held = is_held(tab)
  }

  expect tab.texts(css("#stiff, #likeness")) == ["800 of 800", "100%"]
  gusts
}

test "an address opens its caller, whose maker dips in the gusts that the letter names" {
  set_time_limit(1200s)
  for (caller, wind, dips) in [(1, "Thermal", 2), (8, "Bellows", 3), (999, "Mistral", 3)] {
    tab = open_page("/#caller-{caller}")
    expect title(tab) == "Caller {caller}" and tab.has_text(css(".client"), "in the {wind}")
    named = gusts_in(tab, ".brief blockquote")
    expect tab.count(css(".mark")) == 0 and gusts_in(tab, ".advice") == named
    expect named.size == dips and watch_the_dips(tab) == named
    tab.close()
  }
}

test "a fresh browser gives a caller the very commission that was recorded" {
  set_time_limit(120s)
  tab = open_page("/#caller-1")
  wanted = commission_of(:caller(1))
  var mirror = Sitting(:thermal)
  tab.click("Start over")
  for _ in 0..8 {
    wait(1s)
    play(edit mirror, false, 60)
    seen = silhouette.Silhouette.of_gown(mirror.gown)
    expect likeness(tab) == silhouette.likeness(seen, wanted.outline)
  }
}

test "a bad number gets a notice, and the Bell stays" {
  set_time_limit(120s)
  for number in ["0", "1000", "x"] {
    tab = open_page("/#caller-{number}")
    expect tab.has_text(css(".toast"), "There's no such caller. They're numbered from 1 to 999.")
    expect title(tab) == "The Bell" and tab.count(css(".mark")) == 1
    tab.close()
  }
}

test "a caller's address leaves a half-made gown, and offers to hang its own" {
  set_time_limit(120s)
  tab = open_page()
  make_first_dip(tab)
  wait(1s)
  dipped = stiff(tab)
  go_to(tab, "/#caller-7")
  expect dipped > 0 and stiff(tab) == dipped and title(tab) == "The Bell"
  expect tab.has_text(css(".toast"), "Caller 7's gown is ready. It would take the place of yours.")
  tab.click("Hang it")
  expect title(tab) == "Caller 7" and stiff(tab) == 0 and not shows_marks(tab)
  tab.click("The Bell")
  expect shows_marks(tab) and tab.count(css(".mark")) == 1
}

test "a caller's marks last through its own new gowns, and don't change those of other jobs" {
  set_time_limit(120s)
  tab = open_page("/#caller-1")
  expect advice(tab) == "Dip in: Lull, Breath"
  tab.click("Marks")
  tab.click("Start over")
  expect tab.texts(css(".advice, .mark")) == ["Dip 1 of 2: wait for the gold mark", "Dip 1"]
  go_to(tab, "/#caller-2")
  expect not shows_marks(tab)
  go_to(tab, "/#mistral-0-400")
  expect shows_marks(tab)

  tab.click("Marks")
  go_to(tab, "/#caller-2")
  tab.click("Marks")
  tab.click("The Tulip")
  expect not shows_marks(tab)
  go_to(tab, "/#caller-1")
  expect not shows_marks(tab)
}

test "Next leads from the Wave to Caller 1, and on to 999" {
  set_time_limit(120s)
  tab = open_page()
  for (job, next) in [
    (Job.order(:wave), some("Caller 1")),
    (:caller(3), "Caller 4"),
    (:caller(998), "Caller 999"),
    (:caller(999), none),
  ] {
    store_portraits(tab, [stand_in(job, 50)])
    show_portrait(tab, "{job.title()}: 50% likeness, in 0 dips")
    expect tab.count(css(".viewer button"), showing: "Next") == if next is none { 0 } else { 1 }
    name = next else continue
    tab.click("Next: {name}")
    expect title(tab) == name and becomes_true(1s, () => tab.is_visible("Watch it made"))
  }
}

test "a caller has a letter, a client and a wind that stays for a study, and each names its file" {
  set_time_limit(180s)
  tab = open_page("/#caller-12")
  expect tab.texts(css(".brief blockquote, .client")) == [
    "“Dip in the Breath, then the Easterly, then the Breath. It's a surprise, so tell nobody.”",
    "For a pastry cook from Porto, in the Crosswind",
  ]

  for name in ["Caller 12", "Crosswind Study"] {
    expect title(tab) == name
    hold_space(tab, 9s)
    download_picture(tab)
    for button in ["Close", "Dip freely"] { tab.click(button) }
  }

  expect tab.downloads().map(file => file.name) == ["caller-12.png", "crosswind-study.png"]
}
