// Sending a gown as a link, and opening one.
import test_tabs { css, wait }
import ../link
import ../portrait { Portrait, portrait_of }
import ../recording { Dip, Recording }
import ../sitting { replay }
import ../test_helpers/samples { stand_in }
import ../test_helpers/steps {
  go_to, hold_space, kept_portraits, likeness, link_code, make_first_dip, make_second_dip,
  open_page, open_portrait, stiff, title,
}

with test_tabs

test "a gown that's sent to a friend becomes a commission which its own dips match" {
  set_time_limit(180s)
  tab = open_page()
  tab.click("Dip freely")
  tab.click("Mistral")
  hold_space(tab, 1500ms)
  wait(500ms)
  hold_space(tab, 7s)
  code = link_code(tab)
  expect code.starts_with("mistral-0-")
  tab.close()

  friend = open_page("/#{code}")
  expect title(friend) == "A Friend's Gown"
  expect friend.has_text(css(".advice"), "Dip 1 of 2")
    and friend.has_text(css(".forecast"), "Squall")
  friend.click("Watch it made")
  wait(8s)
  expect stiff(friend) == 800 and likeness(friend) == 100
}

test "a quick gown after a long look can be sent, and its link makes that very gown" {
  set_time_limit(1600s)
  tab = open_page()
  wait(187s)
  make_first_dip(tab)
  make_second_dip(tab)
  wait(2500ms)
  expect tab.is_visible("The client is speechless. It's just what was asked for.")
  code = link_code(tab)
  expect tab.copied() is not none
  tab.close()

  [kept] = kept_portraits() else panic("there isn't just one portrait")
  made = replay(link.parse(code) else panic("the link is garbled"))
  expect portrait_of(made, kept.job, kept.likeness, kept.made) == kept
  expect title(open_page("/#{code}")) == "A Friend's Gown"
}

test "a long wait between two dips still makes a gown too long for a link" {
  set_time_limit(1600s)
  tab = open_page()
  make_first_dip(tab)
  wait(200s)
  hold_space(tab, 8s)
  tab.click("Send as a commission")
  expect tab.has_text(css(".toast"), "Only a gown that took under 3 minutes fits in a link.")
  expect tab.has_text(css(".toast"), "To be sure, finish within 2 minutes of your first dip.")
  expect tab.copied() is none
}

test "a link that's garbled, or that stops short, says so and leaves the first commission" {
  for code in ["nonsense", "thermal-250-350"] {
    tab = open_page("/#{code}")
    expect tab.has_text(css(".toast"), "That link doesn't hold a finished gown.")
    expect title(tab) == "The Bell"
    tab.close()
  }
}

test "a gown that took too long for a link says so, and copies nothing" {
  short = stand_in(:free(:thermal), none)
  recording = Recording { wind: :thermal, dips: [Dip { from: 10_500, to: 10_801 }] }
  tab = open_portrait(Portrait { ..short, recording })
  tab.click("Send as a commission")
  expect tab.has_text(css(".toast"), "Only a gown that took under 3 minutes fits in a link.")
  expect tab.has_text(
    css(".toast"),
    "When this one was made, the wait before its first dip counted",
  )
  expect tab.copied() is none
}

test "a link leaves a half-made gown that's waiting behind the maker's, and can be turned down" {
  set_time_limit(180s)
  tab = open_page()
  hold_space(tab, 1500ms)
  wait(500ms)
  dipped = stiff(tab)
  tab.click("Watch it made")
  go_to(tab, "/#mistral-0-400")
  expect tab.is_visible("Hang it")
  tab.click("Dismiss")
  tab.click("Back to my gown")
  expect dipped > 0 and stiff(tab) == dipped and title(tab) == "The Bell"
}
