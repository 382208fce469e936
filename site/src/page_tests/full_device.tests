// Saving and removing on a device that's full. It stays full until the test says otherwise.
import json
import random
import test_tabs { BrowserTab, css, open_blank_tab, wait }
import ../job { Job }
import ../portrait { Percent }
import ../test_helpers/samples { old_album_text, portrait_for, stand_in }
import ../test_helpers/steps {
  bests, bests_by_eye, go_to, hold_space, kept_portraits, labels, likeness, make_by_ticks,
  open_page, open_with, open_with_an_old_bell, remove, store_portraits,
}
import ../wind { Wind }

with test_tabs

const unsaved = "Your changes couldn't be saved on this device."
const refusal = "This portrait stays, since its stars couldn't be saved without it."

fn kept_titles() -> List<Text> { kept_portraits().map(portrait => portrait.job.title()) }

test "a portrait is still shown when there's no room to keep it" {
  set_time_limit(180s)
  tab = open_page()
  tab.set_storage_full(true)
  hold_space(tab, 8s)
  expect tab.count(css("#portrait")) == 1
}

test "a gown that's finished when there's no room stays in the gallery, to be downloaded" {
  set_time_limit(180s)
  tab = open_page()
  tab.set_storage_full(true)
  tab.click("Dip freely")
  hold_space(tab, 6s)
  tab.click("Start over")
  tab.click("Gallery")
  expect labels(tab) == ["Thermal Study: Made in 1 dip"]
}

// Three free gowns are saved, and a fourth is waiting.
fn open_with_a_fourth_waiting() -> BrowserTab {
  tab = open_page()
  winds = [Wind.crosswind, :bellows, :mistral]
  store_portraits(tab, List.filled_by(3, i => { stand_in(:free(winds[i]), none, second: i) }))

  tab.set_storage_full(true)
  tab.click("Dip freely")
  hold_space(tab, 6s)
  tab.click("Start over")
  expect tab.is_visible(unsaved)
  tab
}

test "a removal lasts, though there's still no room for a new portrait" {
  set_time_limit(180s)
  tab = open_with_a_fourth_waiting()
  remove(tab, "Crosswind Study: Made in 0 dips")
  expect labels(tab).size == 3 and tab.is_visible(unsaved)
  tab.reload()
  expect tab.browser_messages() == ["Leave site?"]
  expect kept_titles() == ["Bellows Study", "Mistral Study"]
}

test "once removals have made room, the portrait that was waiting is saved, with no reload" {
  set_time_limit(180s)
  tab = open_with_a_fourth_waiting()
  for wind in ["Crosswind", "Bellows", "Mistral"] {
    remove(tab, "{wind} Study: Made in 0 dips")
    if wind != "Mistral" { tab.click("Back to the lake") }
  }

  // A browser may take a moment to count the room that has been made.
  wait(2s)
  tab.set_storage_full(false)
  wait(8s)
  expect not tab.is_visible(unsaved)
  tab.reload()
  expect tab.browser_messages().is_empty() and kept_titles() == ["Thermal Study"]
}

fn open_with_the_notice_put_away() -> BrowserTab {
  tab = open_page()
  tab.set_storage_full(true)
  tab.click("Dip freely")
  hold_space(tab, 8s)
  tab.click("Close")
  expect tab.is_visible(unsaved)
  tab.click("OK")
  tab
}

test "after OK the notice stays away, but the browser still asks before the page is left" {
  set_time_limit(180s)
  tab = open_with_the_notice_put_away()
  wait(10s)
  expect not tab.is_visible(unsaved)
  tab.reload()
  expect tab.browser_messages() == ["Leave site?"]
}

test "after OK the portrait that was waiting is still saved once there's room" {
  set_time_limit(180s)
  tab = open_with_the_notice_put_away()
  tab.set_storage_full(false)
  wait(5s)
  tab.reload()
  tab.click("Gallery")
  expect tab.browser_messages().is_empty() and labels(tab) == ["Thermal Study: Made in 1 dip"]
}

test "while a new best is unsaved, only the portrait that holds it is refused" {
  set_time_limit(180s)
  tab = open_page()
  tulip = portrait_for(:tulip, [(430, 525), (760, 995)])
  store_portraits(tab, [portrait_for(:bell, [(252, 354), (750, 980)]), tulip])
  tab.reload()
  tab.set_storage_full(true)
  tab.click("The Queen")
  make_by_ticks(tab, [(6, 480)])
  tab.click("Close")

  for label in ["The Bell: 99% likeness, in 2 dips", "The Tulip: {tulip.caption()}"] {
    remove(tab, label)
    wait(3s)
    expect not tab.is_visible(refusal) and not labels(tab).has(label)
    tab.click("Back to the lake")
  }

  remove(tab, "The Queen: 79% likeness, in 1 dip")
  wait(3s)
  expect tab.is_visible(refusal) and labels(tab) == ["The Queen: 79% likeness, in 1 dip"]
  tab.reload()
  expect kept_titles().is_empty() and bests(tab)[0] == "★★★ 99%"
}

test "a portrait whose stars are already saved can be removed" {
  set_time_limit(120s)
  tab = open_with([stand_in(:order(:bell), 99)])
  tab.set_storage_full(true)
  remove(tab, "The Bell: 99% likeness, in 0 dips")
  tab.reload()
  expect bests(tab)[0] == "★★★ 99%" and kept_portraits().is_empty()
}

test "a portrait that alone holds its stars stays until they can be saved" {
  set_time_limit(120s)
  tab = open_with_an_old_bell(true)
  remove(tab, "The Bell: 99% likeness, in 0 dips")
  wait(2s)
  expect tab.has_text(css(".toast"), "This portrait stays, since its stars couldn't be saved")
  tab.click("Close")
  tab.click("Back to the lake")

  // Any other portrait can go, to make room.
  remove(tab, "Mistral Study: Made in 0 dips")
  expect labels(tab) == ["The Bell: 99% likeness, in 0 dips"]
  tab.set_storage_full(false)
  tab.click("Back to the lake")
  remove(tab, "The Bell: 99% likeness, in 0 dips")
  tab.reload()
  expect bests(tab)[0] == "★★★ 99%" and kept_portraits().is_empty()
}

test "a portrait that alone holds a best by eye stays until that can be saved" {
  set_time_limit(120s)
  tab = open_with([stand_in(:order(:bell), 99)])
  tab.store_file(
    "salt-dress-portraits/eye",
    json.encode(stand_in(:order(:bell), 61, is_by_eye: true)).bytes,
  )
  wait(100ms)
  tab.set_storage_full(true)
  tab.store_file("salt-dress-scores/bell-61-eye", none)
  wait(100ms)
  tab.reload()
  remove(tab, "The Bell: 61% likeness, in 0 dips, by eye")
  wait(2s)
  expect tab.has_text(css(".toast"), "This portrait stays, since its stars couldn't be saved")
  tab.set_storage_full(false)
  for button in ["Remove from gallery", "Remove"] { tab.click(button) }
  wait(100ms)
  tab.reload()
  expect kept_portraits().size == 1 and bests_by_eye(tab) == ["61% by eye"]
}

// A browser lets a text shrink however full it is, but a test's device refuses even that.
test "an earlier version's portrait leaves the gallery only for good" {
  set_time_limit(120s)
  tab = open_page()
  tab.store(:local, "salt-dress-album", old_album_text())
  wait(100ms)
  for label in ["The Tulip: 75% likeness, in 1 dip", "The Wave: 90% likeness, in 1 dip"] {
    tab.set_storage_full(true)
    remove(tab, label)
    left = labels(tab)
    tab.set_storage_full(false)
    tab.reload()
    tab.click("Gallery")
    expect labels(tab) == left
    tab.click("Back to the lake")
    if left.has(label) {
      remove(tab, label)
      tab.click("Back to the lake")
    }
  }

  expect tab.stored(:local, "salt-dress-album") is none and bests(tab)[5] == "★★☆ 90%"
}

// A plain model of the gallery, in which only the Bell has stars.
data Bell { likeness: Percent, is_by_eye: Bool }
data Hung { bell: Bell?, is_saved: Bool }
data Model { hung: List<Hung>, saved_stars: List<Bell> = [], is_full: Bool = true }

// The best likeness and the best by eye, or 0 for none.
fn bests_among(bells: [Bell]) -> (Int, Int) {
  (
    bells.map(bell => Int(bell.likeness)).max() else 0,
    bells.filter(bell => bell.is_by_eye).map(bell => Int(bell.likeness)).max() else 0,
  )
}

fn Model.stars(self) -> List<Bell> { @saved_stars + @hung.filter_map(hung => hung.bell) }

fn Model.reloaded(self) -> Model { Model { ..self, hung: @hung.filter(hung => hung.is_saved) } }

// A portrait goes unless a best would fall by it, either now or at the next reload.
fn Model.remove(edit self, place: Int) -> Bool {
  var after = copy self
  after.hung.remove(place)
  if bests_among(after.stars()) != bests_among(@stars())
      or bests_among(after.reloaded().stars()) != bests_among(@reloaded().stars()) {
    return false
  }

  self = after
  true
}

fn Model.save_what_fits(edit self) {
  if @is_full { return }
  @saved_stars = @stars()
  for edit hung in @hung { hung.is_saved = true }
}

// The Bell that the test makes earns more than `poor`, and less than `good`.
type OldGown = free | poor | poor_by_eye | good

fn bell_of(gown: OldGown) -> Bell? {
  match gown {
    :free => none
    :poor => Bell { likeness: 20, is_by_eye: false }
    :poor_by_eye => Bell { likeness: 20, is_by_eye: true }
    :good => Bell { likeness: 99, is_by_eye: false }
  }
}

// The device is full, and has these portraits but not their stars.
fn open_full(gowns: [OldGown]) -> BrowserTab {
  tab = open_page()
  store_portraits(tab, List.filled_by(gowns.size, i => {
    bell = bell_of(gowns[i])
    job: Job = if bell is none { :free(:thermal) } else { :order(:bell) }
    stand_in(job, bell?.likeness, second: i, is_by_eye: bell?.is_by_eye else false)
  }))

  tab.set_storage_full(true)
  for key in ["20", "20-eye", "99"] { tab.store_file("salt-dress-scores/bell-{key}", none) }
  wait(100ms)
  tab.reload()
  wait(200ms)
  tab
}

fn expect_to_match(tab: BrowserTab, model: Model) {
  (best, by_eye) = bests_among(model.stars())
  tile = ["The Bell", "best {best}%", "{by_eye}% by eye"][..1 + min(best, 1) + min(by_eye, 1)]
  expect tab.attribute(css(".tile:first-child"), "aria-label") == tile.join(", ")

  tab.click("Gallery")
  shown = labels(tab).reversed().map(label => label.cut('%').0.cut(' ').1?.cut(' ').1?.to_int())
  expect shown == model.hung.map(hung => hung.bell.map(bell => Int(bell.likeness)))
  tab.click("Back to the lake")
}

type Step = make_a_bell | remove(place: Int) | make_room | fill | reload

fn expect_to_follow_the_model(gowns: [OldGown], steps: [Step]) {
  tab = open_full(gowns)
  var model = Model { hung: gowns.map(gown => Hung { bell: bell_of(gown), is_saved: true }) }
  for step in steps + [Step.reload] {
    match step {
      :make_a_bell => {
        tab.click("Start over")
        hold_space(tab, 6s)
        earned = Percent.of(likeness(tab)) else panic("it isn't a percentage")
        model.hung.push(Hung { bell: Bell { likeness: earned, is_by_eye: false }, is_saved: false })
        tab.click("Start over")
      }
      :remove(drawn) => if not model.hung.is_empty() {
        place = drawn % model.hung.size
        portrait = css(".wall button:nth-last-child({place + 1})")
        for button in ["Gallery", portrait, "Remove from gallery", "Remove"] { tab.click(button) }
        wait(2500ms)
        expect tab.is_visible(refusal) == not model.remove(place)
        if tab.is_visible(refusal) {
          wait(5s)
          tab.click("Close")
        }

        tab.click("Back to the lake")
      }
      :make_room | :fill => {
        model.is_full = step == :fill
        tab.set_storage_full(model.is_full)
        tab.click("Gallery")
        wait(5s)
        tab.click("Back to the lake")
      }
      :reload => {
        tab.reload()
        wait(200ms)
        model = model.reloaded()
      }
    }

    model.save_what_fits()
    expect_to_match(tab, model)
  }

  tab.close()
}

// A session takes some 20 seconds, so these are drawn from a few seeds, and not by the hundred.
test "whatever is waiting, removals last, no best falls, and what fits is saved" {
  set_time_limit(300s)
  var draws = random.new(each(0..8))
  gowns = List.filled_by(4, _ => OldGown.all[draws.below(OldGown.all.size)])
  steps = List.filled_by(9, _ => match draws.below(10) {
    0..=1 => Step.make_a_bell
    2..=5 => Step.remove(draws.below(60))
    6 => Step.make_room
    7..=8 => Step.fill
    else => Step.reload
  })

  expect_to_follow_the_model(gowns, steps)
}

test "one of two portraits with the same unsaved stars can go, and then the other can't" {
  set_time_limit(180s)
  expect_to_follow_the_model([:good, :good], [:remove(0), :remove(0)])
}

test "a saved portrait's stars aren't left to a better portrait that isn't saved" {
  set_time_limit(180s)
  steps = [Step.make_a_bell, :remove(0), :make_room, :fill, :remove(0)]
  expect_to_follow_the_model([:poor], steps)
}

test "a portrait that's removed while it's waiting isn't saved when there's room" {
  set_time_limit(180s)
  steps = [Step.make_a_bell, :make_a_bell, :make_a_bell, :remove(1), :remove(2), :make_room]
  expect_to_follow_the_model([:good], steps)
}

test "two tabs that are asking at the same time can't both remove the last hold on a best" {
  set_time_limit(180s)
  (first, second) = (open_full([:good, :good]), open_blank_tab())
  second.set_frame_rate(10)
  second.set_storage_full(true)
  go_to(second, "/")
  for (tab, end) in [(first, "first"), (second, "last")] {
    for button in ["Gallery", css(".wall button:{end}-child"), "Remove from gallery"] {
      tab.click(button)
    }
  }

  first.click("Remove")
  second.click("Remove")
  wait(3s)
  expect not first.is_visible(refusal) and second.is_visible(refusal)
  first.reload()
  expect kept_titles() == ["The Bell"] and bests(first)[0] == "★★★ 99%"
}
