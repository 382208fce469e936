// The forecast, the marks and the maker's replay, as the page shows them.
import test_tabs { BrowserTab, becomes_true, css, role, wait }
import ../test_helpers/steps { advice, hold_space, is_held, likeness, open_page, stiff }
import ../wind { Air, Gust, Wind }

with test_tabs

test "the mark reaches the line in the updraft, just as the page says to hold" {
  set_time_limit(120s)
  tab = open_page()
  expect tab.texts(css(".blowing")) == ["Lull"]
  expect tab.texts(role(:status)) == ["Dip 1 of 2: wait for the gold mark"]
  expect becomes_true(5s, () => tab.is_visible("Dip 1 of 2: hold now"))
  expect tab.texts(css(".blowing")) == ["Updraft"]

  // The Bell's first dip is 100 ticks long, on a strip of 600, and a frame is 6 ticks.
  strip = tab.bounding_box(css(".forecast"))
  mark = tab.bounding_box(css(".mark"))
  expect mark.width.is_near(strip.width / 6.0, 1.0)
  expect 0.0 <= tab.bounding_box(css(".now")).x - mark.x <= strip.width / 100.0
}

test "the marks can be put away" {
  tab = open_page()
  expect tab.texts(css(".mark")) == ["Dip 1"]
  tab.click("Marks")
  expect tab.count(css(".mark")) == 0
  expect tab.is_visible("Hold when you like the shape, and let go before it changes.")
}

test "the maker's replay ignores the player, matches perfectly, and gives the player's gown back" {
  set_time_limit(180s)
  tab = open_page()
  hold_space(tab, 1500ms)
  wait(500ms)
  own = stiff(tab)
  expect own > 0

  tab.click("Watch it made")
  hold_space(tab, 2s)
  expect stiff(tab) == 0 and not is_held(tab)
  wait(3s)
  expect is_held(tab)
  wait(12s)
  expect stiff(tab) == 800 and likeness(tab) == 100
  wait(3s)
  expect tab.count(role(:dialog)) == 0

  tab.click("Back to my gown")
  expect stiff(tab) == own and not is_held(tab)
}

// The gust that the air is most like.
fn nearest_gust(air: Air) -> Gust {
  Gust.all.min_by(gust => {
    (1000.0 * ((gust.sway - air.sway).abs() + (gust.lift - air.lift).abs())).to_int_clamped()
  }) else panic("there are no gusts")
}

// `Sitting.advance` is proved to blow the cloth with `air_at` of its tick.
fn expect_a_true_forecast(tab: BrowserTab, wind: Wind, now: Int) {
  strip = tab.bounding_box(css(".forecast"))
  line = tab.bounding_box(css(".now")).x
  names = tab.texts(css(".gust"))
  boxes = tab.bounding_boxes(css(".gust"))
  expect boxes[0].x <= strip.x and boxes.any(box => box.x + box.width >= strip.x + strip.width)
  for i, box in boxes {
    from = now + (600.0 * (box.x - line) / strip.width).round().to_int_clamped()
    to = from + (600.0 * box.width / strip.width).round().to_int_clamped()
    steady = wind.air_at((from + to) / 2)
    expect names[i] == nearest_gust(steady).label

    // A gust's box begins when the air is halfway there from the gust before.
    (earlier, turning) = (wind.air_at(from - (to - from) / 2), wind.air_at(from))
    expect turning.sway.is_near((earlier.sway + steady.sway) / 2.0, 0.001)
    expect turning.lift.is_near((earlier.lift + steady.lift) / 2.0, 0.001)
    if from <= now < to { expect tab.texts(css(".blowing")) == [names[i]] }
  }
}

test "the forecast shows each gust just when it blows, in every wind" {
  set_time_limit(120s)
  tab = open_page()
  tab.click("Dip freely")
  for wind in Wind.all.reversed() {
    tab.click(wind.title)
    expect_a_true_forecast(tab, wind, 0)
    wait(900ms)
    expect_a_true_forecast(tab, wind, 54)
  }

  wait(8s)
  expect_a_true_forecast(tab, :thermal, 534)
}

// How much the breeze shows along a line across the sky, to the left of the gown.
fn wisps(tab: BrowserTab) -> List<Int> {
  box = tab.bounding_box(css("#lake"))
  List.filled_by(
    300,
    i => tab.color_at(css("#lake"), box.width * 0.15 + F64(i), box.height / 3.0).a,
  )
}

// The Bellows goes back at tick 680, unless there has been a dip.
test "neither the forecast nor the breeze jumps when a waiting gown goes back a round" {
  set_time_limit(180s)
  (waiting, tapped) = (open_page(), open_page())
  waiting.click("The Queen")
  tapped.click("The Queen")
  hold_space(tapped, 100ms)
  wait(11100ms)
  for now in [672, 678, 684, 690] {
    expect_a_true_forecast(waiting, :bellows, now)
    expect waiting.bounding_boxes(css(".gust, .mark")) == tapped.bounding_boxes(css(".gust, .mark"))
    wait(100ms)
  }

  seen = wisps(waiting)
  expect seen.any(opacity => opacity > 0) and seen == wisps(tapped)
}

// The advice, and whether it's on gold.
fn cue(tab: BrowserTab) -> (Text, Bool) { (advice(tab), tab.count(css(".advice.urgent")) == 1) }

test "the advice follows each dip, and is on gold just when it's time to press or let go" {
  set_time_limit(120s)
  tab = open_page()
  tab.click("Start over")
  wait(2s)
  hold_space(tab, 100ms)
  expect cue(tab) == ("Dip 1 of 2: this isn't the maker's moment", false)

  tab.click("Start over")
  var now = 0
  for (tick, is_pressed, words, is_gold) in [
    (252, false, "Dip 1 of 2: hold now", true),
    (300, true, "Dip 1 of 2: keep holding", false),
    (354, true, "Dip 1 of 2: let go", true),
    (750, false, "Dip 2 of 2: hold now", true),
    (780, true, "Dip 2 of 2: hold until it's all salt", false),
  ] {
    if is_pressed != is_held(tab) {
      if is_pressed { tab.key_down("space") } else { tab.key_up("space") }
    }

    wait(1s * (tick - now) / 60)
    now = tick
    expect cue(tab) == (words, is_gold)
  }

  expect tab.texts(css(".figure dt")) == ["Stiff panels", "Likeness now"]
  wait(3400ms)
  expect stiff(tab) == 800 and tab.texts(css(".figure dt")) == ["Stiff panels", "Likeness"]
  expect cue(tab) == ("It's all salt. Start over, or choose a commission.", false)
}

test "with the marks off, the advice says that the maker is dipping, and then that it's done" {
  set_time_limit(120s)
  tab = open_page()
  for button in ["Marks", "Watch it made"] { tab.click(button) }
  wait(1s)
  expect cue(tab) == ("These are the maker's recorded dips.", false)
  wait(17s)
  expect cue(tab) == ("That's how it was made.", false)
}
