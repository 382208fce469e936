import ./commission { Commission }
import ./link
import ./pattern { columns, first_skirt_knot, panel_count }
import ./recording { Dip }
import ./silhouette { Silhouette }
import ./test_helpers/samples { play }

test "no wind blows the hem into the lake by itself" {
  for wind in Wind.all {
    var sitting = Sitting(wind)
    play(edit sitting, false, wind.period() + 60)
    expect sitting.gown.knots.all(knot => knot.salt == 0)
  }
}

test "a short dip stiffens the hem alone, and the silk above it goes on moving" {
  var sitting = Sitting(:thermal)
  play(edit sitting, true, 70)
  play(edit sitting, false, 30)
  dipped = copy sitting.gown
  expect dipped.is_stiff(panel_count - 1) and not dipped.is_stiff(panel_count - 6 * columns)

  play(edit sitting, false, 200)
  expect sitting.gown.stiff_count() == dipped.stiff_count()
  silk = first_skirt_knot + 5 * columns
  expect sitting.gown.knots[silk].place.x > dipped.knots[silk].place.x + 10 * vector.steps_per_cm
}

fn hem_width(gown: Gown) -> Int {
  across = gown.knots[knot_count - columns..].map(knot => knot.place.x)
  (across.max() else 0) - (across.min() else 0)
}

test "the hem sets quickly, in the pose that it had as it touched the water" {
  // In the Thermal, the first press is in the updraft and the second in the lull.
  widths = [270, 440].map(press => {
    var sitting = Sitting(:thermal)
    play(edit sitting, false, press)
    while sitting.gown.knots.all(knot => knot.salt == 0) { sitting.advance(true) }
    touching = hem_width(sitting.gown)
    play(edit sitting, true, wind.ticks_per_second / 2)
    expect sitting.gown.knots[knot_count - columns..].all(knot => knot.is_set())
    expect (hem_width(sitting.gown) - touching).abs() < touching / 10
    hem_width(sitting.gown)
  })

  expect widths[0] > 2 * widths[1]
}

test "one long dip finishes the gown, and then the crane hauls it out though the button is held" {
  var sitting = Sitting(:tempest)
  play(edit sitting, true, 700)
  expect sitting.gown.stiff_count() == panel_count
  expect sitting.gown.knots.all(knot => knot.place.y < sitting.waterline)
  expect sitting.recording.end() < 450
}

test "replaying any sitting's recording makes the very same gown" (wind: Wind, spans: [u8; 5]) {
  set_time_limit(120s)
  var sitting = Sitting(wind)
  for i, span in spans { play(edit sitting, i % 2 == 1, Int(span) / 2) }
  while not sitting.gown.is_finished() { sitting.advance(true) }
  expect replay(sitting.recording).gown == sitting.gown
}

test "a replay whose dips run out stops with the gown unfinished" {
  sitting = replay(Recording { wind: :bellows, dips: [Dip { from: 10, to: 90 }] })
  expect sitting.tick == 150 and 0 < sitting.gown.stiff_count() < panel_count
}

// Lets go, and waits for twice as long as a replay would.
fn haul_out(edit sitting: Sitting) {
  for _ in 0..2 * hauling_ticks {
    if not sitting.gown.is_finished() { sitting.advance(false) }
  }
}

// What a friend gets from the link to a finished gown.
fn commission_from_link(sitting: Sitting) -> Commission? {
  commission.from_recording(try link.parse(try link.write(sitting.recording)))
}

test "a gown that sets after the button was let go still makes a link that works" {
  set_time_limit(120s)
  for wind in Wind.all {
    var held = Sitting(wind), late_finishes = 0
    while not held.gown.is_finished() {
      // This tries letting go at each tick in which the top of the bodice is going under.
      if held.waterline < to_steps(5.0) {
        var let_go = copy held
        haul_out(edit let_go)
        if let_go.gown.is_finished() {
          expect let_go.tick > let_go.recording.end()
          expect commission_from_link(let_go)?.outline == Silhouette.of_gown(let_go.gown)
          late_finishes += 1
        }
      }

      held.advance(true)
    }

    expect late_finishes > 0
  }
}

test "however the button is worked, salting ends well within `hauling_ticks` of letting go" (
  wind: Wind,
  first_press: u8,
  spans: [u8; 5],
) {
  set_time_limit(120s)
  var sitting = Sitting(wind)
  play(edit sitting, false, first_press)
  for i, span in spans {
    play(edit sitting, i % 2 == 0, Int(span) / if i % 2 == 0 { 2 } else { 16 })
  }

  play(edit sitting, false, hauling_ticks / 2)
  salt = sitting.gown.knots.map(knot => knot.salt)
  play(edit sitting, false, 2 * hauling_ticks)
  expect sitting.gown.knots.map(knot => knot.salt) == salt
}

test "a gown that's finished in many short dips makes a link that works" {
  for (down, up) in [(9, 1), (20, 2), (30, 3)] {
    var sitting = Sitting(:tempest)
    while not sitting.gown.is_finished() and sitting.tick < 1000 {
      sitting.advance(sitting.tick % (down + up) < down)
    }

    expect sitting.gown.is_finished() and sitting.recording.dips.size > 15
    expect commission_from_link(sitting)?.outline == Silhouette.of_gown(sitting.gown)
  }
}
