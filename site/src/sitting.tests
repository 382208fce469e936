import ./pattern { columns, first_skirt_knot, panel_count }
import ./recording { Dip }

fn play(edit sitting: Sitting, is_held: Bool, ticks: Int) {
  for _ in 0..ticks { sitting.advance(is_held) }
}

test "no wind blows the hem into the lake by itself" {
  for wind in Wind.all {
    var sitting = Sitting(wind)
    play(edit sitting, false, wind.period() + 60)
    expect sitting.gown.knots.all(knot => knot.salt == 0)
  }
}

test "a short dip stiffens the hem alone, and the silk above it goes on moving" {
  var sitting = Sitting(:thermal)
  play(edit sitting, true, 70)
  play(edit sitting, false, 30)
  dipped = copy sitting.gown
  expect dipped.is_stiff(panel_count - 1) and not dipped.is_stiff(panel_count - 6 * columns)

  play(edit sitting, false, 200)
  expect sitting.gown.stiff_count() == dipped.stiff_count()
  silk = first_skirt_knot + 5 * columns
  expect sitting.gown.knots[silk].place.x > dipped.knots[silk].place.x + 10 * vector.steps_per_cm
}

test "one long dip finishes the gown, and then the crane hauls it out though the button is held" {
  var sitting = Sitting(:tempest)
  play(edit sitting, true, 700)
  expect sitting.gown.stiff_count() == panel_count
  expect sitting.gown.knots.all(knot => knot.place.y < sitting.waterline)
  expect sitting.recording.end() < 450
}

test "replaying any sitting's recording makes the very same gown" (wind: Wind, spans: [u8; 5]) {
  set_time_limit(120s)
  var sitting = Sitting(wind)
  for i, span in spans { play(edit sitting, i % 2 == 1, Int(span) / 2) }
  while not sitting.gown.is_finished() { sitting.advance(true) }
  expect replay(sitting.recording).gown == sitting.gown
}

test "a replay whose dips run out stops with the gown unfinished" {
  sitting = replay(Recording { wind: :bellows, dips: [Dip { from: 10, to: 90 }] })
  expect sitting.tick == 150 and 0 < sitting.gown.stiff_count() < panel_count
}
