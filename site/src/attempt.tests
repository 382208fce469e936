import ./guide { guide_for }
import ./recording { Dip }
import ./sitting { replay }
import ./test_helpers/samples { commission_of, play_attempt }

// A longer wait only repeats the third round.
test "going back a round moves no knot by a fifth of a millimeter, and doesn't change the air" {
  set_time_limit(120s)
  for wind in Wind.all {
    var attempt = Attempt(wind)
    for age in 1..=3 * wind.period() {
      var onward = copy attempt.sitting
      onward.advance(false)
      attempt.advance(false)
      expect attempt.age == age and attempt.sitting.air() == wind.air_at(age)
      for i, knot in attempt.sitting.gown.knots {
        expect (knot.place.vector() - onward.gown.knots[i].place.vector()).length() < 0.02
      }
    }

    expect attempt.sitting.tick == wind.period()
  }
}

test "the marks come when they would have if the gown never went back" {
  set_time_limit(120s)
  queen = commission_of(:order(:queen))
  var attempt = Attempt(:bellows), plain = Sitting(:bellows)
  for _ in 0..1100 {
    attempt.advance(false)
    plain.advance(false)
    (shown, due) = (guide_for(queen, attempt.sitting), guide_for(queen, plain))
    expect shown.mark.from - attempt.sitting.tick == due.mark.from - plain.tick
    expect shown.words() == due.words()
  }
}

test "two minutes of dipping fit in a link that makes the very gown, after the worst wait" {
  set_time_limit(120s)

  // The Mistral's round is the longest, and this is the last tick of its sixth.
  var attempt = Attempt(:mistral)
  play_attempt(edit attempt, false, 6 * 680 - 1)
  play_attempt(edit attempt, true, 100)
  play_attempt(edit attempt, false, 6900)
  play_attempt(edit attempt, true, 400)
  [first, last] = attempt.sitting.recording.dips else panic("there aren't two dips")
  expect first == Dip { from: 1359, to: 1459 } and last.from == 8359 and last.to >= 1359 + 7200

  sent = link.parse(link.write(attempt.sitting.recording) else "") else panic("it has no link")
  var made = replay(sent)
  expect made.gown.is_finished()
  while made.tick < attempt.sitting.tick { made.advance(false) }
  expect made.gown == attempt.sitting.gown
}

test "a gown that has been dipped never goes back" {
  var attempt = Attempt(:bellows)
  play_attempt(edit attempt, false, 679)
  play_attempt(edit attempt, true, 1)
  play_attempt(edit attempt, false, 400)
  expect attempt.sitting.tick == 1080
    and attempt.sitting.recording.dips == [Dip { from: 679, to: 680 }]
}
