import ./attempt { Attempt }
import ./portrait { portrait_of }
import ./recording { Dip }
import ./sitting { replay }
import ./test_helpers/samples { play_attempt, portrait_for, recorded }
import ./wind { Wind }

fn choices(dips: [(Int, Int)]) -> List<Int> { choices_for(recorded(:thermal, dips)) }

test "each dip but the first is offered, unless the gown is too long for a link" {
  expect choices([]) == [] and choices([(0, 400)]) == []
  expect choices([(0, 90), (100, 110), (120, 130), (140, 500)]) == [2, 3, 4]
  expect choices([(0, 90), (10_500, 10_800)]) == [2] and choices([(0, 90), (10_500, 10_801)]) == []
}

test "a redone gown begins as the last kept dip is let go" {
  wave = portrait_for(:wave, [(252, 348), (420, 528), (750, 870), (1098, 1240)])
  starts = [2, 3, 4].map(chosen => redo_of(wave, chosen).sitting)
  expect starts.map(start => (start.tick, start.gown.stiff_count()))
    == [(348, 72), (528, 280), (870, 508)]
}

fn finish(edit attempt: Attempt) -> Portrait {
  while not attempt.sitting.gown.is_finished() { attempt.advance(true) }
  portrait_of(attempt.sitting, :free(attempt.sitting.recording.wind), none, Moment.epoch())
}

// Each span is a pause and then a dip. The first pause can be long enough to go back a round.
test "a redo has the very sitting that the player had, and the same dips make the same gown" (
  wind: Wind,
  wait: u8,
  spans: [(u8, u8); 3],
  pick: u8,
) {
  set_time_limit(180s)
  var first = Attempt(wind), as_let_go = List<Sitting>()
  play_attempt(edit first, false, 5 * Int(wait))
  for (pause, dip) in spans {
    play_attempt(edit first, true, 1 + Int(dip) / 4)
    as_let_go.push(first.sitting)
    play_attempt(edit first, false, 1 + Int(pause) / 4)
  }

  portrait = finish(edit first)
  kept = 1 + Int(pick) % 3
  var second = Attempt.resume(redo_of(portrait, kept + 1).sitting)
  expect second.sitting == as_let_go[kept - 1]
  while second.sitting.tick < first.sitting.tick {
    second.advance(portrait.recording.is_held_at(second.sitting.tick))
  }

  expect second.sitting == first.sitting
}

test "a press in a redone gown's first tick is a new dip, and the link makes that very gown" {
  bell = portrait_for(:bell, [(252, 354), (432, 664)])
  var attempt = Attempt.resume(redo_of(bell, 2).sitting)
  redone = finish(edit attempt)
  [kept, new] = redone.recording.dips else panic("there aren't two dips")
  expect kept == Dip { from: 252, to: 354 } and new.from == 355

  sent = link.parse(link.write(redone.recording) else "") else panic("it has no link")
  expect replay(sent) == attempt.sitting
}

test "a redone gown never goes back a round, even if its kept dip left it bare" {
  var attempt = Attempt.resume(redo_of(portrait_for(:bell, [(30, 36), (252, 547)]), 2).sitting)
  play_attempt(edit attempt, false, 1100)
  expect attempt.sitting.tick == 1136 and attempt.age == 1136 and not attempt.is_half_made()
}
