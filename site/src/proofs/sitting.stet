// The proof that a recording makes its gown again. Nothing here is ever run.
part of sitting

import ../attempt { Attempt }
import ../link { three_minutes }

// So far, the sitting has gone just as the recording says.
spec fn agrees(sitting: Sitting, recording: Recording) -> Bool {
  sitting.recording.wind == recording.wind and every tick in 0..sitting.tick {
    sitting.recording.is_held_at(tick) == recording.is_held_at(tick)
  }
}

spec fn is_in_time(sitting: Sitting, recording: Recording) -> Bool {
  sitting.tick <= recording.end() + hauling_ticks
}

// A player finishes a gown, in any wind and with any presses, and `recording` is what that leaves.
// Replaying it gives the very same sitting, if the last knot set within `hauling_ticks` of letting
// go. That it always does is up to the cloth and the crane, and is only tested.
pub fn replay_retraces(wind: Wind, presses: [Bool], recording: Recording) -> ProofOnly<Bool> {
  claim result

  replayed = replay(recording)
  var attempt = Attempt(wind)
  for is_held in presses {
    // The replay's loop keeps step with this one.
    invariant if agrees(attempt.sitting, recording) and is_in_time(attempt.sitting, recording) {
      identical(attempt.sitting, replay.given(recording).after(attempt.sitting.tick).sitting)
    }

    // It has also been through the sitting that a waiting gown goes back to.
    invariant if attempt.settled is some(settled) and agrees(settled, recording) {
      if is_in_time(settled, recording) {
        identical(settled, replay.given(recording).after(settled.tick).sitting)
      }
    }

    if attempt.sitting.gown.is_finished() { break }
    attempt.advance(is_held)
  }

  player = attempt.sitting
  proof_only(
    if player.gown.is_finished() and player.recording == recording {
      if is_in_time(player, recording) { identical(replayed, player) }
    },
  )
}

// The replay of a link goes through the start of any redo that has the same dips so far.
proof fn goes_through(source: Recording, stop: Int, recording: Recording, ticks: Int) {
  require ticks >= 0, replay_until.given(source, stop).reaches(ticks)
  require recording.end() <= three_minutes()

  spec kept = replay_until.given(source, stop).after(ticks).sitting
  claim kept.tick == ticks
  claim if agrees(kept, recording) and is_in_time(kept, recording) {
    identical(kept, replay.given(recording).after(ticks).sitting)
  }

  if ticks > 0 { goes_through(source, stop, recording, ticks - 1) }
}

// A redone gown's link makes that very gown too, whatever portrait it came from.
pub fn redo_retraces(
  source: Recording,
  stop: Int,
  presses: [Bool],
  recording: Recording,
) -> ProofOnly<Bool> {
  proved require recording.end() <= three_minutes()
  claim result

  replayed = replay(recording)
  var attempt = Attempt.resume(replay_until(source, stop))
  proof goes_through(source, stop, recording, replay_until.given(source, stop).passes())
  for is_held in presses {
    invariant attempt.settled is none and not attempt.kept.is_empty()
    invariant if agrees(attempt.sitting, recording) and is_in_time(attempt.sitting, recording) {
      identical(attempt.sitting, replay.given(recording).after(attempt.sitting.tick).sitting)
    }

    if attempt.sitting.gown.is_finished() { break }

    // The recording has just what the crane heard, so the replay plays the same tick.
    spec earlier = attempt.sitting
    spec is_heard = is_held and not attempt.is_letting_go()
    attempt.advance(is_held)
    prove attempt.sitting.tick == earlier.tick + 1
    prove attempt.sitting.recording.is_held_at(earlier.tick) == is_heard
    prove if agrees(attempt.sitting, recording) {
      agrees(earlier, recording) and recording.is_held_at(earlier.tick) == is_heard
    }
  }

  player = attempt.sitting
  proof_only(
    if player.gown.is_finished() and player.recording == recording {
      if is_in_time(player, recording) { identical(replayed, player) }
    },
  )
}

// A redone gown whose other dips are repeated at the same moments is the gown that the portrait's
// recording makes. `stop` is the tick at which the last kept dip was let go.
pub fn repeating_remakes(recording: Recording, stop: Int) -> ProofOnly<Bool> {
  proved require 0 <= stop <= recording.end() <= three_minutes(), not recording.is_held_at(stop)
  claim result

  replayed = replay(recording)
  var attempt = Attempt.resume(replay_until(recording, stop))
  proof goes_through(recording, stop, recording, replay_until.given(recording, stop).passes())
  while not attempt.sitting.gown.is_finished()
      and attempt.sitting.tick < recording.end() + hauling_ticks {
    invariant attempt.settled is none and attempt.kept.last() is some(last) and last.to <= stop
    invariant attempt.sitting.gown.is_finished() or attempt.sitting.tick >= stop
    invariant identical(
      attempt.sitting,
      replay.given(recording).after(attempt.sitting.tick).sitting,
    )

    attempt.advance(recording.is_held_at(attempt.sitting.tick))
  }

  proof_only(identical(attempt.sitting, replayed))
}

// However long a sitting goes on, a panel that's stiff stays stiff, and the crust keeps its shape.
pub fn crust_lasts(start: Sitting, presses: [Bool]) -> ProofOnly<Bool> {
  claim result

  var sitting = copy start
  for is_held in presses {
    // Each tick keeps both, and a knot that has set stays set for the next.
    invariant keeps_salt(start.gown, sitting.gown) and keeps_shape(start.gown, sitting.gown)

    sitting.advance(is_held)
  }

  proof_only(keeps_salt(start.gown, sitting.gown) and keeps_shape(start.gown, sitting.gown))
}
