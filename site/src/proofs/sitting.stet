// The proof that a recording makes its gown again. Nothing here is ever run.
part of sitting

import ../attempt { Attempt }

// So far, the sitting has gone just as the recording says.
spec fn agrees(sitting: Sitting, recording: Recording) -> Bool {
  sitting.recording.wind == recording.wind and every tick in 0..sitting.tick {
    sitting.recording.is_held_at(tick) == recording.is_held_at(tick)
  }
}

spec fn is_in_time(sitting: Sitting, recording: Recording) -> Bool {
  sitting.tick <= recording.end() + hauling_ticks
}

// A player finishes a gown, in any wind and with any presses, and `recording` is what that leaves.
// Replaying it gives the very same sitting, if the last knot set within `hauling_ticks` of letting
// go. That it always does is up to the cloth and the crane, and is only tested.
pub fn replay_retraces(wind: Wind, presses: [Bool], recording: Recording) -> ProofOnly<Bool> {
  claim result

  replayed = replay(recording)
  var attempt = Attempt(wind)
  for is_held in presses {
    // The replay's loop keeps step with this one.
    invariant if agrees(attempt.sitting, recording) and is_in_time(attempt.sitting, recording) {
      identical(attempt.sitting, replay.given(recording).after(attempt.sitting.tick).sitting)
    }

    // It has also been through the sitting that a waiting gown goes back to.
    invariant if attempt.settled is some(settled) and agrees(settled, recording) {
      if is_in_time(settled, recording) {
        identical(settled, replay.given(recording).after(settled.tick).sitting)
      }
    }

    if attempt.sitting.gown.is_finished() { break }
    attempt.advance(is_held)
  }

  player = attempt.sitting
  proof_only(
    if player.gown.is_finished() and player.recording == recording {
      if is_in_time(player, recording) { identical(replayed, player) }
    },
  )
}

// However long a sitting goes on, a panel that's stiff stays stiff, and the crust keeps its shape.
pub fn crust_lasts(start: Sitting, presses: [Bool]) -> ProofOnly<Bool> {
  claim result

  var sitting = copy start
  for is_held in presses {
    // Each tick keeps both, and a knot that has set stays set for the next.
    invariant keeps_salt(start.gown, sitting.gown) and keeps_shape(start.gown, sitting.gown)

    sitting.advance(is_held)
  }

  proof_only(keeps_salt(start.gown, sitting.gown) and keeps_shape(start.gown, sitting.gown))
}
