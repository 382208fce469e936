// The start of a new gown, which keeps a portrait's first dips.
import ./link
import ./portrait { Portrait }
import ./recording { Recording }
import ./sitting { Sitting, replay_until }

// Other files can make one only from a portrait.
pub type Redo {
  pub readonly sitting: Sitting,
  // Whether the kept dips were made by eye.
  pub readonly is_by_eye: Bool,
}

// The dips that a gown can be redone from, by their numbers, which begin at 1.
pub fn choices_for(recording: Recording) -> List<Int> {
  // Those are all but the first, unless the last ends after a link's three minutes.
  claim result.size
    == if recording.end() > link.three_minutes() { 0 } else { max(recording.dips.size - 1, 0) }
  claim every i, number in result { number == i + 2 }

  if not link.fits(recording) { return [] }
  List.filled_by(max(recording.dips.size - 1, 0), i => i + 2)
}

// Plays the dips before the chosen one, up to the moment at which the last of them was let go.
pub fn redo_of(portrait: Portrait, chosen: Int) -> Redo {
  require 2 <= chosen <= portrait.recording.dips.size
  claim identical(
    result.sitting,
    replay_until(portrait.recording, portrait.recording.dips[chosen - 2].to),
  )

  claim result.is_by_eye == portrait.is_by_eye

  last_kept = portrait.recording.dips[chosen - 2]
  Redo { sitting: replay_until(portrait.recording, last_kept.to), is_by_eye: portrait.is_by_eye }
}
