// A silhouette to build toward.
import ./playback
import ./recording { Dip, Recording }
import ./silhouette { Silhouette }
import ./sitting { replay }

// No commission is drawn by hand. Its outline is that of the finished gown which its recorded dips
// make in its own wind, and other files can't build one in any other way.
pub type Commission {
  pub readonly recording: Recording,
  pub readonly outline: Silhouette,
  milestones: List<Int>,
}
  claim replay(@recording).gown.is_finished()
  claim @outline == Silhouette.of_gown(replay(@recording).gown)

// Returns none if the dips leave some of the gown soft.
pub fn from_recording(take recording: Recording) -> Commission? {
  claim (result is none) == not replay(recording).gown.is_finished()
  claim if result is some(commission) { commission.recording == recording }

  made = playback.outcome_of(recording)
  if not made.is_finished { return none }
  Commission { recording, outline: made.outline, milestones: made.milestones }
}

// Which of the recorded dips suits a gown with this many stiff panels. It's the one that began with
// the nearest count, so a dip that was too short or too long doesn't put the player out of step.
// Of two with the same count it's the first, which may have lowered the crane for the second.
pub fn Commission.dip_for(self, stiff_count: Int) -> Int {
  var nearest = 0
  for i, milestone in @milestones {
    if (milestone - stiff_count).abs() < (@milestones[nearest] - stiff_count).abs() { nearest = i }
  }

  nearest
}

pub table stars_for(likeness: Int) -> Int {
  93..=100 => 3
  85..=92  => 2
  70..=84  => 1
  else     => 0
}

test "dips that leave silk bare make no commission" {
  recording = Recording { wind: :thermal, dips: [Dip { from: 0, to: 200 }] }
  expect from_recording(recording) is none
}
