// Plays a whole recording at once. The page runs this file as Wasm, which is several times faster.
import ./recording { Recording }
import ./silhouette { Silhouette }
import ./sitting { replay }

pub data Outcome { is_finished: Bool, outline: Silhouette, milestones: List<Int> }

export fn outcome_of(recording: Recording) -> Outcome {
  made = replay(recording)
  Outcome {
    is_finished: made.gown.is_finished(),
    outline: Silhouette.of_gown(made.gown),
    milestones: made.milestones,
  }
}
