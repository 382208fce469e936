// The best likenesses that this browser keeps.
import storage
import ./album
import ./scores { Best, Score, ScoredJob, bests_of, lowest_unfinished, scores_to_save }
import ./shelf { shelf }

// Each score is a record of its own, and is never removed.
const name = "salt-dress-scores"
live records = storage.records<Score>(name)
live kept = shelf(@records, name)

live portraits = album.entries.map(entry => entry.portrait)
live bests = bests_of(@portraits, @kept.all.values())

// Returns none for a job that has never been finished.
pub fn for_job(job: ScoredJob) -> Best? { @bests.get(job) }

pub live next_caller = lowest_unfinished(@bests)

pub live is_loading = album.is_loading or @kept.is_loading
pub live is_all_saved = @kept.waiting.is_empty()
pub live has_failed = @kept.has_failed

// These are on the disk, and so would outlast a reload.
pub fn saved_scores() -> List<Score> { @kept.saved.values() }

pub fn save_waiting() { @kept.save_waiting() }

// These are of new portraits, or of those that an earlier version kept.
live unsaved_bests = scores_to_save(@bests).filter(score => not @kept.all.has(score.key()))

// No best depends on a portrait that could be removed.
tested claim @kept.is_loading or @unsaved_bests.is_empty()

task save_bests {
  run while not @kept.is_loading
  restart on @unsaved_bests

  for score in @unsaved_bests { @kept.add(score.key(), score) }
}
