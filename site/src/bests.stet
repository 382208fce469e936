// The best likenesses that this browser keeps.
import storage
import ./album
import ./job { Job }
import ./scores { Score, bests_of, lowest_unfinished }
import ./shelf { shelf }

// Each score is a record of its own, and is never removed.
const name = "salt-dress-scores"
live records = storage.records<Score>(name)
live kept = shelf(@records, name)

live portraits = album.entries.map(entry => entry.portrait)
live bests = bests_of(@portraits, @kept.all.values())

pub fn best_for(job: Job) -> Int? { @bests.get((copy job, false))?.likeness }
pub fn best_by_eye_for(job: Job) -> Int? { @bests.get((copy job, true))?.likeness }

pub live next_caller = lowest_unfinished(@bests)

pub live is_loading = album.is_loading or @kept.is_loading
pub live is_all_saved = @kept.waiting.is_empty()
pub live has_failed = @kept.has_failed

// These are on the disk, and so would outlast a reload.
pub fn saved_scores() -> List<Score> { @kept.saved.values() }

pub fn save_waiting() { @kept.save_waiting() }

// These are of new portraits, or of those that an earlier version kept.
live unsaved_bests = @bests.values().filter(best => not @kept.all.has(best.key()))

// No best depends on a portrait that could be removed.
tested claim @kept.is_loading or @unsaved_bests.is_empty()

task save_bests {
  run while not @kept.is_loading
  restart on @unsaved_bests

  for best in @unsaved_bests { @kept.add(best.key(), best) }
}
