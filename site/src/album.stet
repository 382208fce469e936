// The portraits and best likenesses that this browser keeps, and which are being looked at.
import json { Json }
import page
import storage
import widgets/dialog
import widgets/toasts
import ./job { Job }
import ./portrait { Portrait }
import ./scores { Score, bests_of, lowest_unfinished, score_of }

// Each portrait is a record of its own, which outlasts a crash and can't spoil the others.
live records = storage.records<Portrait>("salt-dress-portraits")

// Earlier versions of the page kept them all in one text. Nothing is added to that any more.
data Album { portraits: List<Portrait> = [] }
Album is Json

live old_album = storage.slot("salt-dress-album", Album {})

// Each best likeness is saved by itself too, and is never removed.
live saved_scores = storage.records<Score>("salt-dress-scores")

// The id is a record's key, or the time of a portrait in the old album.
pub data Entry { key id: Text, portrait: Portrait }

// The newest is first.
pub live entries: List<Entry> = {
  earlier = @old_album.value.portraits.map(portrait => Entry { id: "{portrait.made}", portrait })
  recent = @records.all.map((id, portrait) => Entry { id, portrait })
  (earlier + recent).sorted_by(entry => entry.portrait.made).reversed()
}

live portraits = @entries.map(entry => entry.portrait)

pub live is_loading = @records.is_loading

var shown_id: Text? = none
pub live on_show: Entry? = @entries.first_where(entry => entry.id == @shown_id)
pub var is_browsing = false
pub var shows_roll = false

// Whatever is on show is in the gallery.
tested claim if @on_show is some(shown) { @entries.any(entry => entry.id == shown.id) }

pub live is_open = @is_browsing or @shows_roll or @on_show is not none

live bests = bests_of(@portraits, @saved_scores.all.values())

pub fn best_for(job: Job) -> Int? { @bests.get((copy job, false))?.likeness }
pub fn best_by_eye_for(job: Job) -> Int? { @bests.get((copy job, true))?.likeness }

pub live are_bests_loading = @is_loading or @saved_scores.is_loading
pub live next_caller = lowest_unfinished(@bests)

// These are of new portraits, or of those that an earlier version kept.
live unsaved_bests = @bests.values().filter(best => not @saved_scores.all.has(best.key()))

// No best depends on a portrait that could be removed.
tested claim @saved_scores.is_loading or @unsaved_bests.is_empty()

task save_bests {
  run while not @saved_scores.is_loading
  restart on @unsaved_bests

  for best in @unsaved_bests { @saved_scores.set(best.key(), best) }
}

// Returns its id.
pub fn keep(portrait: Portrait) -> Text {
  id = page.uuid()
  @records.set(id, portrait)
  id
}

// Other files have no way to remove a portrait but this.
pub fn ask_to_remove(id: Text) {
  question = "Remove this portrait for good?"
  if not await dialog.confirm(question, accept: "Remove", is_destructive: true) { return }
  entry = @entries.first_where(entry => entry.id == id) else return
  if await secure_stars(entry.portrait) {
    remove(id)
  } else {
    toasts.show("This portrait stays, since its stars couldn't be saved without it.", kind: :error)
  }
}

// Returns false if the portrait is all that holds a best likeness, as it may be on a full device.
fn secure_stars(portrait: Portrait) -> Bool {
  score = score_of(portrait) else return true
  held = @bests.values().filter(best => score.holds(best))
  if held.is_empty() { return true }
  if not (held.all(best => @saved_scores.all.has(best.key())) and @saved_scores.is_saved) {
    for best in held { @saved_scores.set(best.key(), best) }

    // `has_failed` may be left over from an earlier save, so this goes by the time.
    await race(() => await until @saved_scores.is_saved, () => await sleep(2s))
  }

  @saved_scores.is_saved
}

fn remove(id: Str) {
  if @records.all.has(id) {
    @records.remove(id)
  } else {
    @old_album.change(album => album.portraits.retain(portrait => "{portrait.made}" != id))
  }
}

pub fn browse() { @is_browsing = true }
pub fn show_roll() { @shows_roll = true }
pub fn show(id: Str) { @shown_id = id }

// This goes back to the gallery, if that's where the portrait was opened from.
pub fn close_portrait() { @shown_id = none }

pub fn close() {
  @shown_id = none
  @is_browsing = false
  @shows_roll = false
}
