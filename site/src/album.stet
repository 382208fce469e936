// The portraits and best likenesses that this browser keeps.
import json { Json }
import page
import router
import storage
import widgets/dialog
import widgets/toasts
import ./job { Job }
import ./portrait { Portrait }
import ./scores { Score, alone_holds_a_best, bests_of, lowest_unfinished }
import ./shelf { shelf }

// Each portrait is a record of its own, which outlasts a crash and can't spoil the others.
const portraits_name = "salt-dress-portraits"
live portrait_records = storage.records<Portrait>(portraits_name)
live portrait_shelf = shelf(@portrait_records, portraits_name)

// Earlier versions of the page kept them all in one text. Nothing is added to that any more.
data Album { portraits: List<Portrait> = [] }
Album is Json

const old_album_name = "salt-dress-album"
live old_album = storage.slot(old_album_name, Album {})

// Each best likeness is saved by itself too, and is never removed.
const scores_name = "salt-dress-scores"
live score_records = storage.records<Score>(scores_name)
live score_shelf = shelf(@score_records, scores_name)

// The id is a record's key, or the time of a portrait in the old album.
pub data Entry { key id: Text, portrait: Portrait }

// The newest is first.
pub live entries: List<Entry> = {
  earlier = @old_album.value.portraits.map(portrait => Entry { id: "{portrait.made}", portrait })
  recent = @portrait_shelf.all.map((id, portrait) => Entry { id, portrait })
  (earlier + recent).sorted_by(entry => entry.portrait.made).reversed()
}

live portraits = @entries.map(entry => entry.portrait)

pub live is_loading = @portrait_shelf.is_loading

live bests = bests_of(@portraits, @score_shelf.all.values())

pub fn best_for(job: Job) -> Int? { @bests.get((copy job, false))?.likeness }
pub fn best_by_eye_for(job: Job) -> Int? { @bests.get((copy job, true))?.likeness }

pub live are_bests_loading = @is_loading or @score_shelf.is_loading
pub live next_caller = lowest_unfinished(@bests)

// These are of new portraits, or of those that an earlier version kept.
live unsaved_bests = @bests.values().filter(best => not @score_shelf.all.has(best.key()))

// No best depends on a portrait that could be removed.
tested claim @score_shelf.is_loading or @unsaved_bests.is_empty()

task save_bests {
  run while not @score_shelf.is_loading
  restart on @unsaved_bests

  for best in @unsaved_bests { @score_shelf.add(best.key(), best) }
}

task guard_unsaved_work {
  run while not (@portrait_shelf.waiting.is_empty() and @score_shelf.waiting.is_empty())

  await router.ask_before_leaving("Leave, and lose what hasn't been saved?")
}

// A toast that has a button goes when its task stops.
task report_failure {
  run while @portrait_shelf.has_failed or @score_shelf.has_failed

  words = "Your changes couldn't be saved on this device."
  _ = await toasts.show_with_button(words, "OK", kind: :error, duration: 0s)
}

// Returns its id.
pub fn keep(portrait: Portrait) -> Text {
  id = page.uuid()
  @portrait_shelf.add(id, portrait)
  id
}

// Other files have no way to remove a portrait but this.
pub fn ask_to_remove(id: Text) {
  question = "Remove this portrait for good?"
  if not await dialog.confirm(question, accept: "Remove", is_destructive: true) { return }

  // Another tab may just have removed the other portrait that held the same stars.
  await @portrait_shelf.look_again()
  @old_album.read_again()
  if is_needed(id) {
    @score_shelf.save_waiting()
    await race(() => await until not is_needed(id), () => await sleep(2s))
  }

  if is_needed(id) {
    toasts.show("This portrait stays, since its stars couldn't be saved without it.", kind: :error)
  } else if await remove(id) {
    @score_shelf.save_waiting()
    @portrait_shelf.save_waiting()
  } else {
    toasts.show("This portrait stays, since this browser wouldn't remove it.", kind: :error)
  }
}

// Whether a best would fall without this portrait, as it may on a full device. One that would
// outlast a reload can't leave its stars to one that wouldn't.
fn is_needed(id: Str) -> Bool {
  entry = @entries.first_where(entry => entry.id == id) else return false
  unsaved = @portrait_shelf.waiting
  others =
    @entries.filter(other => other.id != id and (unsaved.has(id) or not unsaved.has(other.id)))
  saved_scores = @score_shelf.saved.values()
  alone_holds_a_best(entry.portrait, others.map(other => other.portrait), saved_scores)
}

// Returns false if the browser refuses.
fn remove(id: Str) -> Bool {
  if @portrait_shelf.all.has(id) { return await @portrait_shelf.remove(id) }

  // The slot's own `change` would take it out of the gallery even if that couldn't be saved.
  @old_album.read_again()
  rest = @old_album.value.portraits.filter(portrait => "{portrait.made}" != id)
  if rest.size == @old_album.value.portraits.size { return true }
  text: Text? = if rest.is_empty() { none } else { json.encode(Album { portraits: rest }) }
  Storage.set(:local, old_album_name, text)
}
