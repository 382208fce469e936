// The portraits that this browser keeps. No other file needs to know which version saved one.
import page
import storage
import ./old_album
import ./portrait { Portrait }
import ./shelf { shelf }

// Each portrait is a record of its own, which outlasts a crash and can't spoil the others.
const name = "salt-dress-portraits"
live records = storage.records<Portrait>(name)
live kept = shelf(@records, name)

pub data Entry { key id: Text, portrait: Portrait }

// The newest is first.
pub live entries: List<Entry> = {
  earlier = old_album.all.map(((id, portrait)) => Entry { id, portrait })
  recent = @kept.all.map((id, portrait) => Entry { id, portrait })
  (earlier + recent).sorted_by(entry => entry.portrait.made).reversed()
}

pub live is_loading = @kept.is_loading
pub live is_all_saved = @kept.waiting.is_empty()
pub live has_failed = @kept.has_failed

// Whether the portrait isn't on the disk yet, so that a reload would lose it.
pub fn is_waiting(id: Str) -> Bool { @kept.waiting.has(id) }

// Returns its id.
pub fn keep(portrait: Portrait) -> Text {
  id = page.uuid()
  @kept.add(id, portrait)
  id
}

pub fn save_waiting() { @kept.save_waiting() }

// Asks the disk what other tabs have removed.
pub fn look_again() {
  await @kept.look_again()
  old_album.look_again()
}

// Returns false if the browser refuses.
pub fn remove(id: Str) -> Bool {
  if @kept.all.has(id) { await @kept.remove(id) } else { old_album.remove(id) }
}
