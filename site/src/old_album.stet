// The earliest version of the page kept all of its portraits in one text. They're still shown and
// can be removed, but nothing is added to it any more.
import json { Json }
import storage
import ./portrait { Portrait }

data Album { portraits: List<Portrait> = [] }
Album is Json

const name = "salt-dress-album"
live slot = storage.slot(name, Album {})

// They were saved with no ids, so each goes by the time at which it was made.
fn id_of(portrait: Portrait) -> Text { "{portrait.made}" }

pub live all: List<(Text, Portrait)> =
  @slot.value.portraits.map(portrait => (id_of(portrait), portrait))

pub fn look_again() { @slot.read_again() }

// Returns false, and changes nothing, if the browser refuses.
pub fn remove(id: Str) -> Bool {
  look_again()
  rest = @slot.value.portraits.filter(portrait => id_of(portrait) != id)
  if rest.size == @slot.value.portraits.size { return true }

  // The slot's own `change` would take it out of the gallery even if that couldn't be saved.
  text: Text? = if rest.is_empty() { none } else { json.encode(Album { portraits: rest }) }
  Storage.set(:local, name, text)
}
