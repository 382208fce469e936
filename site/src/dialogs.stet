// Which dialogs are open over the lake: the gallery or the roll of callers, and a portrait.
import ./album { Entry }
import ./grips

pub type Listing = gallery | roll

pub var listing: Listing? = none

var shown_id: Text? = none
pub live on_show: Entry? = album.entries.first_where(entry => entry.id == @shown_id)

// Whatever is on show is in the gallery.
tested claim if @on_show is some(shown) { album.entries.any(entry => entry.id == shown.id) }

pub live is_open = @listing is not none or @on_show is not none

// This ends a dip that's under way.
pub fn open(wanted: Listing) {
  grips.let_go()
  @listing = wanted
}

pub fn show_portrait(id: Str) { @shown_id = id }

// This goes back to the gallery, if that's where the portrait was opened from.
pub fn close_portrait() { @shown_id = none }

pub fn close_all() {
  @shown_id = none
  @listing = none
}
