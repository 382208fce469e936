// The portraits that this browser keeps, and which of them is being looked at.
import json { Json }
import storage
import ./orders { Order }
import ./portrait { Portrait, best_likeness }

data Album { portraits: List<Portrait> = [] }
Album is Json

live saved = storage.slot("salt-dress-album", Album {})

pub var on_show: Portrait? = none
pub var is_browsing = false

pub live is_open = @is_browsing or @on_show is not none

// The newest is first.
pub live portraits = @saved.value.portraits.reversed()

pub fn best_for(order: Order) -> Int? { best_likeness(@saved.value.portraits, order) }

pub fn keep(portrait: Portrait) { @saved.change(album => album.portraits.push(portrait)) }

pub fn remove(made: Moment) {
  @saved.change(album => album.portraits.retain(portrait => portrait.made != made))
  @on_show = none
}

pub fn browse() { @is_browsing = true }
pub fn show(take portrait: Portrait) { @on_show = portrait }

// This goes back to the gallery, if that's where the portrait was opened from.
pub fn close_portrait() { @on_show = none }

pub fn close() {
  @on_show = none
  @is_browsing = false
}
