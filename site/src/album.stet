// The portraits, and which of them is being looked at.
import ./portrait { Portrait }

pub var on_show: Portrait? = none

pub live is_open = @on_show is not none

pub fn show(take portrait: Portrait) { @on_show = portrait }
pub fn close_portrait() { @on_show = none }
