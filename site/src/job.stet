// What a gown is being made for.
import json { Json }
import ./orders { Order, recording_of }
import ./wind { Wind }

pub type Job = order(Order) | free(Wind)
pub Job is Json

// A commission is worked in the wind that it was recorded in.
pub fn Job.wind(self) -> Wind {
  match self {
    :order(order) => recording_of(order).wind
    :free(wind) => wind
  }
}

pub fn Job.title(self) -> Text {
  match self {
    :order(order) => order.title
    :free(wind) => "{wind.title} Study"
  }
}

// The color of the bare gown, as in 0xff0000.
pub fn Job.silk(self) -> Int {
  match self {
    :order(order) => order.silk
    :free(_) => 0xe0489a
  }
}
