// What a gown is being made for.
import json { Json }
import ./orders { Order, recording_of }
import ./recording { Recording }
import ./wind { Wind }

pub type Job = order(Order) | sent(Recording) | free(Wind)
pub Job is Json

// The dips that the job's commission is taken from.
pub fn Job.recording(self) -> Recording? {
  match self {
    :order(order) => recording_of(order)
    :sent(recording) => recording
    :free(_) => none
  }
}

pub fn Job.wind(self) -> Wind {
  // A commission is worked in the wind that it was recorded in.
  claim if @recording() is some(recording) { result == recording.wind }

  match self {
    :order(order) => recording_of(order).wind
    :sent(recording) => recording.wind
    :free(wind) => wind
  }
}

pub fn Job.title(self) -> Text {
  match self {
    :order(order) => order.title
    :sent(_) => "A Friend's Gown"
    :free(wind) => "{wind.title} Study"
  }
}

// The color of the bare gown, as in 0xff0000.
pub fn Job.silk(self) -> Int {
  match self {
    :order(order) => order.silk
    :sent(_) => 0x58b947
    :free(_) => 0xe0489a
  }
}
