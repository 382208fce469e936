// What a gown is being made for.
import json { Json }
import ./callers { Caller }
import ./letters
import ./orders { Order, recording_of }
import ./recording { Recording }
import ./wind { Wind }

pub type Job = order(Order) | caller(Caller) | sent(Recording) | free(Wind)
pub Job is Json

// The dips that the job's commission is taken from.
pub fn Job.recording(self) -> Recording? {
  match self {
    :order(order) => recording_of(order)
    :caller(caller) => callers.recording_of(caller)
    :sent(recording) => recording
    :free(_) => none
  }
}

pub fn Job.wind(self) -> Wind {
  // A commission is worked in the wind that it was recorded in.
  claim if @recording() is some(recording) { result == recording.wind }

  match self {
    :order(order) => recording_of(order).wind
    :caller(caller) => callers.wind_of(caller)
    :sent(recording) => recording.wind
    :free(wind) => wind
  }
}

pub fn Job.title(self) -> Text {
  match self {
    :order(order) => order.title
    :caller(caller) => "Caller {caller}"
    :sent(_) => "A Friend's Gown"
    :free(wind) => "{wind.title} Study"
  }
}

// The color of the bare gown, as in 0xff0000.
pub fn Job.silk(self) -> Int {
  match self {
    :order(order) => order.silk
    :caller(caller) => letters.silk_of(caller)
    :sent(_) => 0x58b947
    :free(_) => 0xe0489a
  }
}

// The six commissions lead on to the callers.
pub fn Job.next(self) -> Job? {
  match self {
    :order(order) => Order.all.get(Int(order) + 1).map(next => Job.order(next)) else Job.caller(1)
    :caller(caller) => Job.caller(try Caller.of(caller + 1))
    :sent(_) | :free(_) => none
  }
}
