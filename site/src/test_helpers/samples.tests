// Gowns, commissions and portraits for any test to begin with.
import ../attempt { Attempt }
import ../commission { Commission }
import ../job { Job }
import ../orders { Order, recording_of }
import ../portrait { Percent, Portrait, portrait_of, score }
import ../recording { Dip, Recording }
import ../sitting { Sitting, replay }
import ../wind { Wind }

pub fn play(edit sitting: Sitting, is_held: Bool, ticks: Int) {
  for _ in 0..ticks { sitting.advance(is_held) }
}

pub fn play_attempt(edit attempt: Attempt, is_held: Bool, ticks: Int) {
  for _ in 0..ticks { attempt.advance(is_held) }
}

pub fn recorded(wind: Wind, dips: [(Int, Int)]) -> Recording {
  Recording { wind, dips: dips.map(((from, to)) => Dip { from, to }) }
}

pub fn commission_of(job: Job) -> Commission {
  recording = job.recording() else panic("a free gown has no commission")
  commission.from_recording(recording) else panic("the maker left silk bare")
}

// The portrait that these dips make for an order.
pub fn portrait_for(order: Order, dips: [(Int, Int)]) -> Portrait {
  made = replay(recorded(recording_of(order).wind, dips))
  portrait_of(made, :order(order), score(made.gown, :order(order), none), Moment.epoch())
}

// A portrait with any job and likeness, for a test that doesn't look at its gown. It has no dips,
// and was made `second` seconds after the epoch.
pub fn stand_in(
  job: Job,
  likeness: Percent?,
  second: Int = 0,
  is_by_eye: Bool = false,
) -> Portrait {
  portrait_of(Sitting(:thermal), job, likeness, Moment.epoch() + 1s * second, is_by_eye: is_by_eye)
}

// This is what the page saved before each portrait had a record of its own.
pub fn old_album_text() -> Text {
  places = List.filled_by(840, i => "[{i % 40 * 10},{i / 40 * 100},0]").join(",")
  rest = `"recording":{"wind":"thermal","dips":[{"from":0,"to":400}]},"places":[` + places + "]}"
  wave = `{"made":"2027-01-02T10:00:00.000Z","job":{"order":"wave"},"likeness":90,` + rest
  tulip = `{"made":"2027-01-03T10:00:00.000Z","job":{"order":"tulip"},"likeness":75,` + rest
  `{"portraits":[` + "{wave},{tulip}]}"
}
