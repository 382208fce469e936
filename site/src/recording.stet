// A record of when the button was held, which is all that it takes to make a gown again.
import json { Json }
import ./wind { Wind }

// The button was held from the tick `from`, and let go at the tick `to`.
pub data Dip { from: Int, to: Int }
pub Dip is Json

pub data Recording { wind: Wind, dips: List<Dip> = [] }
pub Recording is Json

pub fn Recording.is_held_at(self, tick: Int) -> Bool { @dips.any(dip => dip.from <= tick < dip.to) }

// The tick at which the button was last let go.
pub fn Recording.end(self) -> Int { @dips.last()?.to else 0 }

// No dip is empty, and each begins once those before it have ended.
pub spec fn Recording.is_in_order(self) -> Bool {
  every later in 0..@dips.size {
    0 <= @dips[later].from < @dips[later].to
      and every earlier in 0..later { @dips[earlier].to <= @dips[later].from }
  }
}

// Notes that the button was held for one tick.
pub fn Recording.hold(edit self, tick: Int) {
  claim every other: Int {
    @is_held_at(other) == (other == tick or (old self).is_held_at(other))
  }

  claim @wind == old @wind and @end() == tick + 1
  claim if (old self).is_in_order() and old @end() <= tick { @is_in_order() }

  last = @dips.size - 1
  if last >= 0 and @dips[last].from <= tick and @dips[last].to == tick {
    @dips[last].to += 1
  } else {
    @dips.push(Dip { from: tick, to: tick + 1 })
  }
}

test "ticks in a row make one dip" {
  var recording = Recording { wind: :thermal }
  for tick in [3, 4, 5, 9] { recording.hold(tick) }
  expect recording.dips == [Dip { from: 3, to: 6 }, Dip { from: 9, to: 10 }]
  expect recording.end() == 10
}
