// The callers' commissions, each of which is settled by its number alone.
//
// A maker's dips are drawn from the number, in whole ticks. Some draws make a poor commission, such
// as one with a dip that misses the silk, so each maker had several takes and kept a fair one.
import random
import ./recording { Dip, Recording }
import ./wind { Gust, Wind, ticks_per_gust, ticks_to_turn }

pub const last_caller = 999

pub type Caller = Int where 1 <= it <= last_caller

// Which take each maker kept, as a digit in base 36. slow/callers.stet checks that they're fair.
const kept_takes: [u8] = embed "kept_takes.txt"

fn kept_take(caller: Caller) -> Int {
  // Each line has 100 digits, and a newline.
  kept_takes[caller - 1 + (caller - 1) / 100].to_digit(36) else panic("a take isn't a digit")
}

pub fn wind_of(caller: Caller) -> Wind { Wind.all[(caller - 1) % Wind.all.size] }

// For each count of dips, how many ticks any but the last is held, and how many gusts later the
// next one may come. These leave some of the skirt for each dip, and end within 45 seconds.
table pace_for(dip_count: Int) -> (Int, Int, Int) {
  2    => (65, 145, 3)
  3    => (55, 135, 3)
  4    => (55, 115, 3)
  else => (55, 95, 2)
}

// The ticks at which the maker pressed the button and let it go.
pub fn recording_of(caller: Caller) -> Recording {
  claim result.wind == wind_of(caller)
  claim 2 <= result.dips.size <= 5 and (result.dips.size == 2) == (caller <= 5)
  claim if 6 <= caller <= 15 { result.dips.size == 3 }

  wind = wind_of(caller)
  dip_count = if caller <= 5 { 2 } else if caller <= 15 { 3 } else { 3 + caller % 3 }
  (shortest, longest, furthest) = pace_for(dip_count)
  var draws = random.stream(kept_take(caller), caller)

  // The first gust is left for the cloth to settle in.
  var gust = 1 + draws.below(wind.gusts.size)

  // The last dip has what's left of the time that it takes to salt a whole gown.
  var dips = List<Dip>(), ticks_left = 300 + 35 * dip_count
  for number in 1..=dip_count {
    // A dip begins once its gust blows steadily, so that it forgives a hand that's a little late.
    from = gust * ticks_per_gust + ticks_to_turn + draws.below(21)
    drawn = shortest + draws.below(longest - shortest + 1)
    ticks = if number == dip_count { ticks_left } else { drawn }
    dips.push(Dip { from, to: from + ticks })
    ticks_left -= ticks
    gust += 1 + draws.below(min(furthest, wind.gusts.size - 1))
  }

  Recording { wind, dips }
}
