// The player's own sitting, which may hang for any length of time before its first dip.
import ./gown { keeps_salt, keeps_shape }
import ./link
import ./sitting { Sitting }
import ./wind { Wind }

pub type Attempt {
  pub readonly sitting: Sitting,
  // How many ticks ago the gown was hung.
  pub readonly age: Int = 0,
}
  // The first dip is in the sitting's first two rounds of the wind, however late it really came.
  claim (@sitting.recording.dips.first()?.from else @sitting.tick)
    < 2 * @sitting.recording.wind.period()
  claim @sitting.tick <= @age

pub fn Attempt.new(wind: Wind) -> Attempt {
  claim identical(result.sitting, Sitting(wind)) and result.age == 0

  Attempt { sitting: Sitting(wind) }
}

// Plays one tick.
pub fn Attempt.advance(edit self, is_held: Bool) {
  claim @age == old @age + 1

  @sitting.advance(is_held)
  @age += 1
}

// A minute is 3,600 ticks.
pub proof fn fits_in_a_link(attempt: Attempt) {
  // However long the gown hung bare, two minutes of dipping always fit.
  claim if attempt.sitting.recording.dips.first() is some(first) {
    if attempt.sitting.recording.end() - first.from <= 7200 {
      link.write(attempt.sitting.recording) is not none
    }
  }

  // So does any gown in the three minutes after it was hung.
  claim if attempt.age <= 10_800 { link.write(attempt.sitting.recording) is not none }
}
