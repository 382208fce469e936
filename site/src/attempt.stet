// The player's own sitting, which may hang for any length of time before its first dip.
//
// A link has to be played from its first tick, so a long wait can't go in one. Nor can it be cut
// out afterward, since no round of the wind leaves the cloth exactly as the last one did. So until
// the first dip, the sitting itself plays its second round over and over. By then the cloth has
// settled, and going back moves it too little to see.
import ./gown { keeps_salt, keeps_shape }
import ./link
import ./recording { Dip, Recording }
import ./sitting { Sitting }
import ./wind { Wind }

pub type Attempt {
  pub readonly sitting: Sitting,
  // How many ticks ago the gown was hung, counting the rounds that were played over and the time of
  // any kept dips.
  pub readonly age: Int = 0,
  // The sitting as its second round began, if it hadn't been dipped.
  pub readonly settled: Sitting? = none,
  // The dips that a redone gown was hung with.
  pub readonly kept: List<Dip> = [],
}
  // Kept dips stay just as they were, at the start of the recording.
  claim @kept.size <= @sitting.recording.dips.size
    and every i, dip in @kept { @sitting.recording.dips[i] == dip }
  // The first dip is in the sitting's first two rounds of the wind, however late it really came.
  // One that's kept from an earlier version's portrait may be later.
  claim if @kept.is_empty() {
    (@sitting.recording.dips.first()?.from else @sitting.tick)
      < 2 * @sitting.recording.wind.period()
  }
  // A redone gown has been dipped, so it never goes back.
  claim @kept.is_empty() or @settled is none
  // Only whole rounds are left out, so the wind never jumps.
  claim @sitting.tick <= @age and (@age - @sitting.tick) % @sitting.recording.wind.period() == 0
  claim match @settled {
    some(settled) => settled.recording == Recording { wind: @sitting.recording.wind }
      and settled.tick == @sitting.recording.wind.period()
      and settled.gown.is_bare()
    none =>
      not @sitting.recording.dips.is_empty() or @sitting.tick < @sitting.recording.wind.period()
  }

pub fn Attempt.new(wind: Wind) -> Attempt {
  claim identical(result.sitting, Sitting(wind)) and result.age == 0

  Attempt { sitting: Sitting(wind) }
}

// Goes on from a sitting that has already been dipped.
pub fn Attempt.resume(sitting: Sitting) -> Attempt {
  require not sitting.recording.dips.is_empty()
  claim identical(result.sitting, sitting) and result.age == sitting.tick
  claim result.kept == sitting.recording.dips

  Attempt { sitting, age: sitting.tick, kept: sitting.recording.dips }
}

// Whether taking the gown down would lose any salt. A finished gown is safe in the gallery.
pub fn Attempt.is_half_made(self) -> Bool {
  claim result
    == ((any knot in @sitting.gown.knots { knot.salt > 0 })
      and (any knot in @sitting.gown.knots { not knot.is_set() }))

  not @sitting.gown.is_bare() and not @sitting.gown.is_finished()
}

// Whether this is a redone gown's first tick, in which its last kept dip is let go.
pub fn Attempt.is_letting_go(self) -> Bool { @kept.last()?.to == @sitting.tick }

// Plays one tick.
pub fn Attempt.advance(edit self, is_held: Bool) {
  claim @age == old @age + 1 and @sitting.recording.wind == old @sitting.recording.wind
  claim @kept == old @kept

  // It hears the button, but for the tick in which a kept dip is let go, and only goes back before
  // the first dip.
  claim Sitting.advance.calls.size == 1
  claim before Sitting.advance(_, is_lowered) {
    is_lowered == (is_held and old @kept.last()?.to != old @sitting.tick)
  }

  claim @sitting.recording.dips.is_empty() or @sitting.tick == old @sitting.tick + 1

  // Going back a round costs the player nothing.
  claim keeps_salt(old @sitting.gown, @sitting.gown)
  claim keeps_shape(old @sitting.gown, @sitting.gown)
  claim @sitting.gown.stiff_count() >= old @sitting.gown.stiff_count()

  // A press in a redone gown's first tick would run on from the last kept dip, and lengthen it.
  @sitting.advance(is_held and not @is_letting_go())
  @age += 1
  if @sitting.recording.dips.is_empty() and @sitting.tick % @sitting.recording.wind.period() == 0 {
    if not @sitting.gown.is_bare() { panic("the wind has blown the hem into the lake") }
    if @settled is some(settled) { @sitting = settled } else { @settled = @sitting }
  }
}

pub proof fn fits_in_a_link(attempt: Attempt) {
  // However long the gown hung bare, two minutes of dipping always fit. A redone gown can't leave
  // out its portrait's wait, which an earlier version may have let run over a minute.
  claim if attempt.sitting.recording.dips.first() is some(first) {
    if attempt.sitting.recording.end() - first.from <= link.two_minutes()
        and (attempt.kept.is_empty() or first.from <= link.one_minute()) {
      link.write(attempt.sitting.recording) is not none
    }
  }

  // So does any gown in the three minutes after it was hung, counting the time of kept dips.
  claim if attempt.age <= link.three_minutes() { link.write(attempt.sitting.recording) is not none }
}
