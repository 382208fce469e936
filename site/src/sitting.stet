// One gown's time on the crane, from bare silk to sculpture. The player, the replays and the
// commissions all go through `Sitting.advance`.
import ./cloth { Cloth }
import ./crane { Crane }
import ./gown { Gown, keeps_salt, keeps_shape }
import ./pattern { knot_count, panel_count }
import ./recording { Recording }
import ./vector { to_cm, to_steps }
import ./wind { Air, Wind }

part proofs/sitting

// Cloth goes on setting while it's hauled out, though never for this many ticks.
const hauling_ticks = 60

pub type Sitting {
  pub readonly gown: Gown = Gown(),
  pub readonly recording: Recording,
  pub readonly tick: Int = 0,
  // The lake's surface, in steps below the hanger.
  pub readonly waterline: Int = to_steps(crane.raised_waterline),
  // How many panels were stiff as each dip began.
  pub readonly milestones: List<Int> = [],
  cloth: Cloth = Cloth(),
  crane: Crane = Crane(),
}
  // The recording holds no tick that hasn't been played.
  claim @recording.is_in_order() and @recording.end() <= @tick

pub fn Sitting.new(wind: Wind) -> Sitting {
  claim result.recording.wind == wind
  claim result.tick == 0 and result.recording.dips.is_empty()
  claim every knot in result.gown.knots { knot.salt == 0 }

  Sitting { recording: Recording { wind } }
}

pub fn Sitting.air(self) -> Air { @recording.wind.air_at(@tick) }

// Whether the button was held in the latest tick.
pub fn Sitting.is_dipping(self) -> Bool { @recording.is_held_at(@tick - 1) }

// Plays one tick. Once the gown is finished, the crane hauls it out whatever the button does.
pub fn Sitting.advance(edit self, is_held: Bool) {
  // Only submerged cloth gains salt.
  claim every i in 0..knot_count {
    @gown.knots[i].salt == old @gown.knots[i].salt or @gown.knots[i].place.y > @waterline
  }

  // All submerged cloth does gain salt, until it has set.
  claim every i in 0..knot_count {
    knot = @gown.knots[i]
    if knot.place.y > @waterline { knot.is_set() or knot.salt > old @gown.knots[i].salt }
  }

  // The waterline that those two go by is the one that the crane has just brought about.
  claim @waterline == to_steps(@crane.waterline)

  claim keeps_salt(old @gown, @gown)
  claim @gown.stiff_count() >= old @gown.stiff_count()
  claim keeps_shape(old @gown, @gown)
  claim every panel in 0..panel_count {
    if (old @gown).is_stiff(panel) { @gown.is_stiff(panel) }
  }

  // The wind stays the same, and the cloth is blown once, by the air of this very tick.
  claim @recording.wind == old @recording.wind and @tick == old @tick + 1
  claim Cloth.blow.calls.size == 1
  claim before Cloth.blow(_, _, air, _) { identical(air, old @recording.wind.air_at(old @tick)) }

  // The recording gains this tick if the crane was lowered in it, and nothing else.
  spec does_dip = is_held and not old @gown.is_finished()
  claim Crane.wind.calls.size == 1
  claim before Crane.wind(_, is_lowered, _) { is_lowered == does_dip }
  claim every tick: Int {
    @recording.is_held_at(tick)
      == if tick == old @tick { does_dip } else { (old @recording).is_held_at(tick) }
  }

  spec before = @gown
  air = @air()
  is_dipping = is_held and not @gown.is_finished()
  if is_dipping { @recording.hold(@tick) }
  if @milestones.size < @recording.dips.size { @milestones.push(@gown.stiff_count()) }
  @crane.wind(is_dipping, lowest_silk(@gown))
  @waterline = to_steps(@crane.waterline)

  @cloth.blow(edit @gown, air, @crane.waterline)
  @gown.soak(@waterline)
  @tick += 1
  proof gown.stiff_count_never_falls(before, @gown)
}

// Plays the next tick as it was recorded.
pub fn Sitting.follow(edit self, recording: Recording) { @advance(recording.is_held_at(@tick)) }

// How far below the hanger the soft cloth reaches, in centimeters.
fn lowest_silk(gown: Gown) -> F64 {
  var lowest = 0
  for knot in gown.knots {
    if not knot.is_set() { lowest = max(lowest, knot.place.y) }
  }

  to_cm(lowest)
}

// Plays a recording on a new gown, until that's finished or the dips run out.
pub fn replay(recording: Recording) -> Sitting {
  // It's in the recording's wind, dips in just the recorded ticks, and doesn't give up early.
  claim result.recording.wind == recording.wind
  claim every tick in 0..result.tick {
    result.recording.is_held_at(tick) == recording.is_held_at(tick)
  }

  claim result.gown.is_finished() or result.tick >= recording.end() + hauling_ticks

  var sitting = Sitting(recording.wind)
  while not sitting.gown.is_finished() and sitting.tick < recording.end() + hauling_ticks {
    sitting.follow(recording)
  }

  sitting
}

// Plays a recording on a new gown, until that's finished or the tick `stop` is about to begin.
pub fn replay_until(recording: Recording, stop: Int) -> Sitting {
  claim agrees(result, recording)
  claim result.tick == max(stop, 0) or (result.gown.is_finished() and result.tick < stop)

  var sitting = Sitting(recording.wind)
  while not sitting.gown.is_finished() and sitting.tick < stop { sitting.follow(recording) }
  sitting
}
