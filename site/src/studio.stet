// What's on the crane now, and who's holding the button.
import ./sitting { Sitting }
import ./wind { ticks_per_second }

// A hidden tab gets no frames, so a longer gap than this counts as a pause.
const longest_frame_ms = 100.0

// The button stays down for as long as anything holds it.
pub type Grip = key(code: Text) | pointer(id: Int)

pub var current = Sitting(:thermal)
var grips = Set<Grip>()
var spare_ticks = 0.0

pub live is_held = not @grips.is_empty()

pub fn press(take grip: Grip) { @grips.add(grip) }
pub fn release(grip: Grip) { @grips.swap_remove(grip) }

// A key that's let go in another window is never reported.
task release_on_blur {
  loop {
    await Window.wait_for(["blur"])
    @grips = Set<Grip>()
  }
}

pub fn start_over() {
  @current = Sitting(@current.recording.wind)
  @grips = Set<Grip>()
}

// Plays as many whole ticks as have come due.
pub fn pass_time(ms: F64) {
  @spare_ticks += min(ms, longest_frame_ms) * F64(ticks_per_second) / 1000.0

  // Rounding, and not flooring, keeps a 60 Hz screen's jitter from dropping and doubling ticks.
  while @spare_ticks >= 0.5 {
    @spare_ticks -= 1.0
    @current.advance(@is_held)
  }
}
