// The crane. Everything is measured from the hanger, so lowering the gown raises the waterline.
import ./pattern { gown_height }

// With the gown hauled up, the lake is this many centimeters below the hanger.
pub const raised_waterline = gown_height + 26.0

// Speeds are in centimeters per tick.
const dipping_speed = 0.75
const plunging_speed = 7.0
const hauling_speed = 3.2

pub type Crane { pub readonly waterline: F64 = raised_waterline, speed: F64 = 0.0 }

pub fn Crane.new() -> Crane { Crane {} }

// While the button is held, the crane hurries past the crust and then lets the silk in slowly.
// `lowest_silk` is how far below the hanger the soft cloth reaches.
pub fn Crane.wind(edit self, is_held: Bool, lowest_silk: F64) {
  wanted = if is_held {
    min(dipping_speed + 0.11 * max(@waterline - lowest_silk - 4.0, 0.0), plunging_speed)
  } else {
    -min(0.06 * (raised_waterline - @waterline), hauling_speed)
  }

  @speed += (wanted - @speed) * 0.35
  @waterline -= @speed
}

test "the crane reaches any silk within a second, and doesn't shoot past it" {
  for lowest_silk in [225.0, 140.0, 50.0] {
    var crane = Crane(), ticks = 0
    while crane.waterline > lowest_silk {
      crane.wind(true, lowest_silk)
      ticks += 1
    }

    expect ticks < 60 and crane.speed < 1.0

    for _ in 0..200 { crane.wind(false, lowest_silk) }
    expect crane.waterline.is_near(raised_waterline, 0.1)
  }
}
