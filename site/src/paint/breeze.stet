// Wisps of salt dust, which show the wind.
import browser
import math
import ../camera { Pixel }
import ../scatter { scatter }
import ../wind { Air, Wind }
import ./brush { Pen }
import ./landscape

const wisp_count = 44

// A wisp is born somewhere new after this many ticks, and its tail is this many ticks long.
const lifetime = 96
const tail = 32

pub fn paint(pen: Pen, wind: Wind, tick: Int) {
  pen.line_cap = :round
  pen.line_width = 2.5
  for wisp in 0..wisp_count {
    clock = tick + wisp * 37
    age = clock % lifetime
    seed = wisp + wisp_count * (clock / lifetime % 50)
    brightness = 0.24 * (math.pi * F64(age) / F64(lifetime)).sin()
    pen.stroke_style = "rgb(255 236 230 / {brightness})"
    brush.stroke_line(pen, trail_of(seed, wind, tick - age, age))
  }
}

// Follows a wisp from its birth, four ticks at a time, and gives the last part of its path.
fn trail_of(seed: Int, wind: Wind, born: Int, age: Int) -> List<Pixel> {
  var place = Pixel {
    x: landscape.middle + 2000.0 * (scatter(seed, 50) - 0.5),
    y: 200.0 + 800.0 * scatter(seed, 51),
  }

  var trail = List<Pixel>()
  for lived in 0..=age by 4 {
    curl = (F64(lived) * 0.07 + 9.0 * scatter(seed, 52)).sin()
    place += speed_in(wind.air_at(born + lived), curl) * F64(min(age - lived, 4))
    if age - lived <= tail { trail.push(place) }
  }

  trail
}

fn speed_in(air: Air, curl: F64) -> Pixel {
  Pixel {
    x: 8.0 * air.sway + (0.3 + 1.8 * air.lift) * curl,
    y: -4.5 * air.lift + 1.5 * air.sway * curl,
  }
}
