// How the lake answers the gown, with a reflection, ripples and falling brine.
import browser
import math { tau }
import ../camera { Camera, Pixel, tilt }
import ../color { Color, rgb }
import ../gown { Knot }
import ../pattern { columns, knot_count }
import ../scatter { scatter }
import ../vector { Vector }
import ./brush { Pen }

// Each ring of the gown is reflected as one wavering streak. They're drawn close together, so that
// they fit on the lake.
pub fn paint_reflection(
  pen: Pen,
  camera: Camera,
  knots: [Knot],
  waterline: F64,
  seconds: F64,
  silk: Color,
) {
  for ring in knots.chunks(columns) {
    places = ring.map(knot => knot.place.vector())
    altitude = waterline - places.sum(place => place.y) / F64(columns)
    if altitude <= 0.0 { continue }
    across = places.map(place => place.x + 5.0 * (altitude * 0.4 + seconds * 2.2).sin())
    y = waterline + 0.3 * altitude
    left = camera.project(Vector { x: across.min() else 0.0, y })
    right = camera.project(Vector { x: across.max() else 0.0, y })
    crusted = F64(ring.count(knot => knot.is_set())) / F64(columns)
    color = silk.toward(rgb(0xfff0f0), crusted).parts()
    pen.stroke_style = "rgb({color} / {max(0.5 - altitude / 520.0, 0.0)})"
    pen.line_cap = :round
    pen.line_width = 5
    brush.stroke_line(pen, [left, right])
  }
}

// A faint ring lies on the water straight below the hem, where that will go in. Without it a raised
// hem seems to touch the far shore.
pub fn paint_landing(pen: Pen, camera: Camera, knots: [Knot], waterline: F64) {
  hem = knots[knot_count - columns..].map(knot => knot.place.vector())
  if hem.all(place => place.y > waterline) { return }
  brush.trace(pen, hem.map(place => camera.project(Vector { ..place, y: waterline })))
  pen.close_path()
  pen.fill_style = "rgb(60 24 80 / 0.22)"
  pen.fill()
  pen.stroke_style = "rgb(255 240 235 / 0.45)"
  pen.line_width = 3
  pen.stroke()
}

// Rings spread from wherever the gown passes through the surface.
pub fn paint_ripples(pen: Pen, camera: Camera, knots: [Knot], waterline: F64, seconds: F64) {
  (left, right) = crossing(knots, waterline) else return
  middle = camera.project(Vector { x: (left + right) / 2.0, y: waterline })
  pen.line_width = 3
  for ring in 0..4 {
    age = (seconds * 0.7 + F64(ring) / 4.0).floor_mod(1.0)
    radius = ((right - left) / 2.0 + 3.0 + 70.0 * age) * camera.scale
    pen.stroke_style = "rgb(255 240 235 / {0.7 * (1.0 - age) * (1.0 - age)})"
    pen.begin_path()
    pen.ellipse(middle.x, middle.y, radius, radius * tilt * 1.3, 0, 0, tau)
    pen.stroke()
  }
}

// How far to the left and the right the threads pass through the surface, if any do.
fn crossing(knots: [Knot], waterline: F64) -> (F64, F64)? {
  var across = List<F64>()
  for lower in columns..knot_count {
    place = knots[lower].place.vector()
    if knots[lower - columns].place.vector().y <= waterline < place.y { across.push(place.x) }
  }

  (try across.min(), try across.max())
}

// Drops fall from the hem. `wetness` is 1 just after a dip, and 0 once the gown has drained.
pub fn paint_drips(
  pen: Pen,
  camera: Camera,
  knots: [Knot],
  waterline: F64,
  seconds: F64,
  wetness: F64,
) {
  pen.fill_style = "rgb(255 244 240 / 0.8)"
  for column, knot in knots[knot_count - columns..] {
    if knot.salt == 0 or scatter(column, 40) >= wetness { continue }
    age = (seconds * 1.5 + scatter(column, 41)).floor_mod(1.0)
    place = knot.place.vector() + Vector { y: 110.0 * age * age }
    if place.y >= waterline { continue }
    Pixel { x, y } = camera.project(place)
    pen.fill_rect(x - 1.5, y, 3, 4.0 + 14.0 * age)
  }
}
