// A plain model of what a gown hides from the camera, to compare pictures with. It shares no code
// with the painters.
import ../gown { Knot }

// A place in a picture, in centimeters to the right of the hanger and below it.
pub data Spot { x: F64, y: F64 }

// The hanger, its straps and its cable are drawn here.
pub fn Spot.is_near_hanger(self) -> Bool { @y < 5.0 and @x.abs() < 25.0 }

// Each panel is two triangles.
pub type Shadow { triangles: List<[Spot; 3]> }

// The camera looks down a little, so what's 10 cm nearer is seen 1 cm lower.
pub fn seen_at(knot: Knot) -> Spot {
  Spot {
    x: F64(knot.place.x) / 1000.0,
    y: F64(knot.place.y) / 1000.0 + F64(knot.place.z) / 10_000.0,
  }
}

pub fn Shadow.new(knots: [Knot]) -> Shadow {
  spots = knots.map(seen_at)
  var triangles = List<[Spot; 3]>()
  for ring in 0..20 {
    for column in 0..40 {
      (a, b) = (ring * 40 + column, ring * 40 + (column + 1) % 40)
      triangles.push([spots[a], spots[b], spots[b + 40]])
      triangles.push([spots[a], spots[b + 40], spots[a + 40]])
    }
  }

  Shadow { triangles }
}

// Whether the spot is on the gown, and so are those `margin` away on each side.
pub fn Shadow.covers(self, spot: Spot, margin: F64) -> Bool {
  [(0.0, 0.0), (margin, 0.0), (-margin, 0.0), (0.0, margin), (0.0, -margin)].all(((x, y)) => {
    @triangles.any(triangle => holds(triangle, Spot { x: spot.x + x, y: spot.y + y }))
  })
}

// Whether the spot is more than `margin` from all of the gown.
pub fn Shadow.misses(self, spot: Spot, margin: F64) -> Bool {
  @triangles.all(triangle => {
    triangle.all(corner => corner.x < spot.x - margin)
      or triangle.all(corner => corner.x > spot.x + margin)
      or triangle.all(corner => corner.y < spot.y - margin)
      or triangle.all(corner => corner.y > spot.y + margin)
  })
}

fn holds(triangle: [Spot; 3], spot: Spot) -> Bool {
  [a, b, c] = triangle
  sides = [side_of(a, b, spot), side_of(b, c, spot), side_of(c, a, spot)]
  sides.all(side => side > 0.0) or sides.all(side => side < 0.0)
}

fn side_of(from: Spot, to: Spot, spot: Spot) -> F64 {
  (to.x - from.x) * (spot.y - from.y) - (to.y - from.y) * (spot.x - from.x)
}

// Spots `step` apart, from one corner of a box to the opposite one.
pub fn grid(from: Spot, to: Spot, step: F64) -> List<Spot> {
  var spots = List<Spot>()
  for row in 0..=((to.y - from.y) / step).to_int_clamped() {
    for column in 0..=((to.x - from.x) / step).to_int_clamped() {
      spots.push(Spot { x: from.x + step * F64(column), y: from.y + step * F64(row) })
    }
  }

  spots
}

test "a new gown hides what's behind its skirt, and not what's beside its waist" {
  shadow = Shadow(gown.Gown().knots)
  expect shadow.covers(Spot { x: 35.0, y: 215.0 }, 3.0)
  expect shadow.misses(Spot { x: 35.0, y: 44.0 }, 3.0)

  edge = Spot { x: 12.0, y: 44.0 }
  expect not shadow.covers(edge, 3.0) and not shadow.misses(edge, 3.0)
}
