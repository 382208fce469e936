// Turns a gown into lit, flat pieces in the order that they're painted.
import ./camera
import ./color { Color, rgb }
import ./gown { Knot, full_salt }
import ./pattern { beside, columns, corners, knot_count, panel_count }
import ./vector { Vector }

// The light is the last of the sun, from the left, and a cold moon, from the right.
const sun = Vector { x: -0.66, y: -0.34, z: 0.67 }
const moon = Vector { x: 0.9, y: -0.4, z: 0.15 }

pub data Corner { place: Vector, color: Color }

pub type Surface = silk | frost | crust | lining

pub data Facet { panel: Int, corners: [Corner; 4], surface: Surface, depth: F64 }

// The facets of a gown, from back to front, after turning it by an angle about its hanger.
pub fn facets_of(knots: [Knot], silk: Color, turn: F64 = 0.0) -> List<Facet> {
  (cos, sin) = (turn.cos(), turn.sin())
  places = knots.map(knot => {
    Vector { x, y, z } = knot.place.vector()
    Vector { x: x * cos + z * sin, y, z: z * cos - x * sin }
  })

  lit = List.filled_by(knot_count, i => {
    normal = normal_at(places, i)
    frost = F64(knots[i].salt) / F64(full_salt)
    Corner { place: places[i], color: shade_silk(silk, normal).toward(shade_salt(normal), frost) }
  })

  var facets = List.filled_by(panel_count, panel => facet_of(panel, knots, lit))
  facets.sort_by(facet => facet.depth.to_int_clamped())
  facets
}

fn facet_of(panel: Int, knots: [Knot], lit: [Corner]) -> Facet {
  [a, b, c, d] = corners(panel)
  normal = (lit[c].place - lit[a].place).cross(lit[b].place - lit[d].place)
  salt = knots[a].salt + knots[b].salt + knots[c].salt + knots[d].salt
  surface: Surface = if normal.z - normal.y * camera.tilt < 0.0 {
    :lining
  } else if salt == 4 * full_salt {
    :crust
  } else if salt > 0 {
    :frost
  } else {
    :silk
  }

  depth = lit[a].place.z + lit[b].place.z + lit[c].place.z + lit[d].place.z
  Facet { panel, corners: [lit[a], lit[b], lit[c], lit[d]], surface, depth }
}

// The direction that the outside of the cloth faces at a knot.
fn normal_at(places: [Vector], knot: Int) -> Vector {
  behind = if knot % columns == 0 { knot + columns - 1 } else { knot - 1 }
  above = if knot < columns { knot } else { knot - columns }
  below = if knot + columns < knot_count { knot + columns } else { knot }
  normal = (places[below] - places[above]).cross(places[beside(knot)] - places[behind])
  normal / max(normal.length(), 0.001)
}

fn shade_silk(silk: Color, normal: Vector) -> Color {
  sunlight = max(normal.dot(sun), 0.0)
  moonlight = max(normal.dot(moon), 0.0)
  silk * (0.3 + 0.8 * sunlight)
    + rgb(0xffd9b8) * (0.34 * sunlight.powi(9))
    + rgb(0x7d8cff) * (0.22 * moonlight.powi(3))
}

fn shade_salt(normal: Vector) -> Color {
  sunlight = (0.3 + 0.75 * normal.dot(sun)).clamp(0.0, 1.0)
  moonlight = max(normal.dot(moon), 0.0)
  rgb(0x6f6499).toward(rgb(0xf3e7e4), sunlight) + rgb(0x1c2c3c) * moonlight
}

// The part of a flat shape that's on one side of the water's surface.
pub fn cut_at(shape: [Vector], waterline: F64, keeps_submerged: Bool) -> List<Vector> {
  var kept = List<Vector>()
  for i, from in shape {
    to = shape[(i + 1) % shape.size]
    if (from.y > waterline) == keeps_submerged { kept.push(from) }
    if (from.y > waterline) != (to.y > waterline) {
      kept.push(from + (to - from) * ((waterline - from.y) / (to.y - from.y)))
    }
  }

  kept
}

test "a shape is cut where it crosses the waterline" {
  shape = [Vector {}, Vector { x: 4.0, y: 4.0 }, Vector { y: 4.0 }]
  expect cut_at(shape, 1.0, false) == [Vector {}, Vector { x: 1.0, y: 1.0 }, Vector { y: 1.0 }]
  expect cut_at(shape, 1.0, true).size == 4 and cut_at(shape, 5.0, true).is_empty()
}

test "the near side of the gown is painted last, and only stiff panels are crust" {
  var dipped = gown.Gown()
  for _ in 0..full_salt { dipped.soak(vector.to_steps(200.0)) }
  facets = facets_of(dipped.knots, rgb(0xff0000))
  expect facets[0].surface == :lining and facets[panel_count - 1].surface == :crust
  for facet in facets {
    if facet.surface != :lining {
      expect (facet.surface == :crust) == dipped.is_stiff(facet.panel)
    }
  }
}
