// How the gown is cut. It's a tube of knots, in rings from the neckline down to the hem. The cloth
// between two rings is a band, and the cloth between four knots is a panel.
import math { tau }
import ./vector { Vector }

pub const columns = 40
pub const bands = 20
pub const rings = bands + 1
pub const knot_count = rings * columns
pub const panel_count = bands * columns

// The rings down to this one are the bodice, which is boned and doesn't move in the wind.
pub const waist_ring = 4
pub const first_skirt_knot = (waist_ring + 1) * columns

pub const waist_y = 44.0
pub const waist_radius = 13.0
pub const band_height = 11.5
pub const gown_height = waist_y + band_height * F64(bands - waist_ring)

const bodice_radii = [19.0, 20.5, 18.0, 14.5, waist_radius]

// For each column, the level direction that points out of the gown.
pub const outward: List<Vector> = List.filled_by(columns, column => {
  angle = tau * F64(column) / F64(columns)
  Vector { x: angle.cos(), z: angle.sin() }
})

// The next knot round the same ring.
pub fn beside(knot: Int) -> Int {
  if knot % columns == columns - 1 { knot + 1 - columns } else { knot + 1 }
}

// A panel has the number of its first knot, and its corners are in order round its edge.
pub fn corners(panel: Int) -> [Int; 4] {
  [panel, beside(panel), beside(panel) + columns, panel + columns]
}

// How far down the skirt a ring is, from 0 at the waist to 1 at the hem.
pub fn drop_of(ring: Int) -> F64 { F64(ring - waist_ring) / F64(bands - waist_ring) }

// Where a knot is before any wind has blown.
pub fn resting_place(knot: Int) -> Vector {
  ring = knot / columns
  direction = outward[knot % columns]
  if ring <= waist_ring { return bodice_place(ring, direction) }
  radius = waist_radius + 30.0 * drop_of(ring).sqrt()
  direction * radius + Vector { y: waist_y + band_height * F64(ring - waist_ring) }
}

// The neckline dips in the middle and under the arms, and the waist is level.
fn bodice_place(ring: Int, direction: Vector) -> Vector {
  descent = F64(ring) / F64(waist_ring)
  across = direction.x.abs()
  neckline = 9.0 * (1.0 - across / 0.6) * (1.0 - across / 0.6)
  Vector {
    x: direction.x * bodice_radii[ring],
    y: neckline + (waist_y - neckline) * descent,
    z: direction.z * bodice_radii[ring] * (0.75 + 0.25 * descent),
  }
}

expect corners(0) == [0, 1, 41, 40]
expect corners(79) == [79, 40, 80, 119]
expect resting_place(knot_count - 1).y == gown_height
