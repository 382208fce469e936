// How the skirt moves. Each column of knots hangs as a thread, and the air inside pushes each ring
// into folds. The crust hangs on all of the threads as one heavy piece, so it swings but stays
// level. Nothing here can break a rule, since it only proposes a move to the gown.
import math { tau }
import ./gown { Gown, full_salt }
import ./pattern { columns, first_skirt_knot, knot_count, outward, rings, waist_ring }
import ./vector { Point, Vector }
import ./wind { Air }

// Forces are in centimeters per tick squared, on a knot of bare silk.
const gravity = 0.2
const wind_force = 0.2
const fold_stiffness = 0.03

// A knot that has set is this many times as heavy as a bare one.
const salt_weight = 2.0

// The share of its speed that a knot keeps from one tick to the next. Brine only slows the cloth.
// If it took away the wind or the weight too, a pose would slump before it could set.
const glide_in_air = 0.92
const glide_in_brine = 0.45

// More passes make the threads less stretchy, and cost more time.
const thread_passes = 7

// The speeds of the soft knots and of the crust, in centimeters per tick.
pub type Cloth {
  speeds: List<Vector> = List.filled(knot_count, Vector {}),
  crust_speed: Vector = Vector {},
}

pub fn Cloth.new() -> Cloth { Cloth {} }

// The move that's being worked out in one tick.
type Move {
  places: List<Vector>,
  crust_step: Vector = Vector {},
  // How far a pull moves the crust, compared with a bare knot.
  crust_give: F64 = 0.0,
}

// Moves the gown on by one tick. The waterline is in centimeters below the hanger.
pub fn Cloth.blow(edit self, edit gown: Gown, air: Air, waterline: F64) {
  before = gown.knots.map(knot => knot.place.vector())
  var move = @coast(gown, before, air, waterline)
  for _ in 0..thread_passes { move.tighten_threads(gown) }

  for i in first_skirt_knot..knot_count { @speeds[i] = move.places[i] - before[i] }
  @crust_speed = move.crust_step
  gown.move(move.places.map(place => place.point()), move.crust_step.point())
}

// Where everything would go if no thread held it.
fn Cloth.coast(self, gown: Gown, before: [Vector], air: Air, waterline: F64) -> Move {
  var move = Move { places: before }
  var crust_momentum = Vector {}, crust_mass = 0.0
  for ring in waist_ring + 1..rings {
    middle = middle_of(before, ring)
    for column in 0..columns {
      i = ring * columns + column
      knot = gown.knots[i]
      mass = 1.0 + (salt_weight - 1.0) * F64(knot.salt) / F64(full_salt)
      is_submerged = before[i].y > waterline
      speed = if knot.is_set() { @crust_speed } else { @speeds[i] }
      var momentum = speed * (mass * (if is_submerged { glide_in_brine } else { glide_in_air }))
      momentum += Vector { x: push_of(air, column), y: gravity * mass }
      if knot.is_set() {
        crust_momentum += momentum
        crust_mass += mass
      } else {
        move.places[i] += (momentum + fold_pull(air, ring, column, before[i] - middle)) / mass
      }
    }
  }

  // A crust that has reached the bodice can't swing any more.
  is_anchored = gown.knots[..first_skirt_knot].any(knot => knot.is_set())
  if crust_mass > 0.0 and not is_anchored {
    move.crust_step = crust_momentum / crust_mass
    move.crust_give = 1.0 / crust_mass
  }

  move
}

fn middle_of(places: [Vector], ring: Int) -> Vector {
  var sum = Vector {}
  for i in ring * columns..(ring + 1) * columns { sum += places[i] }
  sum / F64(columns)
}

// The side that's out of the wind flies further than the side that faces it.
fn push_of(air: Air, column: Int) -> F64 {
  wind_force * air.sway * (1.0 + 0.15 * air.sway * outward[column].x)
}

// Pulls a knot toward its place in the ring's folds. `offset` is from the middle of the ring.
fn fold_pull(air: Air, ring: Int, column: Int, offset: Vector) -> Vector {
  drop = pattern.drop_of(ring)
  radius = billow(air.lift, drop) * (1.0 + folds(air, drop, column))
  (outward[column] * radius - offset) * fold_stiffness
}

// The radius that the air would give a ring, from a sheath in a lull to a dome in an updraft.
fn billow(lift: F64, drop: F64) -> F64 {
  sheath = 17.0 * drop.sqrt()
  dome = 88.0 * (drop * (2.0 - drop)).sqrt().sqrt()
  pattern.waist_radius + sheath + (dome - sheath) * lift
}

// Pleats that deepen as the skirt gathers, and slow swells that run down it. Each makes a whole
// number of turns in a round of the wind, so that the folds repeat with it.
fn folds(air: Air, drop: F64, column: Int) -> F64 {
  angle = tau * F64(column) / F64(columns)
  time = tau * air.phase
  swell = (3.0 * angle + 5.0 * drop - 4.0 * time).sin()
  pleat = (9.0 * angle + 0.9 * swell + 1.5 * drop - time).sin()
  (0.27 - 0.15 * air.lift) * pleat + (0.04 + 0.05 * air.sway.abs()) * swell
}

// Pulls each pair of knots in a thread toward their proper distance.
fn Move.tighten_threads(edit self, gown: Gown) {
  for lower in first_skirt_knot..knot_count {
    upper = lower - columns
    is_upper_set = gown.knots[upper].is_set()
    is_lower_set = gown.knots[lower].is_set()
    if is_upper_set and is_lower_set { continue }

    upper_give = if is_upper_set {
      @crust_give
    } else if upper < first_skirt_knot {
      0.0
    } else {
      1.0
    }

    lower_give = if is_lower_set { @crust_give } else { 1.0 }
    if upper_give + lower_give == 0.0 { continue }

    span = @place(lower, is_lower_set) - @place(upper, is_upper_set)
    pull = span * (slack_of(span.length()) / (upper_give + lower_give))
    @nudge(upper, is_upper_set, pull * upper_give)
    @nudge(lower, is_lower_set, pull * -lower_give)
  }
}

// The share of a link's length that's too much. Silk resists stretching far more than crumpling.
fn slack_of(length: F64) -> F64 {
  excess = (length - pattern.band_height) / max(length, 1.0)
  if excess > 0.0 { excess } else { excess * 0.1 }
}

fn Move.place(self, knot: Int, is_set: Bool) -> Vector {
  if is_set { @places[knot] + @crust_step } else { @places[knot] }
}

fn Move.nudge(edit self, knot: Int, is_set: Bool, by: Vector) {
  if is_set { @crust_step += by } else { @places[knot] += by }
}
