// The gown, and the rules of salt. Only this file can change a gown, so whatever the wind and the
// cloth propose, the claims here decide what happens.
import ./pattern { columns, corners, knot_count, panel_count }
import ./vector { Point }

// A knot gains one salt for each tick that it's under water, and sets when it has this much.
pub const full_salt = 9

pub type Salt = Int where 0 <= it <= full_salt

// Places are measured from the hanger.
pub data Knot { place: Point, salt: Salt = 0 }

pub fn Knot.is_set(self) -> Bool { @salt == full_salt }

pub type Gown { pub readonly knots: List<Knot> }
  claim @knots.size == knot_count

pub fn Gown.new() -> Gown {
  claim every knot in result.knots { knot.salt == 0 }

  Gown { knots: List.filled_by(knot_count, i => Knot { place: pattern.resting_place(i).point() }) }
}

// A panel's corners are in its own ring and the next, and in its own column and the next one round.
spec fn is_corner(knot: Int, panel: Int) -> Bool {
  0 <= knot / columns - panel / columns <= 1
    and (knot % columns == panel % columns or knot % columns == (panel + 1) % columns)
}

pub fn Gown.is_stiff(self, panel: Int) -> Bool {
  claim if 0 <= panel < panel_count {
    result == every knot in 0..knot_count {
      if is_corner(knot, panel) { @knots[knot].salt == full_salt }
    }
  }

  [a, b, c, d] = corners(panel)
  @knots[a].is_set() and @knots[b].is_set() and @knots[c].is_set() and @knots[d].is_set()
}

spec fn stiff_among(gown: Gown, panels: Int) -> Int {
  if panels <= 0 { return 0 }
  stiff_among(gown, panels - 1) + (if gown.is_stiff(panels - 1) { 1 } else { 0 })
}

pub fn Gown.stiff_count(self) -> Int {
  claim result == stiff_among(self, panel_count)

  var count = 0
  for panel in 0..panel_count {
    if @is_stiff(panel) { count += 1 }
  }

  count
}

pub fn Gown.is_bare(self) -> Bool {
  claim result == every knot in @knots { knot.salt == 0 }

  @knots.all(knot => knot.salt == 0)
}

pub fn Gown.is_finished(self) -> Bool {
  claim result == every knot in @knots { knot.salt == full_salt }

  @knots.all(knot => knot.is_set())
}

// No knot has less salt in `after` than it had in `before`.
pub spec fn keeps_salt(before: Gown, after: Gown) -> Bool {
  every i in 0..knot_count { after.knots[i].salt >= before.knots[i].salt }
}

// Any two knots that were set in `before` are just as far apart in `after`, in each direction.
pub spec fn keeps_shape(before: Gown, after: Gown) -> Bool {
  every i in 0..knot_count {
    every j in 0..knot_count {
      if before.knots[i].is_set() and before.knots[j].is_set() {
        gap(after.knots[i].place, after.knots[j].place)
          == gap(before.knots[i].place, before.knots[j].place)
      }
    }
  }
}

spec fn gap(a: Point, b: Point) -> (Int, Int, Int) { (a.x - b.x, a.y - b.y, a.z - b.z) }

// Each soft knot goes where it's proposed, and the whole crust moves by one step.
pub fn Gown.move(edit self, proposed: [Point], crust_step: Point) {
  require proposed.size == knot_count
  claim keeps_shape(old self, self)
  claim every i in 0..knot_count { @knots[i].salt == old @knots[i].salt }
  claim every i in 0..knot_count { @knots[i].is_set() or @knots[i].place == proposed[i] }

  for i in 0..knot_count {
    edit knot = @knots[i]
    knot.place = if knot.is_set() { knot.place.plus(crust_step) } else { proposed[i] }
  }
}

// Salts the knots that are below the waterline, and leaves them in the pose that they had.
pub fn Gown.soak(edit self, waterline: Int) {
  claim every i in 0..knot_count { @knots[i].place == old @knots[i].place }
  claim every i in 0..knot_count {
    had = old @knots[i].salt
    @knots[i].salt == if @knots[i].place.y > waterline { min(had + 1, full_salt) } else { had }
  }

  for edit knot in @knots {
    if knot.place.y > waterline and not knot.is_set() { knot.salt += 1 }
  }
}

// A gown that has lost no salt has lost no stiff panels.
pub proof fn stiff_count_never_falls(before: Gown, after: Gown) {
  require keeps_salt(before, after)
  claim after.stiff_count() >= before.stiff_count()

  stiff_among_never_falls(before, after, panel_count)
}

proof fn stiff_among_never_falls(before: Gown, after: Gown, panels: Int) {
  require keeps_salt(before, after), 0 <= panels <= panel_count
  claim stiff_among(after, panels) >= stiff_among(before, panels)

  if panels > 0 { stiff_among_never_falls(before, after, panels - 1) }
}
