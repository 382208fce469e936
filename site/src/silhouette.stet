// A gown's outline as it's seen from the front, and how alike two outlines are.
import json { Json }
import ./gown { Gown, Knot }
import ./pattern { beside, columns, knot_count }
import ./vector { Vector }

// An outline is measured along level rows, this many centimeters apart. They reach below the
// middle of the hem, since that may slope.
pub const row_height = 3.0
pub const row_count = 110
const top = -269.0

// What one row covers, in whole centimeters. It's empty if its ends are the same.
pub data Span { left: Int = 0, right: Int = 0 } where left <= right
pub Span is Json

pub data Silhouette { rows: List<Span> } where rows.size == row_count
pub Silhouette is Json

pub fn height_of(row: Int) -> F64 { top + row_height * F64(row) }

// The middle of the hem. An outline is measured from here, so that swinging doesn't change the part
// of it that has set.
pub fn foot_of(knots: [Knot]) -> Vector {
  var sum = Vector {}
  for knot in knots[knot_count - columns..] { sum += knot.place.vector() }
  sum / F64(columns)
}

pub fn Silhouette.of_gown(gown: Gown) -> Silhouette { Silhouette.of_knots(gown.knots) }

pub fn Silhouette.of_knots(knots: [Knot]) -> Silhouette {
  foot = foot_of(knots)
  places = knots.map(knot => knot.place.vector() - foot)
  var rows = List<Span?>.filled(row_count, none)

  // A panel reaches furthest on one of its sides. Those that go round the gown count too, since a
  // ragged hem can cross a row far from any thread that goes down.
  for knot in 0..knot_count {
    cover(edit rows, places[knot], places[beside(knot)])
    if knot >= columns { cover(edit rows, places[knot - columns], places[knot]) }
  }

  Silhouette { rows: rows.map(span => span else Span {}) }
}

// Widens each row that a link of thread crosses.
fn cover(edit rows: [Span?], a: Vector, b: Vector) {
  for row in row_below(min(a.y, b.y))..row_below(max(a.y, b.y)) {
    x = (a.x + (b.x - a.x) * (height_of(row) - a.y) / (b.y - a.y)).round().to_int_clamped()
    span = rows[row] else Span { left: x, right: x }
    rows[row] = Span { left: min(span.left, x), right: max(span.right, x) }
  }
}

fn row_below(y: F64) -> Int { ((y - top) / row_height).ceil().to_int_clamped(0, row_count) }

// The line round the outline, down its right side and up its left.
pub fn Silhouette.edge(self) -> List<Vector> {
  var lefts = List<Vector>(), rights = List<Vector>()
  for row, span in @rows {
    if span.width() == 0 { continue }
    lefts.push(Vector { x: F64(span.left), y: height_of(row) })
    rights.push(Vector { x: F64(span.right), y: height_of(row) })
  }

  smoothed(rights + lefts.reversed())
}

// Evens out the steps that whole centimeters leave in a closed line.
fn smoothed(line: [Vector]) -> List<Vector> {
  List.filled_by(line.size, i => {
    (line[(i + line.size - 1) % line.size] + line[i] * 2.0 + line[(i + 1) % line.size]) / 4.0
  })
}

pub fn Span.width(self) -> Int { @right - @left }

fn Span.overlap(self, other: Span) -> Int {
  max(min(@right, other.right) - max(@left, other.left), 0)
}

spec fn covers_the_same(a: Span, b: Span) -> Bool { a == b or (a.width() == 0 and b.width() == 0) }

pub spec fn area(outline: Silhouette) -> Int {
  range_list(0, row_count).sum(row => outline.rows[row].right - outline.rows[row].left)
}

pub spec fn shared_area(a: Silhouette, b: Silhouette) -> Int {
  range_list(0, row_count).sum(row => {
    max(min(a.rows[row].right, b.rows[row].right) - max(a.rows[row].left, b.rows[row].left), 0)
  })
}

// Of the area that either outline covers, the percentage that both do. It's rounded down, so that
// only a perfect match gets 100.
pub fn likeness(a: Silhouette, b: Silhouette) -> Int {
  claim 0 <= result <= 100
  claim (result == 100) == every row in 0..row_count { covers_the_same(a.rows[row], b.rows[row]) }
  claim if area(a) + area(b) > 0 {
    result == 100 * shared_area(a, b) / (area(a) + area(b) - shared_area(a, b))
  }

  var both = 0, either = 0
  for row in 0..row_count {
    invariant 0 <= both <= either

    overlap = a.rows[row].overlap(b.rows[row])
    both += overlap
    either += a.rows[row].width() + b.rows[row].width() - overlap
  }

  if both == either { 100 } else { 100 * both / either }
}
