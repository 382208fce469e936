import ./orders { Order, recording_of }
import ./sitting { Sitting, replay }
import ./wind { Wind }

// An outline with these spans in its first rows.
fn outline(spans: [(Int, Int)]) -> Silhouette {
  Silhouette {
    rows: List.filled_by(row_count, row => {
      (left, right) = spans.get(row) else (0, 0)
      Span { left, right }
    }),
  }
}

test "likeness is the shared area over the whole area" {
  expect likeness(outline([(0, 10), (0, 10)]), outline([(5, 15), (0, 10)])) == 60
  expect likeness(outline([(0, 10)]), outline([(0, 10), (-20, 10)])) == 25
  expect likeness(outline([(-30, -10)]), outline([(10, 30)])) == 0
  expect likeness(outline([(0, 1000)]), outline([(0, 999)])) == 99
}

test "likeness agrees with counting squares" (a: [(i8, u8); 3], b: [(i8, u8); 3]) {
  first = a.map(((left, width)) => (Int(left), Int(left) + width))
  second = b.map(((left, width)) => (Int(left), Int(left) + width))
  var both = 0, either = 0
  for row in 0..3 {
    for x in -128..400 {
      in_first = first[row].0 <= x < first[row].1
      in_second = second[row].0 <= x < second[row].1
      if in_first and in_second { both += 1 }
      if in_first or in_second { either += 1 }
    }
  }

  expected = if either == 0 { 100 } else { 100 * both / either }
  expect likeness(outline(first), outline(second)) == expected
}

test "a new gown's outline is as wide as its pattern, and ends at its hem and its neckline" {
  rows = Silhouette.of_gown(Gown()).rows
  expect height_of(89) == -2.0 and rows[89] == Span { left: -43, right: 43 }
  expect rows[90].width() == 0
  expect height_of(28) == -185.0 and rows[28] == Span { left: -13, right: 13 }
  expect rows[14].width() > 0 and rows[13].width() == 0
}

test "moving the whole gown doesn't change its outline" {
  var gown = Gown()
  step = vector.Point { x: 40_000, y: -25_000 }
  moved = gown.knots.map(knot => knot.place.plus(step))
  gown.move(moved, step)
  expect Silhouette.of_gown(gown) == Silhouette.of_gown(Gown())
}

// Where the gown's cloth crosses a level, found by walking round each panel in small steps.
fn crossings(places: [Vector], y: F64) -> List<F64> {
  var found = List<F64>()
  for ring in 0..20 {
    for column in 0..40 {
      (a, b) = (ring * 40 + column, ring * 40 + (column + 1) % 40)
      for (start, end) in [(a, b), (b, b + 40), (b + 40, a + 40), (a + 40, a)] {
        (from, to) = (places[start], places[end])
        if (from.y <= y) == (to.y <= y) { continue }
        steps = (4.0 * (to - from).length()).ceil().to_int_clamped()
        for step in 0..steps {
          here = from + (to - from) * (F64(step) / F64(steps))
          next = from + (to - from) * (F64(step + 1) / F64(steps))
          if (here.y <= y) != (next.y <= y) { found.push(here.x) }
        }
      }
    }
  }

  found
}

fn expect_an_outline_of_all_the_cloth(gown: Gown) {
  places = gown.knots.map(knot => knot.place.vector())
  hem = gown.knots[800..]
  x = F64(hem.sum(knot => knot.place.x)) / 40_000.0
  y = F64(hem.sum(knot => knot.place.y)) / 40_000.0
  rows = Silhouette.of_gown(gown).rows
  expect rows[0].width() == 0 and rows[row_count - 1].width() == 0
  for row, span in rows {
    across = crossings(places, y + height_of(row))

    // Rounding is worth half a centimeter, and a step under a third of one.
    expect F64(span.left).is_near((across.min() else x) - x, 0.9)
    expect F64(span.right).is_near((across.max() else x) - x, 0.9)
  }
}

test "each commission's outline follows the sides of its gown, and takes in all of it" {
  set_time_limit(120s)
  for order in Order.all {
    expect_an_outline_of_all_the_cloth(replay(recording_of(order)).gown)
  }
}

// A short first dip leaves a ragged hem.
test "each row runs from the leftmost cloth to the rightmost, however the gown was dipped" (
  wind: Wind,
  spans: [(u8, u8); 3],
) {
  set_time_limit(120s)
  var sitting = Sitting(wind)
  for (pause, dip) in spans {
    for _ in 0..Int(pause) { sitting.advance(false) }
    for _ in 0..25 + Int(dip) / 5 { sitting.advance(true) }
    expect_an_outline_of_all_the_cloth(sitting.gown)
  }
}
