// An outline with these spans in its first rows.
fn outline(spans: [(Int, Int)]) -> Silhouette {
  Silhouette {
    rows: List.filled_by(row_count, row => {
      (left, right) = spans.get(row) else (0, 0)
      Span { left, right }
    }),
  }
}

test "likeness is the shared area over the whole area" {
  expect likeness(outline([(0, 10), (0, 10)]), outline([(5, 15), (0, 10)])) == 60
  expect likeness(outline([(0, 10)]), outline([(0, 10), (-20, 10)])) == 25
  expect likeness(outline([(-30, -10)]), outline([(10, 30)])) == 0
  expect likeness(outline([(0, 1000)]), outline([(0, 999)])) == 99
}

test "likeness agrees with counting squares" (a: [(i8, u8); 3], b: [(i8, u8); 3]) {
  first = a.map(((left, width)) => (Int(left), Int(left) + width))
  second = b.map(((left, width)) => (Int(left), Int(left) + width))
  var both = 0, either = 0
  for row in 0..3 {
    for x in -128..400 {
      in_first = first[row].0 <= x < first[row].1
      in_second = second[row].0 <= x < second[row].1
      if in_first and in_second { both += 1 }
      if in_first or in_second { either += 1 }
    }
  }

  expected = if either == 0 { 100 } else { 100 * both / either }
  expect likeness(outline(first), outline(second)) == expected
}

test "a new gown's outline is as wide as its pattern, and ends at its hem and its neckline" {
  rows = Silhouette.of_gown(Gown()).rows
  expect height_of(89) == -2.0 and rows[89] == Span { left: -43, right: 43 }
  expect rows[90].width() == 0
  expect height_of(28) == -185.0 and rows[28] == Span { left: -13, right: 13 }
  expect rows[14].width() > 0 and rows[13].width() == 0
}

test "moving the whole gown doesn't change its outline" {
  var gown = Gown()
  step = vector.Point { x: 40_000, y: -25_000 }
  moved = gown.knots.map(knot => knot.place.plus(step))
  gown.move(moved, step)
  expect Silhouette.of_gown(gown) == Silhouette.of_gown(Gown())
}
