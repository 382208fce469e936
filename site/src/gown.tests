import ./pattern { columns, gown_height }
import ./vector { to_steps }

fn soaked(waterline_cm: F64, ticks: Int) -> Gown {
  var gown = Gown()
  for _ in 0..ticks { gown.soak(to_steps(waterline_cm)) }
  gown
}

test "a panel is stiff once all four of its corners have set" {
  expect soaked(gown_height - 1.0, 50).stiff_count() == 0
  expect soaked(gown_height - 12.0, 8).stiff_count() == 0
  expect soaked(gown_height - 12.0, 9).stiff_count() == 40
  expect soaked(gown_height - 24.0, 9).stiff_count() == 80
}

test "cloth that only touches the surface gains no salt" {
  expect soaked(gown_height, 50) == Gown()
}

test "a gown is finished when its neckline has set" {
  expect not soaked(5.0, 9).is_finished()
  expect soaked(-1.0, 9).is_finished() and soaked(-1.0, 9).stiff_count() == 800
}

test "the crust ignores where the cloth would go, and the rest follows it" {
  before = soaked(gown_height - 1.0, 9)
  var gown = copy before
  gown.move(List.filled(knot_count, Point { y: 7 }), Point { x: 5 })
  hem = knot_count - columns
  expect gown.knots[hem].place == before.knots[hem].place.plus(Point { x: 5 })
  expect gown.knots[hem - 1].place == Point { y: 7 }
}
