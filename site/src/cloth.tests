import ./vector { to_steps }

const far_below = 999.0

// Blows a steady wind for some ticks, with the gown clear of the water.
fn blown(take gown: Gown, sway: F64, lift: F64, ticks: Int) -> Gown {
  var cloth = Cloth()
  for _ in 0..ticks {
    cloth.blow(edit gown, Air { sway, lift, phase: 0.0 }, far_below)
  }

  gown
}

fn hem_of(gown: Gown) -> List<Vector> {
  gown.knots[knot_count - columns..].map(knot => knot.place.vector())
}

fn hem_middle(gown: Gown) -> Vector { middle_of(hem_of(gown), 0) }

fn hem_width(gown: Gown) -> F64 {
  across = hem_of(gown).map(place => place.x)
  (across.max() else 0.0) - (across.min() else 0.0)
}

// A gown that has been salted up to a height, in its resting pose.
fn crusted_below(waterline: F64) -> Gown {
  var gown = Gown()
  for _ in 0..full_salt { gown.soak(to_steps(waterline)) }
  gown
}

test "an updraft fills the skirt, and a lull lets it hang" {
  expect hem_width(blown(Gown(), 0.0, 0.0, 120)) < 80.0
  expect hem_width(blown(Gown(), 0.0, 1.0, 120)) > 190.0
}

test "the skirt streams the way that the wind blows" {
  expect hem_middle(blown(Gown(), 1.0, 0.2, 120)).x > 100.0
  expect hem_middle(blown(Gown(), -1.0, 0.2, 120)).x < -100.0
}

test "each crusted band adds weight, so the same wind swings the skirt less" {
  swings = [far_below, 215.0, 190.0, 160.0].map(line => {
    hem_middle(blown(crusted_below(line), 1.0, 0.2, 200)).x
  })

  for i in 1..swings.size { expect 0.0 < swings[i] < swings[i - 1] - 5.0 }
}

// The last test would pass with weightless salt, because stiffness alone shortens the swing.
test "a crust is twice as heavy as silk, so a sudden gust moves it half as far" {
  bare = hem_middle(blown(Gown(), 1.0, 0.2, 4)).x
  crusted = hem_middle(blown(crusted_below(150.0), 1.0, 0.2, 4)).x
  expect bare > 1.0 and (crusted / bare).is_near(0.5, 0.1)
}

test "the bodice stays on the hanger" {
  gown = blown(crusted_below(150.0), 1.0, 1.0, 60)
  expect gown.knots[..first_skirt_knot] == Gown().knots[..first_skirt_knot]
}
