// The lake at dusk, and the crane on its shore. None of this moves, so it's painted once.
import browser
import ../camera { Pixel }
import ../scatter { scatter }
import ./brush { Pen }

// The picture is wide, and the page crops its sides to fit.
pub const width = 2800.0
pub const height = 1200.0
pub const middle = width / 2.0
pub const horizon = 800.0

// The tip of the crane's jib.
pub const pulley = Pixel { x: middle, y: 34.0 }

const sunset = Pixel { x: middle - 420.0, y: horizon }

pub fn paint(pen: Pen) {
  paint_sky(pen)
  paint_hills(pen, 1, 120.0, "#8a4f7e")
  paint_hills(pen, 2, 62.0, "#56335f")
  paint_lake(pen)
  paint_salt_islands(pen)
  paint_jib(pen)
}

fn paint_sky(pen: Pen) {
  colors = ["#0e1030", "#1a1a48", "#312860", "#5d3a78", "#b4608a", "#fbb08e"]
  brush.blend(pen, Pixel {}, Pixel { y: horizon }, colors)
  pen.fill_rect(0, 0, width, horizon)
  brush.glow(pen, sunset, 620.0, "255 200 140", 0.6)

  for star in 0..320 {
    altitude = scatter(star, 1)
    pen.fill_style = "rgb(255 245 235 / {(0.85 - altitude).clamp(0.0, 1.0)})"
    spot = Pixel { x: width * scatter(star, 2), y: 600.0 * altitude }
    brush.fill_disc(pen, spot, 0.7 + 1.6 * scatter(star, 3).powi(4))
  }

  moon = Pixel { x: middle + 560.0, y: 230.0 }
  brush.glow(pen, moon, 210.0, "190 195 255", 0.3)
  pen.fill_style = "#f6f0e6"
  pen.begin_path()
  pen.arc(moon.x, moon.y, 40, 0.75, 4.35)
  pen.quadratic_curve_to(moon.x - 34.0, moon.y + 22.0, moon.x + 29.3, moon.y + 27.3)
  pen.fill()
}

fn paint_hills(pen: Pen, range: Int, tallest: F64, color: Str) {
  var ridge: List<Pixel> = [Pixel { x: width, y: horizon }, Pixel { y: horizon }]
  for step in 0..=140 {
    along = F64(step) + 37.0 * F64(range)
    rise =
      0.5 + 0.3 * (along / 11.0).sin() + 0.14 * (along / 3.7).sin() + 0.07 * scatter(step, range)
    ridge.push(Pixel { x: width * F64(step) / 140.0, y: horizon - tallest * rise })
  }

  pen.fill_style = color
  brush.fill_shape(pen, ridge)
}

fn paint_lake(pen: Pen) {
  colors = ["#f7ae9c", "#d9789a", "#a4528a", "#63346e", "#2c1c47"]
  brush.blend(pen, Pixel { y: horizon }, Pixel { y: height }, colors)
  pen.fill_rect(0, horizon, width, height - horizon)
  for streak in 0..90 {
    nearness = scatter(streak, 4).powi(2)
    spread = (scatter(streak, 5) - 0.5) * (220.0 + 300.0 * nearness)
    length = 30.0 + 120.0 * scatter(streak, 6)
    pen.fill_style = "rgb(255 222 180 / {0.4 * (1.0 - nearness)})"
    pen.fill_rect(sunset.x + spread - length / 2.0, horizon + 4.0 + 260.0 * nearness, length, 2)
  }
}

// Low white cakes of salt, which leave the middle of the lake clear for the gown.
fn paint_salt_islands(pen: Pen) {
  pen.fill_style = "#f3d3d6"
  pen.fill_rect(0, horizon - 2.0, width, 4)
  for island in 0..26 {
    nearness = (F64(island) / 26.0).powi(2)
    side = if island % 2 == 0 { 1.0 } else { -1.0 }
    x = middle + side * (520.0 + 260.0 * nearness + 760.0 * scatter(island, 7))
    spot = Pixel { x, y: horizon + 14.0 + 330.0 * nearness }
    radius = (26.0 + 120.0 * nearness) * (0.6 + 0.6 * scatter(island, 8))
    pen.fill_style = "rgb(70 36 88 / 0.4)"
    brush.fill_shape(pen, shore_of(island, spot + Pixel { y: radius * 0.11 }, radius))
    pen.fill_style = "#b693bd"
    brush.fill_shape(pen, shore_of(island, spot + Pixel { y: radius * 0.05 }, radius))
    brush.blend(pen, spot - Pixel { x: radius }, spot + Pixel { x: radius }, ["#fde9e2", "#dcc4dc"])
    brush.fill_shape(pen, shore_of(island, spot, radius))
  }
}

fn shore_of(island: Int, spot: Pixel, radius: F64) -> List<Pixel> {
  List.filled_by(22, i => {
    angle = F64(i) * 0.2856
    reach = radius * (0.78 + 0.3 * scatter(island, 30 + i))
    spot + Pixel { x: angle.cos(), y: 0.15 * angle.sin() } * reach
  })
}

// A lattice that leans out over the lake from a tower on the left.
fn paint_jib(pen: Pen) {
  pen.stroke_style = "#0b0920"
  pen.line_join = :round
  foot = Pixel { x: middle - 770.0, y: 470.0 }
  paint_lattice(pen, foot, pulley, Pixel { x: 20.0, y: 40.0 }, 0.3)
  paint_lattice(
    pen,
    Pixel { x: foot.x, y: 905.0 },
    Pixel { x: foot.x, y: 250.0 },
    Pixel { x: 54.0 },
    0.3,
  )
  pen.line_width = 3
  brush.stroke_line(pen, [
    Pixel { x: foot.x - 480.0, y: 900.0 },
    Pixel { x: foot.x, y: 250.0 },
    pulley,
  ])

  pen.fill_style = "#0b0920"
  pen.fill_rect(0, 896, foot.x + 100.0, 14)
  for pile in 0..8 { pen.fill_rect(foot.x + 76.0 - 96.0 * F64(pile), 905, 9, 30) }
  brush.fill_disc(pen, pulley, 21.0)
  brush.glow(pen, pulley, 70.0, "255 200 130", 0.45)
  pen.fill_style = "#ffd9a0"
  brush.fill_disc(pen, pulley, 6.0)
}

// Two rails with a zigzag between them. They start `spread` to each side, and taper toward the tip.
fn paint_lattice(pen: Pen, foot: Pixel, tip: Pixel, spread: Pixel, taper: F64) {
  pen.line_width = 8
  brush.stroke_line(pen, [foot + spread, tip + spread * taper, tip - spread * taper, foot - spread])
  pen.line_width = 4
  brush.stroke_line(pen, List.filled_by(21, i => {
    along = F64(i) / 20.0
    side = if i % 2 == 0 { 1.0 } else { -1.0 }
    foot + (tip - foot) * along + spread * (side * (1.0 + (taper - 1.0) * along))
  }))
}
