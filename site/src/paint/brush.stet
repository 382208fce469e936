// Small strokes that the other painters share.
import browser
import math { tau }
import ../camera { Pixel }

pub type Pen = CanvasRenderingContext2D

// A canvas that isn't on the page.
pub fn blank_pen(width: F64, height: F64) -> Pen? {
  canvas = document.create_element("canvas")
  canvas.width = width
  canvas.height = height
  canvas.get_context("2d")
}

// Words can't be read back from a canvas, so they're written through this, where a claim or a test
// can see them.
pub port Scribe {
  write(pen: Pen, words: Str, at: Pixel)
}

pub data PenScribe {}

pub PenScribe is Scribe {
  fn write(self, pen: Pen, words: Str, at: Pixel) { pen.fill_text(words, at.x, at.y) }
}

// Begins a path through some points.
pub fn trace(pen: Pen, points: [Pixel]) {
  pen.begin_path()
  for point in points { pen.line_to(point.x, point.y) }
}

pub fn fill_shape(pen: Pen, points: [Pixel]) {
  trace(pen, points)
  pen.fill()
}

pub fn stroke_line(pen: Pen, points: [Pixel]) {
  trace(pen, points)
  pen.stroke()
}

// Goes over the path in the gold dashes of a commission's outline.
pub fn stroke_dashes(pen: Pen) {
  pen.stroke_style = "rgb(40 20 60 / 0.45)"
  pen.line_width = 7
  pen.set_line_dash([13, 11])
  pen.stroke()
  pen.stroke_style = "#ffd98a"
  pen.line_width = 3.5
  pen.stroke()
  pen.set_line_dash(List<F64>())
}

pub fn fill_disc(pen: Pen, middle: Pixel, radius: F64) {
  pen.begin_path()
  pen.arc(middle.x, middle.y, radius, 0, tau)
  pen.fill()
}

// Has the pen fill with colors that are evenly spaced from one point to another.
pub fn blend(pen: Pen, from: Pixel, to: Pixel, colors: [Str]) {
  gradient = pen.create_linear_gradient(from.x, from.y, to.x, to.y)
  for i, color in colors {
    gradient.add_color_stop(F64(i) / F64(colors.size - 1), color)
  }

  pen.fill_style = gradient
}

// A soft round light. `color` is its red, green and blue, as in "255 200 160".
pub fn glow(pen: Pen, middle: Pixel, radius: F64, color: Str, strength: F64) {
  gradient = pen.create_radial_gradient(middle.x, middle.y, 0, middle.x, middle.y, radius)
  gradient.add_color_stop(0, "rgb({color} / {strength})")
  gradient.add_color_stop(0.4, "rgb({color} / {strength * 0.35})")
  gradient.add_color_stop(1, "rgb({color} / 0)")
  pen.fill_style = gradient
  fill_disc(pen, middle, radius)
}

// A star with four thin points.
pub fn glint(pen: Pen, middle: Pixel, size: F64) {
  Pixel { x, y } = middle
  pen.begin_path()
  pen.move_to(x, y - size)
  pen.quadratic_curve_to(x, y, x + size, y)
  pen.quadratic_curve_to(x, y, x, y + size)
  pen.quadratic_curve_to(x, y, x - size, y)
  pen.quadratic_curve_to(x, y, x, y - size)
  pen.fill()
}
