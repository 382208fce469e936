// Paints the gown's silk, its crust and its glitter.
import browser
import ../camera { Camera, Pixel }
import ../color { Color, rgb }
import ../facets { Facet, cut_at }
import ../scatter { scatter }
import ../vector { Vector }
import ./brush { Pen }

pub const salted_straps = rgb(0xe4dbe8)

// Paints the part of the gown that's above the waterline.
pub fn paint(pen: Pen, camera: Camera, facets: [Facet], waterline: F64) {
  for facet in facets {
    shape = cut_at(facet.corners.map(corner => corner.place), waterline, false)
    if shape.is_empty() { continue }
    choose_fill(pen, camera, facet)
    brush.fill_shape(pen, overlapping(shape.map(place => camera.project(place))))
    if facet.surface == :crust and is_above(facet, waterline) { paint_crystals(pen, camera, facet) }
  }
}

// Paints the part that's under the lake, which fades into the milky water as it goes deeper.
pub fn paint_submerged(pen: Pen, camera: Camera, facets: [Facet], waterline: F64, lake: Color) {
  for facet in facets {
    if facet.surface == :lining { continue }
    shape = cut_at(facet.corners.map(corner => corner.place), waterline, true)
    clarity = 0.6 - (facet.corners[0].place.y - waterline) / 130.0
    if shape.is_empty() or clarity <= 0.0 { continue }
    pen.global_alpha = min(clarity, 0.6)
    pen.fill_style = average_color(facet).toward(lake, 0.25).css()
    brush.fill_shape(pen, shape.map(place => camera.project(place)))
  }

  pen.global_alpha = 1
}

fn is_above(facet: Facet, waterline: F64) -> Bool {
  facet.corners.all(corner => corner.place.y <= waterline)
}

fn average_color(facet: Facet) -> Color {
  [a, b, c, d] = facet.corners
  (a.color + b.color + c.color + d.color) / 4.0
}

// Silk is shaded smoothly across its folds, frost creeps up it, and each face of the crust is flat.
fn choose_fill(pen: Pen, camera: Camera, facet: Facet) {
  [a, b, c, d] = facet.corners
  match facet.surface {
    :lining => pen.fill_style = average_color(facet).toward(rgb(0x1c1030), 0.3).css()
    :crust =>
      pen.fill_style = (average_color(facet) * (0.96 + 0.08 * scatter(facet.panel, 0))).css()
    :silk => blend_edges(pen, camera, [a, d], [b, c])
    :frost => blend_edges(pen, camera, [a, b], [d, c])
  }
}

// Shades from one edge of a facet straight across to the opposite edge.
fn blend_edges(pen: Pen, camera: Camera, from: [facets.Corner; 2], to: [facets.Corner; 2]) {
  start = camera.project(from[0].place)
  edge = camera.project(from[1].place) - start
  reach = camera.project((to[0].place + to[1].place) / 2.0) - start
  along = (reach.x * edge.x + reach.y * edge.y) / max(edge.x * edge.x + edge.y * edge.y, 0.01)
  first = from[0].color.toward(from[1].color, 0.5).css()
  last = to[0].color.toward(to[1].color, 0.5).css()
  brush.blend(pen, start, start + reach - edge * along + Pixel { x: 0.01 }, [first, last])
}

// Grows a shape by about a pixel, so that no seam shows between it and its neighbors.
fn overlapping(shape: [Pixel]) -> List<Pixel> {
  var middle = Pixel {}
  for point in shape { middle += point / F64(shape.size) }
  shape.map(point => {
    point + Pixel { x: 0.7.copysign(point.x - middle.x), y: 0.7.copysign(point.y - middle.y) }
  })
}

// A spot on a facet that's always the same one for the same `purpose`.
fn spot_on(facet: Facet, purpose: Int) -> Vector {
  [a, b, c, d] = facet.corners
  across = scatter(facet.panel, purpose)
  top = a.place + (b.place - a.place) * across
  bottom = d.place + (c.place - d.place) * across
  top + (bottom - top) * scatter(facet.panel, purpose + 100)
}

fn paint_crystals(pen: Pen, camera: Camera, facet: Facet) {
  for grain in 1..=3 {
    Pixel { x, y } = camera.project(spot_on(facet, grain))
    size = camera.scale * (0.4 + 0.8 * scatter(facet.panel, grain + 10))
    pen.fill_style = if grain == 1 { "rgb(120 105 180 / 0.3)" } else { "rgb(255 255 255 / 0.65)" }
    pen.fill_rect(x - size / 2.0, y - size / 2.0, size, size)
  }
}

// Each face of the crust catches the light now and then.
pub fn paint_glitter(pen: Pen, camera: Camera, facets: [Facet], waterline: F64, seconds: F64) {
  for facet in facets {
    if facet.surface != :crust or not is_above(facet, waterline) { continue }
    flash = (seconds * (0.6 + scatter(facet.panel, 20)) + 40.0 * scatter(facet.panel, 21)).sin()
    if flash < 0.96 { continue }
    size = camera.scale * (flash - 0.96) / 0.04 * (2.5 + 6.0 * scatter(facet.panel, 22).powi(3))
    spot = camera.project(spot_on(facet, 2))
    brush.glow(pen, spot, size, "255 236 200", 0.7)
    pen.fill_style = "white"
    brush.glint(pen, spot, size)
  }
}

// The hanger, and the straps that the bodice hangs from.
pub fn paint_hanger(pen: Pen, camera: Camera, straps: Color) {
  pen.line_cap = :round
  pen.line_join = :round
  pen.line_width = 1.5 * camera.scale
  pen.stroke_style = "#e3b873"
  bar = [Vector { x: -20.0, y: -12.0 }, Vector { y: -21.0 }, Vector { x: 20.0, y: -12.0 }]
  brush.stroke_line(pen, bar.map(place => camera.project(place)))
  brush.stroke_line(pen, [bar[1], Vector { y: -27.0 }].map(place => camera.project(place)))

  pen.line_width = 1.8 * camera.scale
  pen.stroke_style = straps.css()
  for side in [-1.0, 1.0] {
    strap = [Vector { x: 14.0 * side, y: -15.5 }, Vector { x: 11.5 * side, y: 1.0, z: 11.0 }]
    brush.stroke_line(pen, strap.map(place => camera.project(place)))
  }
}
