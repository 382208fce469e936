// The fitter's marks, which are laid over a gown that faces the front.
import browser
import ../camera { Camera, Pixel }
import ../fitting { Fitting, seams_of }
import ../silhouette { Silhouette, height_of, row_height }
import ../vector { Vector }
import ./brush { Pen }

// Further than any edge of the picture.
const far = 2000.0

// `foot` is the middle of the gown's hem. style.css has the same colors and stripes for the key.
pub fn paint(pen: Pen, camera: Camera, fitting: Fitting, foot: Vector) {
  made = edge_of(fitting.made, camera, foot)
  wanted = edge_of(fitting.wanted, camera, foot)

  // Cloth that's outside the outline is striped, so that the two don't differ by color alone.
  clip_between(pen, made, wanted)
  pen.fill_style = "rgb(255 110 60 / 0.85)"
  pen.fill_rect(0, 0, far, far)
  pen.stroke_style = "#7a1c08"
  pen.line_width = 5
  for x in 0..110 {
    brush.stroke_line(pen, [Pixel { x: 20.0 * F64(x) }, Pixel { y: 20.0 * F64(x) }])
  }

  pen.restore()

  clip_between(pen, wanted, made)
  pen.fill_style = "rgb(50 170 255 / 0.8)"
  pen.fill_rect(0, 0, far, far)
  pen.restore()

  paint_seams(pen, camera, fitting.wanted, foot)
  brush.trace(pen, wanted)
  pen.close_path()
  brush.stroke_dashes(pen)
}

fn edge_of(outline: Silhouette, camera: Camera, foot: Vector) -> List<Pixel> {
  outline.edge().map(place => camera.project(place + foot))
}

// Until the pen is restored, it paints only what's inside one shape and outside the other.
fn clip_between(pen: Pen, inside: [Pixel], outside: [Pixel]) {
  pen.save()
  brush.trace(pen, inside)
  pen.clip()
  brush.trace(pen, outside)
  pen.close_path()
  pen.rect(0, 0, far, far)
  pen.clip(:evenodd)
}

// Faint lines part the hem, the middle and the top.
fn paint_seams(pen: Pen, camera: Camera, outline: Silhouette, foot: Vector) {
  (middle, hem) = seams_of(outline)
  pen.stroke_style = "rgb(255 217 138 / 0.55)"
  pen.line_width = 3
  for row in [middle, hem] {
    y = camera.project(foot + Vector { y: height_of(row) - row_height / 2.0 }).y
    brush.stroke_line(pen, [Pixel { x: 60.0, y }, Pixel { x: 900.0, y }])
  }
}
