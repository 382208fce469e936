// Everything on the lake that moves.
import browser
import ../camera { Camera, Pixel }
import ../color { Color, rgb }
import ../facets { facets_of }
import ../silhouette { Silhouette, foot_of }
import ../sitting { Sitting }
import ../vector { Vector, to_cm }
import ../wind
import ./breeze
import ./brush { Pen }
import ./dress
import ./landscape
import ./water

// Where the lake's surface is drawn, straight below the hanger.
const surface = 965.0
const pixels_per_cm = 3.1
const lake = rgb(0xc66a96)

// The hem drips for this many ticks after a dip.
const draining_ticks = 260.0

fn camera_of(sitting: Sitting) -> Camera {
  hanger = Pixel { x: landscape.middle, y: surface - to_cm(sitting.waterline) * pixels_per_cm }
  Camera { hanger, scale: pixels_per_cm }
}

// `age` is how many ticks ago the gown was hung.
pub fn paint(pen: Pen, sitting: Sitting, age: Int, silk: Color, outline: Silhouette?) {
  camera = camera_of(sitting)
  waterline = to_cm(sitting.waterline)
  seconds = F64(age) / F64(wind.ticks_per_second)
  wetness = 1.0 - F64(sitting.tick - sitting.recording.end()) / draining_ticks
  knots = sitting.gown.knots
  facets = facets_of(knots, silk)

  pen.clear_rect(0, 0, landscape.width, landscape.height)
  dress.paint_submerged(pen, camera, facets, waterline, lake)
  water.paint_reflection(pen, camera, knots, waterline, seconds, silk)
  water.paint_landing(pen, camera, knots, waterline)
  water.paint_ripples(pen, camera, knots, waterline, seconds)
  water.paint_drips(pen, camera, knots, waterline, seconds, wetness)
  breeze.paint(pen, sitting.recording.wind, age)
  paint_cable(pen, camera)
  dress.paint_hanger(
    pen,
    camera,
    if sitting.gown.is_finished() { dress.salted_straps } else { silk },
  )
  dress.paint(pen, camera, facets, waterline)
  dress.paint_glitter(pen, camera, facets, waterline, seconds)
  if outline is some(wanted) { paint_outline(pen, camera, wanted, foot_of(knots)) }
}

// The commission stands on the hem, just as it does when it's scored.
fn paint_outline(pen: Pen, camera: Camera, outline: Silhouette, foot: Vector) {
  brush.trace(pen, outline.edge().map(place => camera.project(place + Vector { ..foot, z: 0.0 })))
  pen.close_path()
  pen.fill_style = "rgb(255 226 160 / 0.09)"
  pen.fill()
  brush.stroke_dashes(pen)
}

fn paint_cable(pen: Pen, camera: Camera) {
  hook = camera.hanger - Pixel { y: 28.0 * camera.scale }
  pen.stroke_style = "#bda9c9"
  pen.line_width = 3
  brush.stroke_line(pen, [landscape.pulley + Pixel { y: 20.0 }, hook])
  pen.fill_style = "#e3b873"
  brush.fill_disc(pen, hook, 8.0)
}
