// A finished gown under a lamp, in a thin gold frame.
import browser
import ../camera { Camera, Pixel }
import ../color { rgb }
import ../facets { facets_of }
import ../fitting { Fitting }
import ../gown { Knot }
import ../portrait { Portrait, stars_text }
import ../scatter { scatter }
import ../silhouette { foot_of }
import ../vector { Vector }
import ./brush { Pen, Scribe }
import ./chalk
import ./dress

pub const width = 960.0
pub const height = 1200.0

const floor = 920.0
const no_water = 9999.0
const serif = `"Iowan Old Style", "Palatino Linotype", Palatino, Georgia, "Liberation Serif", serif`

// Paints the portrait as it is some seconds after it's unveiled. It begins facing the front, and
// then turns slowly from side to side.
pub fn paint(pen: Pen, portrait: Portrait, seconds: F64) {
  knots = portrait.knots()
  paint_backdrop(pen, portrait.job.silk())
  paint_gown(pen, camera_for(knots.map(knot => knot.place.vector())), knots, seconds)
  paint_label(pen, portrait)
}

// Paints the gown from straight ahead, as it's measured, with its commission's outline over it.
pub fn paint_fitting(pen: Pen, portrait: Portrait, fitting: Fitting) {
  foot = Vector { ..foot_of(portrait.knots()), z: 0.0 }
  knots = portrait.knots().map(leveled)
  outline = fitting.wanted.edge().map(place => place + foot)
  camera = camera_for(knots.map(knot => knot.place.vector()) + outline)
  paint_backdrop(pen, portrait.job.silk())
  paint_gown(pen, camera, knots, 0.0)
  chalk.paint(pen, camera, fitting, foot)
  paint_label(pen, portrait)
}

// Raises a knot by as much as the camera's tilt will lower it.
fn leveled(knot: Knot) -> Knot {
  place = knot.place.vector()
  Knot { ..knot, place: Vector { ..place, y: place.y - place.z * camera.tilt }.point() }
}

fn paint_gown(pen: Pen, camera: Camera, knots: [Knot], seconds: F64) {
  facets = facets_of(knots, rgb(0), turn: 0.5 * (seconds * 0.45).sin())
  pen.stroke_style = "#8d7ba3"
  pen.line_width = 2
  brush.stroke_line(pen, [
    Pixel { x: camera.hanger.x, y: 30.0 },
    camera.hanger - Pixel { y: 27.0 * camera.scale },
  ])
  dress.paint_hanger(pen, camera, dress.salted_straps)
  dress.paint(pen, camera, facets, no_water)
  for moment in [seconds, seconds + 100.0] {
    dress.paint_glitter(pen, camera, facets, no_water, moment)
  }
}

// Makes these places and the hanger as large as will fit, with the lowest just above the floor.
fn camera_for(places: [Vector]) -> Camera {
  var left = -30.0, right = 30.0, top = -30.0, bottom = 0.0
  for place in places {
    left = min(left, place.x)
    right = max(right, place.x)
    top = min(top, place.y)
    bottom = max(bottom, place.y + place.z * camera.tilt)
  }

  scale = min(780.0 / (right - left), 810.0 / (bottom - top))
  hanger = Pixel { x: (width - (left + right) * scale) / 2.0, y: floor - bottom * scale }
  Camera { hanger, scale }
}

// The velvet behind the gown remembers the color of its silk.
fn paint_backdrop(pen: Pen, silk: Int) {
  pen.fill_style = "#0d0a1e"
  pen.fill_rect(0, 0, width, height)
  velvet = rgb(silk).toward(rgb(0x40308a), 0.35)
  brush.glow(pen, Pixel { x: width / 2.0, y: 580.0 }, 720.0, velvet.parts(), 0.75)

  pen.save()
  pen.translate(width / 2.0, floor + 20.0)
  pen.scale(1, 0.1)
  brush.glow(pen, Pixel {}, 420.0, "255 226 220", 0.5)
  pen.restore()

  for mote in 0..90 {
    pen.fill_style = "rgb(255 240 225 / {0.5 * scatter(mote, 1)})"
    spot = Pixel { x: width * scatter(mote, 2), y: floor * scatter(mote, 3) }
    brush.fill_disc(pen, spot, 0.6 + 1.4 * scatter(mote, 4))
  }

  pen.stroke_style = "#c9a262"
  pen.line_width = 2
  pen.stroke_rect(30, 30, width - 60.0, height - 60.0)
}

fn paint_label(pen: Pen, portrait: Portrait) {
  // It writes this portrait's own title, and then its caption, after any stars that it earned.
  claim Scribe.write.calls.size == 2 and Scribe.write.calls[0].args.words == portrait.job.title()
  claim Scribe.write.calls[1].args.words == match portrait.likeness {
    some(likeness) => "{stars_text(likeness)}   {portrait.caption()}"
    none => portrait.caption()
  }

  pen.text_align = :center
  pen.fill_style = "#f6eff2"
  pen.font = "italic 68px {serif}"
  Scribe.write(pen, portrait.job.title(), Pixel { x: width / 2.0, y: 1058.0 })

  stars = portrait.likeness.map(likeness => "{stars_text(likeness)}   ") else ""
  pen.fill_style = "#ffd98a"
  pen.font = "32px {serif}"
  Scribe.write(pen, "{stars}{portrait.caption()}", Pixel { x: width / 2.0, y: 1118.0 })
}
