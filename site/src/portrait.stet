// What's kept of a finished gown.
import json { Json }
import ./commission { Commission, stars_for }
import ./gown { Gown, Knot, full_salt }
import ./job { Job }
import ./pattern { knot_count }
import ./recording { Recording }
import ./silhouette { Silhouette }
import ./sitting { Sitting, replay }
import ./vector { Point, steps_per_cm }
import ./orders

const steps_per_mm = steps_per_cm / 10

pub type Percent = Int where 0 <= it <= 100

pub data Portrait {
  made: Moment,
  job: Job,
  likeness: Percent?,
  recording: Recording,
  // Each knot's place in millimeters. This is kept, and not replayed, so that a later change to the
  // cloth can't alter a portrait.
  places: List<(i16, i16, i16)>,
  is_by_eye: Bool = false,
  // The outline that was scored. The rounded places can give one that's some points from it, but
  // they're all that an earlier version saved.
  outline: Silhouette? = none,
} where places.size == knot_count

pub Portrait is Json

// The likeness that a gown earns. `ready` is the job's commission, if that has been made yet.
// Otherwise it's made here, which holds the page up for a moment.
pub fn score(gown: Gown, job: Job, ready: Commission?) -> Percent? {
  // It's measured against the gown that the job's own dips make, whatever is ready.
  claim if job.recording() is some(recording) and replay(recording).gown.is_finished() {
    wanted = Silhouette.of_gown(replay(recording).gown)
    result == silhouette.likeness(Silhouette.of_gown(gown), wanted)
  } else {
    result is none
  }

  recording = try job.recording()
  made = if ready?.recording == recording { ready } else { commission.from_recording(recording) }
  silhouette.likeness(Silhouette.of_gown(gown), (try made).outline)
}

pub fn portrait_of(
  sitting: Sitting,
  job: Job,
  likeness: Percent?,
  made: Moment,
  is_by_eye: Bool = false,
) -> Portrait {
  claim result.made == made and result.job == job and result.likeness == likeness
  claim result.recording == sitting.recording and result.is_by_eye == is_by_eye

  // The knots that are painted are the gown's own, to within a millimeter.
  claim every i in 0..knot_count {
    is_within_a_mm(result.knots()[i].place, sitting.gown.knots[i].place)
  }

  places = sitting.gown.knots.map(knot => {
    (to_mm(knot.place.x), to_mm(knot.place.y), to_mm(knot.place.z))
  })

  outline = Silhouette.of_gown(sitting.gown)
  Portrait { made, job, likeness, recording: sitting.recording, places, is_by_eye, outline }
}

spec fn is_within_a_mm(a: Point, b: Point) -> Bool {
  10 * max((a.x - b.x).abs(), max((a.y - b.y).abs(), (a.z - b.z).abs())) < steps_per_cm
}

fn to_mm(steps: Int) -> i16 { i16(steps / steps_per_mm) }
fn from_mm(mm: i16) -> Int { Int(mm) * steps_per_mm }

pub fn Portrait.knots(self) -> List<Knot> {
  @places.map(((x, y, z)) => {
    Knot { place: Point { x: from_mm(x), y: from_mm(y), z: from_mm(z) }, salt: full_salt }
  })
}

pub fn Portrait.caption(self) -> Text {
  dips = @recording.dips.size.with_noun("dip", "dips")
  likeness = @likeness else return "Made in {dips}"
  "{likeness}% likeness, in {dips}{if @is_by_eye { ", by eye" } else { "" }}"
}

pub fn stars_text(likeness: Int) -> Text {
  "★".repeat(stars_for(likeness)) + "☆".repeat(3 - stars_for(likeness))
}

pub table verdict_for(stars: Int) -> Str {
  3    => "The client is speechless. It's just what was asked for."
  2    => "The client is delighted, though a fold or two went their own way."
  1    => "The client can see what you meant, and takes it home."
  else => "It's a lovely thing, but it isn't what was ordered."
}

test "a portrait keeps the gown's shape to the millimeter" {
  made = sitting.replay(orders.recording_of(:wave))
  portrait = portrait_of(made, :order(:wave), 88, Moment.epoch())
  for i, knot in portrait.knots() {
    expect (knot.place.vector() - made.gown.knots[i].place.vector()).length() < 0.18
  }

  expect portrait.caption() == "88% likeness, in 4 dips"
}

expect stars_text(88) == "★★☆"
