import ./vector { Vector }

// The camera looks slightly down, so what's nearer is drawn lower by this share of its depth.
pub const tilt = 0.1

// A place on a canvas, in pixels.
pub data Pixel { x: F64 = 0.0, y: F64 = 0.0 }
pub Pixel is vector

// Where the hanger is drawn, and how many pixels there are to a centimeter.
pub data Camera { hanger: Pixel, scale: F64 }

pub fn Camera.project(self, place: Vector) -> Pixel {
  @hanger + Pixel { x: place.x, y: place.y + place.z * tilt } * @scale
}
