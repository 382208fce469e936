// A place or a movement in centimeters. x runs to the right, y down, and z toward the viewer.
pub data Vector { x: F64 = 0.0, y: F64 = 0.0, z: F64 = 0.0 }
pub Vector is vector

pub fn Vector.dot(self, other: Vector) -> F64 { @x * other.x + @y * other.y + @z * other.z }
pub fn Vector.length(self) -> F64 { @dot(self).sqrt() }

pub fn Vector.cross(self, other: Vector) -> Vector {
  Vector {
    x: @y * other.z - @z * other.y,
    y: @z * other.x - @x * other.z,
    z: @x * other.y - @y * other.x,
  }
}

// A place or a movement in whole steps of a hundredth of a millimeter. The gown is kept in these,
// so that moving its crust can't bend it, even by a rounding error.
pub data Point { x: Int = 0, y: Int = 0, z: Int = 0 }

pub const steps_per_cm = 1000

pub fn Point.plus(self, other: Point) -> Point {
  Point { x: @x + other.x, y: @y + other.y, z: @z + other.z }
}

pub fn Point.vector(self) -> Vector { Vector { x: to_cm(@x), y: to_cm(@y), z: to_cm(@z) } }
pub fn Vector.point(self) -> Point { Point { x: to_steps(@x), y: to_steps(@y), z: to_steps(@z) } }

pub fn to_cm(steps: Int) -> F64 { F64(steps) / F64(steps_per_cm) }

pub fn to_steps(cm: F64) -> Int {
  (cm * F64(steps_per_cm)).round().to_int(-1_000_000_000, 1_000_000_000)
    else panic("the cloth has flown apart")
}

expect Vector { x: 1.5, y: -0.0004, z: -2.0 }.point() == Point { x: 1500, y: 0, z: -2000 }
expect Vector { x: 2.0, y: 3.0, z: 6.0 }.length() == 7.0
