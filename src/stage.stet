// Places on and above a stage, in centimeters.
import json { Json }
import vectors { Vec3, vec3 }

// What people call a lamp, a cue, a color, a spot or an effect.
pub type Name = Text where not it.is_blank(), "can't be blank"

// Measured from the middle of the stage's front edge. x goes to the audience's right, y goes
// upstage, and z goes up from the floor.
pub data Point is Json { x: i32, y: i32, z: i32 }

pub type Length = i32 where it > 0

// `height` is the height at which the overhead lamps hang.
pub data Stage is Json { width: Length, depth: Length, height: Length }

pub type Direction = Vec3<F64>

fn Point.vector(self) -> Vec3<F64> { vec3(F64(@x), F64(@y), F64(@z)) }

pub fn Point.toward(self, target: Point) -> Direction { target.vector() - @vector() }

pub fn degrees_between(a: Direction, b: Direction) -> F64 {
  a.cross(b).length().atan2(a.dot(b)).to_degrees()
}
