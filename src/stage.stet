// Places on and above a stage, in centimeters.
import json { Json }
import vectors { Vec3, vec3 }

// What people call a lamp, a cue, a color, a spot or an effect.
pub type Name = Text where not it.is_blank(), "can't be blank"

// Measured from the middle of the stage's front edge. x goes to the audience's right, y goes
// upstage, and z goes up from the floor.
pub data Point is Json { x: i32, y: i32, z: i32 }

pub type Length = i32 where it > 0

// `height` is the height at which the overhead lamps hang.
pub data Stage is Json { width: Length, depth: Length, height: Length }

pub type Direction = Vec3<F64>

fn Point.vector(self) -> Vec3<F64> { vec3(F64(@x), F64(@y), F64(@z)) }

pub fn Point.toward(self, target: Point) -> Direction { target.vector() - @vector() }

pub fn degrees_between(a: Direction, b: Direction) -> F64 {
  a.cross(b).length().atan2(a.dot(b)).to_degrees()
}

// Whether this is the way from a point to itself.
pub fn is_nowhere(direction: Direction) -> Bool { direction.length() == 0.0 }

// How far a beam is off its target. A lamp can't light the point where it hangs, so that counts as
// the worst miss there is.
pub fn degrees_off(beam: Direction, target: Direction) -> F64 {
  if is_nowhere(target) { 180.0 } else { degrees_between(beam, target) }
}

fn Stage.relative(self, point: Point) -> Vec3<F64> {
  point.vector().over(vec3(F64(@width), F64(@depth), F64(@height)))
}

// How far apart two lamps are once both stages are scaled to the same size, so that the end of a
// club's truss matches the end of a festival's. 1 is a whole stage away.
pub fn displacement(first_stage: Stage, first: Point, second_stage: Stage, second: Point) -> F64 {
  (first_stage.relative(first) - second_stage.relative(second)).length()
}

test "places are compared as shares of their stages" {
  club = Stage { width: 800, depth: 500, height: 400 }
  festival = Stage { width: 1600, depth: 1000, height: 900 }
  corner = Point { x: -400, y: 500, z: 400 }
  expect displacement(club, corner, festival, Point { x: -800, y: 1000, z: 900 }) == 0.0
  expect displacement(club, corner, festival, Point { x: 0, y: 1000, z: 900 }) == 0.5
}
