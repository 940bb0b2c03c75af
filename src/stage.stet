// Places on and above a stage, in centimeters.
import json { Json }
import vectors { Vec3, vec3 }

// What people call a lamp, a cue, a color, a spot or an effect.
pub type Name = Text where not it.is_blank(), "can't be blank"

// Measured from the middle of the stage's front edge. x goes to the audience's right, y goes
// upstage, and z goes up from the floor.
pub data Point is Json { x: i32, y: i32, z: i32 }

pub type Length = i32 where it > 0

// `height` is the height at which the overhead lamps hang.
pub data Stage is Json { width: Length, depth: Length, height: Length }

pub type Direction = Vec3<F64>

fn Point.vector(self) -> Vec3<F64> { vec3(F64(@x), F64(@y), F64(@z)) }

pub fn Point.toward(self, target: Point) -> Direction { target.vector() - @vector() }

pub fn degrees_between(a: Direction, b: Direction) -> F64 {
  a.cross(b).length().atan2(a.dot(b)).to_degrees()
}

// Whether this is the way from a point to itself.
pub fn is_nowhere(direction: Direction) -> Bool { direction.length() == 0.0 }

// How far a beam is off its target. A lamp can't light the point where it hangs, so that counts as
// the worst miss there is.
pub fn degrees_off(beam: Direction, target: Direction) -> F64 {
  if is_nowhere(target) { 180.0 } else { degrees_between(beam, target) }
}

// How far apart two lamps are along one axis, as the fraction `apart / length` of the stage.
data Offset { apart: i128, length: i128 }

fn offset(first: i32, first_length: Length, second: i32, second_length: Length) -> Offset {
  Offset {
    apart: i128(first) * second_length - i128(second) * first_length,
    length: i128(first_length) * second_length,
  }
}

// It's kept in fractions, so that it's the same wherever the two lamps stand.
pub type Displacement { offsets: [Offset; 3] }

// How far apart two lamps are once both stages are scaled to the same size, so that the end of a
// club's truss matches the end of a festival's.
pub fn displacement(
  first_stage: Stage,
  first: Point,
  second_stage: Stage,
  second: Point,
) -> Displacement {
  Displacement {
    offsets: [
      offset(first.x, first_stage.width, second.x, second_stage.width),
      offset(first.y, first_stage.depth, second.y, second_stage.depth),
      offset(first.z, first_stage.height, second.z, second_stage.height),
    ],
  }
}

// The square of the distance, on a scale where a whole stage gives `whole_stage`. Each axis's share
// is rounded up.
pub fn Displacement.squared(self, whole_stage: i128) -> i128 {
  @offsets.sum(axis => {
    whole_stage.mul_div(axis.apart * axis.apart, axis.length * axis.length, :ceiling)
      else panic("even the farthest lamps' square fits")
  })
}

// To the nearest percent of the stage. A half goes up.
pub fn Displacement.percent(self) -> Int {
  // `squared` rounds up to whole steps, which is too coarse if a step is a percent. With this many
  // to a percent, it adds under a billionth of a percent to any distance from half a percent up,
  // and the farthest lamps' square still fits in an i128. A half is a whole number of steps, so it
  // can't slip down.
  steps = 100_000
  distance = F64(@squared((100 * steps).pow(2))).sqrt()
  (distance / F64(steps)).round().to_int() else panic("even the farthest lamps' distance fits")
}

test "places are compared as shares of their stages" {
  club = Stage { width: 800, depth: 500, height: 400 }
  festival = Stage { width: 1600, depth: 1000, height: 900 }
  corner = Point { x: -400, y: 500, z: 400 }
  expect displacement(club, corner, festival, Point { x: -800, y: 1000, z: 900 }).squared(10_000)
    == 0
  expect displacement(club, corner, festival, Point { x: 0, y: 1000, z: 900 }).squared(10_000)
    == 2500
}
