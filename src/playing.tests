import ./color { Rgb }
import ./head { Axis, Mount }
import ./palette { Mix, Slot }
import ./samples {
  Aim, Kind, black, dark, drums, lit, mover, on_truss, par, plain_head, red, swirl,
}
import ./show { Effect, Preset, Spot }
import ./stage { Point, degrees_off }

test "a moving lamp gets the level, the color, the aim and the effect" {
  look = Look { ..lit, color: red }
  values = Values {
    lamp: "M",
    dimmer: 255,
    color: :rgb(Mix { red: 255, green: 0, blue: 0 }),
    head: HeadValues { pan: 270, tilt: 180, effect: none },
  }

  motion = Motion { shape: :circle, pan_swing: 20, tilt_swing: 10, period_ms: 4000 }
  expect play(mover("M", 0), [look, Look { ..look, level: 20, spot: drums, effect: swirl }]) == [
    values,
    Values { ..values, dimmer: 51, head: HeadValues { pan: 270, tilt: 135, effect: motion } },
  ]
}

test "a lamp that hangs somewhere else is aimed at the same spot" {
  expect play(mover("M", 300), [lit])[0].head == HeadValues { pan: 315, tilt: 190, effect: none }
}

test "a head stays put for a spot that's just where it hangs" {
  ball = Spot { name: "ball", at: on_truss(0) }
  played = play(mover("M", 0), [lit, Look { ..lit, spot: ball }])
  expect played[1] == played[0]
}

test "a fixed lamp with a gel gets only a level" {
  expect play(par("P", 0), [Look { ..lit, effect: swirl }])
    == [Values { lamp: "P", dimmer: 255, color: :gel, head: none }]
}

test "a dark color dims the lamp, and black puts it out" {
  dim = [51, 0].map(peak => Preset { name: "dim", rgb: Rgb { red: u8(peak), green: 0, blue: 0 } })
  played = play(par("P", 0), dim.map(preset => Look { ..lit, color: preset }))
  expect played.map(values => values.dimmer) == [51, 0]
}

test "a wheel stays on its slot while the color is black, and starts on the one for white" {
  out = Look { ..lit, color: black }
  played = play(Kind.wheeled.lamp(0), [out, Look { ..dark, color: red }, out, out, dark])
  expect played.map(values => values.color)
    == [:wheel(0), :wheel(1), :wheel(1), :wheel(1), :wheel(0)]
}

test "a spare lamp is dark, white and at rest" {
  expect parked(mover("M", 0)) == Values {
    lamp: "M",
    dimmer: 0,
    color: :rgb(Mix { red: 255, green: 255, blue: 255 }),
    head: HeadValues { pan: 270, tilt: 135, effect: none },
  }
}

test "a spare wheel rests on white, though a gray is listed first" {
  gray = Slot { value: 0, color: Rgb { red: 32, green: 32, blue: 32 } }
  lamp = Lamp { ..par("P", 0), color: :wheel([gray, Slot { value: 1, color: color.white }]) }
  expect parked(lamp).color == :wheel(1)
}

// Where a spot is, from a lamp in the middle of the truss.
table Ring | radius: F64 | height: i32 {
  floor    | 400.0       | 0
  wide     | 900.0       | 300
  below    | 0.0         | 0
  roof     | 100.0       | 900
  lamp     | 0.0         | 400
}

// A cue that may go on to a spot that's some degrees further around the lamp.
type Step { onward: (i8, Ring)?, is_dark: Bool, swings: (u8, u8)? }

// The looks go around the lamp, so that shortest moves wind its head up.
fn tour(steps: [Step]) -> List<Look> {
  var looks = List<Look>(), spot = drums, bearing = 0.0
  for at, step in steps {
    if step.onward is some((turn, ring)) {
      bearing += F64(turn).to_radians()
      [x, y] = [bearing.sin(), bearing.cos()].map(share => {
        i32((share * ring.radius).round().to_int() else panic("it's on the stage"))
      }) else panic("there are two")

      spot = Spot { name: "{at}", at: Point { x, y: 400 + y, z: ring.height } }
    }

    effect = step.swings.map(((pan, tilt)) => Effect { ..swirl, pan, tilt })
    looks.push(Look { ..lit, level: if step.is_dark { 0 } else { 100 }, spot, effect })
  }

  looks
}

type Build = plain | short | long | stiff | eight_bit

fn Build.head(self, mount: Mount, facing: i16) -> Head {
  (pan, tilt, max) = match self {
    :plain => (540, 270, 65_535)
    :short => (360, 220, 65_535)
    :long => (630, 540, 65_535)
    :stiff => (540, 60, 65_535)
    :eight_bit => (630, 270, 255)
  }

  Head {
    pan: Axis { degrees: u16(pan), max },
    tilt: Axis { degrees: u16(tilt), max },
    mount,
    facing,
  }
}

fn poses(head: Head, looks: [Look]) -> List<Pose> {
  play(Lamp { ..mover("M", 0), beam: :moving(head) }, looks)
    .map(values => (values.head else panic("it moves")).pose())
}

// The percent of the look's effect that's seen to be left. A dark or still look loses nothing.
fn kept(head: Head, pose: Pose, look: Look) -> Int {
  effect = look.effect else return 100
  if look.level == 0 { 100 } else { head.percent_kept(effect, head.motion(effect, pose)) }
}

fn miss(head: Head, pose: Pose, look: Look) -> F64 {
  degrees_off(head.beam(pose), on_truss(0).toward(look.spot.at))
}

test "no effect is under 75% just because of where the head had been" (
  build: Build,
  mount: Mount,
  facing: i16,
  steps: List<Step>,
) {
  head = build.head(mount, facing)
  looks = tour(steps)
  for at, pose in poses(head, looks) {
    look = looks[at]
    alone = poses(head, [look])[0]
    is_in_reach = miss(head, alone, look) <= 2.0
    if is_in_reach {
      expect kept(head, pose, look) >= min(kept(head, alone, look), 75)
    }
  }
}

test "a head only leaves the shortest move for a narrow effect, and is then as near to its spot" (
  build: Build,
  mount: Mount,
  facing: i16,
  steps: List<Step>,
) {
  head = build.head(mount, facing)
  looks = tour(steps)
  var before = head.home()
  for at, pose in poses(head, looks) {
    look = looks[at]
    is_same_spot = at > 0 and look.spot.at == looks[at - 1].spot.at
    if is_same_spot or look.spot.at == on_truss(0) {
      expect pose == before
    } else {
      shortest = head.aim(on_truss(0).toward(look.spot.at), before)
      alone = poses(head, [look])[0]
      there = looks[at..].chunks_by(later => later.spot.at).first() else panic("it has this look")
      is_too_narrow =
        there.any(later => kept(head, shortest, later) < min(kept(head, alone, later), 75))
      expect pose == if is_too_narrow { alone } else { shortest }
      expect miss(head, pose, look) <= max(miss(head, shortest, look), 2.0) + 0.1
    }

    before = pose
  }
}

fn on_floor(x: i32, y: i32) -> Look {
  Look { ..lit, spot: Spot { name: "floor", at: Point { x, y: 400 + y, z: 0 } } }
}

// Shortest moves to these spots and then to `right` take a plain head to pan 530, or 350 unwound.
const winding: List<Look> = [on_floor(0, -400), on_floor(-400, 0), on_floor(0, 400)]
const right = on_floor(394, 69)

fn pans_after_winding(looks: List<Look>) -> List<Int> {
  poses(plain_head, winding + looks)[winding.size..].map(pose => Int(pose.pan))
}

test "an effect that keeps 75% isn't worth the long way, and one that keeps less is" {
  // The head's values are so fine that each percent of this swirl is one of them.
  head = Head { ..plain_head, pan: Axis { degrees: 540, max: 2700 } }
  for (y, pan) in [(107, 2625), (106, 1726)] {
    looks = winding + [Look { ..on_floor(400, i32(y)), effect: swirl }]
    expect poses(head, looks)[3].pan == pan
  }
}

test "a head makes room as it comes to the spot, even in the dark, for any lit effect there" {
  small = Look { ..right, effect: Effect { ..swirl, pan: 5 } }
  looks: List<Look> = [Look { ..right, level: 0 }, small, Look { ..right, effect: swirl }]
  expect pans_after_winding(looks) == [350, 350, 350]
}

test "a head makes no room for an effect that's dark, or that comes after another spot" {
  swirling = Look { ..right, effect: swirl }
  unlit = each(Look { ..swirling, level: 0 }, Look { ..swirling, color: black })
  expect pans_after_winding([right, unlit]) == [530, 530]
  expect pans_after_winding([right, winding[2], swirling]) == [530, 450, 350]
}

test "two names for one point are the same spot" {
  renamed = Look { ..right, spot: Spot { ..right.spot, name: "solo" }, effect: swirl }
  expect pans_after_winding([right, renamed]) == [350, 350]
}

test "a head makes room on a spot that's straight below it, but not on one where it hangs" {
  below = Look { ..lit, spot: drums, effect: swirl }
  at_lamp = Look { ..below, spot: Aim.truss.spot }
  expect pans_after_winding([right, below]) == [530, 270]
  expect pans_after_winding([right, at_lamp]) == [530, 530]
}

test "a coarse head stays on its spot, though that narrows its effect" {
  // With 67.5° to a step, the end of the pan is on this spot, and half a turn back is 22.5° out.
  head = Head { ..plain_head, pan: Axis { degrees: 540, max: 8 } }
  look = Look { ..on_floor(400, 0), effect: swirl }
  expect poses(head, winding + [look])[3] == Pose { pan: 8, tilt: 180 }
  expect kept(head, poses(head, [look])[0], look) == 100
}
