import ./color { Rgb }
import ./head { Axis, Mount }
import ./palette { Mix }
import ./samples { dark, drums, mover, on_truss, par, red, swirl }
import ./show { Effect, Preset, Spot }
import ./stage { Point, degrees_off }

const lit = Look { ..dark, level: 100, color: red }

test "a moving lamp gets the level, the color, the aim and the effect" {
  values = Values {
    lamp: "M",
    dimmer: 255,
    color: :rgb(Mix { red: 255, green: 0, blue: 0 }),
    head: HeadValues { pan: 270, tilt: 180, effect: none },
  }

  motion = Motion { shape: :circle, pan_swing: 20, tilt_swing: 10, period_ms: 4000 }
  expect play(mover("M", 0), [lit, Look { ..lit, level: 20, spot: drums, effect: swirl }]) == [
    values,
    Values { ..values, dimmer: 51, head: HeadValues { pan: 270, tilt: 135, effect: motion } },
  ]
}

test "a lamp that hangs somewhere else is aimed at the same spot" {
  expect play(mover("M", 300), [lit])[0].head == HeadValues { pan: 315, tilt: 190, effect: none }
}

test "a head stays put for a spot that's just where it hangs" {
  ball = Spot { name: "ball", at: on_truss(0) }
  played = play(mover("M", 0), [lit, Look { ..lit, spot: ball }])
  expect played[1] == played[0]
}

test "a fixed lamp with a gel gets only a level" {
  expect play(par("P", 0), [Look { ..lit, effect: swirl }])
    == [Values { lamp: "P", dimmer: 255, color: :gel, head: none }]
}

test "a dark color dims the lamp, and black puts it out" {
  dim = [51, 0].map(part => Preset { name: "dim", rgb: Rgb { red: u8(part), green: 0, blue: 0 } })
  played = play(par("P", 0), dim.map(preset => Look { ..lit, color: preset }))
  expect played.map(values => values.dimmer) == [51, 0]
}

test "a spare lamp is dark, white and at rest" {
  expect parked(mover("M", 0)) == Values {
    lamp: "M",
    dimmer: 0,
    color: :rgb(Mix { red: 255, green: 255, blue: 255 }),
    head: HeadValues { pan: 270, tilt: 135, effect: none },
  }
}

// Where a spot is, from a lamp in the middle of the truss.
table Ring | radius: F64 | height: i32 {
  floor    | 400.0       | 0
  wide     | 900.0       | 300
  below    | 0.0         | 0
  roof     | 100.0       | 900
  lamp     | 0.0         | 400
}

// A cue that may go on to a spot that's some degrees further around the lamp.
type Step { onward: (i8, Ring)?, is_dark: Bool, swings: (u8, u8)? }

// The looks go around the lamp, so that shortest moves wind its head up.
fn tour(steps: [Step]) -> List<Look> {
  var looks = List<Look>(), spot = drums, bearing = 0.0
  for at, step in steps {
    if step.onward is some((turn, ring)) {
      bearing += F64(turn).to_radians()
      [x, y] = [bearing.sin(), bearing.cos()].map(share => {
        i32((share * ring.radius).round().to_int() else panic("it's on the stage"))
      }) else panic("there are two")

      spot = Spot { name: "{at}", at: Point { x, y: 400 + y, z: ring.height } }
    }

    effect = step.swings.map(((pan, tilt)) => Effect { ..swirl, pan, tilt })
    looks.push(Look { ..lit, level: if step.is_dark { 0 } else { 100 }, spot, effect })
  }

  looks
}

type Build = plain | short | long | stiff | eight_bit

fn Build.head(self, mount: Mount, facing: i16) -> Head {
  (pan, tilt, max) = match self {
    :plain => (540, 270, 65_535)
    :short => (360, 220, 65_535)
    :long => (630, 540, 65_535)
    :stiff => (540, 60, 65_535)
    :eight_bit => (630, 270, 255)
  }

  Head {
    pan: Axis { degrees: u16(pan), max },
    tilt: Axis { degrees: u16(tilt), max },
    mount,
    facing,
  }
}

fn poses(head: Head, looks: [Look]) -> List<Pose> {
  play(Lamp { ..mover("M", 0), beam: :moving(head) }, looks)
    .map(values => (values.head else panic("it moves")).pose())
}

// The percent of the look's effect that's seen to be left. A dark or still look loses nothing.
fn kept(head: Head, pose: Pose, look: Look) -> Int {
  effect = look.effect else return 100
  if look.level == 0 { 100 } else { head.percent_kept(effect, head.motion(effect, pose)) }
}

fn miss(head: Head, pose: Pose, look: Look) -> F64 {
  degrees_off(head.beam(pose), on_truss(0).toward(look.spot.at))
}

test "no effect is under 75% just because of where the head had been" (
  build: Build,
  mount: Mount,
  facing: i16,
  steps: List<Step>,
) {
  head = build.head(mount, facing)
  looks = tour(steps)
  for at, pose in poses(head, looks) {
    look = looks[at]
    alone = poses(head, [look])[0]
    is_in_reach = miss(head, alone, look) <= 2.0
    if is_in_reach {
      expect kept(head, pose, look) >= min(kept(head, alone, look), 75)
    }
  }
}
