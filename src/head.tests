import ./samples { plain_head, swirl }
import ./stage { degrees_between }

fn aimed(head: Head, x: F64, y: F64, z: F64) -> Pose { head.aim(vec3(x, y, z), head.home()) }

test "a hanging head tilts toward the audience, and pans clockwise" {
  expect aimed(plain_head, 0.0, 0.0, -1.0) == Pose { pan: 270, tilt: 135 }
  expect aimed(plain_head, 0.0, -1.0, -1.0) == Pose { pan: 270, tilt: 180 }
  expect aimed(plain_head, 0.0, 1.0, -1.0) == Pose { pan: 270, tilt: 90 }
  expect aimed(plain_head, -1.0, -1.0, 0.0) == Pose { pan: 315, tilt: 225 }
}

test "the way that a head is rigged changes its values" {
  expect aimed(Head { ..plain_head, mount: :standing }, 0.0, -1.0, 1.0)
    == Pose { pan: 270, tilt: 180 }
  expect aimed(Head { ..plain_head, mount: :standing }, -1.0, -1.0, 0.0)
    == Pose { pan: 225, tilt: 225 }
  expect aimed(Head { ..plain_head, facing: 90 }, -1.0, 0.0, -1.0) == Pose { pan: 270, tilt: 180 }

  backward = Head {
    pan: Axis { ..plain_head.pan, reversed: true },
    tilt: Axis { ..plain_head.tilt, reversed: true },
  }

  expect aimed(backward, -1.0, -1.0, 0.0) == Pose { pan: 225, tilt: 45 }
}

test "a head takes the short way to its next spot" {
  expect plain_head.aim(vec3(-1.0, 1.0, 0.0), Pose { pan: 350, tilt: 225 })
    == Pose { pan: 405, tilt: 225 }
  expect plain_head.aim(vec3(0.0, 0.0, -1.0), Pose { pan: 350, tilt: 225 })
    == Pose { pan: 350, tilt: 135 }
}

test "a head that can't reach stops at the end of its travel" {
  expect aimed(plain_head, 0.0, -1.0, 10.0) == Pose { pan: 270, tilt: 270 }
}

test "a head that can't reach the point straight behind it stops at the nearer end" {
  above = vec3(0.0, 0.0, 1.0)
  expect plain_head.aim(above, Pose { pan: 270, tilt: 250 }) == Pose { pan: 270, tilt: 270 }
  expect plain_head.aim(above, Pose { pan: 270, tilt: 20 }) == Pose { pan: 270, tilt: 0 }
}

type Degrees = u16 where 1 <= it <= 1440

test "no pose on a coarse grid points nearer than the chosen one" (
  travel: (Degrees, Degrees),
  reversed: (Bool, Bool),
  mount: Mount,
  facing: i16,
  target: (i8, i8, i8),
  from: (u16, u16),
) {
  head = Head {
    pan: Axis { degrees: travel.0, max: 65_535, reversed: reversed.0 },
    tilt: Axis { degrees: travel.1, max: 65_535, reversed: reversed.1 },
    mount,
    facing,
  }

  direction = vec3(F64(target.0), F64(target.1), F64(target.2))
  start = Pose { pan: from.0, tilt: from.1 }
  chosen = head.aim(direction, start)
  if target == (0, 0, 0) {
    expect chosen == start  // No pose is nearer than another to the point where the head hangs.
    return
  }

  miss = degrees_between(head.beam(chosen), direction)
  for pan in 0..=65_535 by 1285 {
    for tilt in 0..=65_535 by 1285 {
      // The margin is the tenth of a degree that `aim` may give up, and a step of each axis.
      expect miss <= degrees_between(head.beam(Pose { pan, tilt }), direction) + 0.12
    }
  }
}

test "an effect keeps its size where there's room, and is narrowed at the end of an axis" {
  roomy = plain_head.motion(swirl, Pose { pan: 270, tilt: 135 })
  expect roomy == Motion { shape: :circle, pan_swing: 20, tilt_swing: 10, period_ms: 4000 }
  expect plain_head.percent_kept(swirl, roomy) == 100

  tight = plain_head.motion(swirl, Pose { pan: 535, tilt: 8 })
  expect tight == Motion { ..roomy, pan_swing: 5, tilt_swing: 8 }
  expect plain_head.percent_kept(swirl, tight) == 25
}

test "an effect that leaves one axis still is judged by the other" {
  sweep = Effect { ..swirl, tilt: 0 }
  expect plain_head.percent_kept(sweep, plain_head.motion(sweep, Pose { pan: 270, tilt: 0 })) == 100
  expect plain_head.percent_kept(sweep, plain_head.motion(sweep, Pose { pan: 10, tilt: 0 })) == 50
}

test "an 8-bit head is within half a step of any spot that it can reach" (
  mount: Mount,
  facing: i16,
  pose: (u8, u8),
  from: (u8, u8),
) {
  head = Head {
    pan: Axis { degrees: 540, max: 255 },
    tilt: Axis { degrees: 270, max: 255 },
    mount,
    facing,
  }

  target = head.beam(Pose { pan: pose.0, tilt: pose.1 })
  chosen = head.aim(target, Pose { pan: from.0, tilt: from.1 })

  // Half a step is 1.06° of pan and 0.53° of tilt, and `aim` may give up a tenth of a degree.
  expect degrees_between(head.beam(chosen), target) <= 1.3
}

test "a head that tilts further than a whole turn takes the short way too" {
  head = Head { ..plain_head, tilt: Axis { degrees: 540, max: 540 } }
  past_the_top = Pose { pan: 270, tilt: 460 }
  expect head.aim(head.beam(past_the_top), Pose { pan: 270, tilt: 440 }) == past_the_top
}

test "a head turns back a whole turn if that's shorter than tilting over" {
  head = Head { ..plain_head, tilt: Axis { degrees: 300, max: 300 } }
  beyond_the_end = head.beam(Pose { pan: 190, tilt: 290 })
  expect head.aim(beyond_the_end, Pose { pan: 540, tilt: 290 }) == Pose { pan: 190, tilt: 290 }
}

test "no pose that's on the spot is a shorter move than the chosen one" (
  travel: (Degrees, Degrees),
  reversed: (Bool, Bool),
  mount: Mount,
  facing: i16,
  other: (u8, u8),
  from: (u8, u8),
) {
  head = Head {
    pan: Axis { degrees: travel.0, max: 65_535, reversed: reversed.0 },
    tilt: Axis { degrees: travel.1, max: 65_535, reversed: reversed.1 },
    mount,
    facing,
  }

  poses = [from, other].map(((pan, tilt)) => Pose { pan: 257 * Int(pan), tilt: 257 * Int(tilt) })
  chosen = head.aim(head.beam(poses[1]), poses[0])
  moves = [chosen, poses[1]].map(pose => {
    pan = (pose.pan - poses[0].pan).abs() * Int(travel.0)
    tilt = (pose.tilt - poses[0].tilt).abs() * Int(travel.1)
    F64(pan + tilt) / 65_535.0
  })

  // The margin is a step of each axis.
  expect moves[0] <= moves[1] + 0.022
}

fn move(from: Pose, to: Pose) -> Int { (to.pan - from.pan).abs() + (to.tilt - from.tilt).abs() }

// The targets are straight along the axes and between them, which is where poses tie.
test "no pose that's as near is a shorter move, even if the spot is out of reach" {
  (pan_travel, tilt_travel) = (each(90, 180, 540), each(90, 270, 360))
  head = Head {
    pan: Axis { degrees: u16(pan_travel), max: 100 * pan_travel },
    tilt: Axis { degrees: u16(tilt_travel), max: 100 * tilt_travel },
    mount: each(Mount.all),
  }

  var grid = List<Pose>()
  for pan in 0..=head.pan.max by 4500 {
    for tilt in 0..=head.tilt.max by 4500 { grid.push(Pose { pan, tilt }) }
  }

  for at in 0..27 {
    target = vec3(F64(at % 3 - 1), F64(at / 3 % 3 - 1), F64(at / 9 - 1))
    misses = grid.map(pose => degrees_between(head.beam(pose), target))
    for from in grid {
      chosen = head.aim(target, from)
      miss = degrees_between(head.beam(chosen), target)
      for position, other in grid {
        if misses[position] <= miss + 1e-6 { expect move(from, chosen) <= move(from, other) }
      }
    }
  }
}
