import ./head { Axis, Head, Mount }
import ./rig { Beam }
import ./samples {
  blue, cube, dark, drums, lit, mover, on_truss, out_of_place, par, plain_head, swirl, white,
}
import ./show { Spot }
import ./stage { Point }

const in_place = out_of_place(0)

fn losses_on(lamp: Lamp, look: Look, displacement: Displacement = in_place) -> List<Loss> {
  on_lamp(look, lamp, playing.play(lamp, [look])[0], displacement)
}

test "a lamp that can do it all loses nothing" (level: show.Percent, x: i16) {
  expect losses_on(mover("M", x), Look { ..lit, level, color: blue }) == []
}

test "a part with no stand-in costs its level" {
  expect without_stand_in(Look { ..lit, level: 40 })
    == [Loss { cause: :missing, points: 40 * one_point }]
  expect without_stand_in(dark) == []
}

test "a fixed lamp with a gel loses the effect, the aim and the color" {
  look = Look { level: 100, color: blue, spot: drums, effect: swirl }
  expect losses_on(par("P", 0), look, out_of_place(30)) == [
    Loss { cause: :effect_lost, points: 30 * one_point },
    Loss { cause: :off_spot(45), points: 43 * one_point },
    Loss { cause: :wrong_color(white.rgb), points: 31_550 * one_point / 1000 },
    Loss { cause: :displaced(30), points: 9 * one_point },
  ]

  expect losses_on(par("P", 0), Look { ..look, level: 50 }, out_of_place(30))
      .map(loss => loss.points)
    == [
      15 * one_point,
      21_500 * one_point / 1000,
      15_775 * one_point / 1000,
      4_500 * one_point / 1000,
    ]

  expect losses_on(par("P", 0), Look { ..look, level: 0 }, out_of_place(30)) == []
}

test "a head with little travel narrows an effect or falls short of a spot" {
  tilting = [100, 60].map(degrees => Lamp {
    ..mover("M", 0),
    beam: :moving(Head { ..plain_head, tilt: Axis { degrees: u16(degrees), max: degrees } }),
  })

  expect losses_on(tilting[0], Look { ..lit, effect: swirl })
    == [Loss { cause: :effect_narrowed(50), points: 15 * one_point }]

  expect losses_on(tilting[1], lit) == [Loss { cause: :off_spot(15), points: 13 * one_point }]
}

test "a lamp that only switches is too bright for a low level" {
  expect losses_on(Lamp { ..par("P", 0), dimmer: 1 }, Look { ..lit, level: 60 })
    == [Loss { cause: :wrong_level(100), points: 20 * one_point }]
}

type Steps = Int where 1 <= it <= 50

test "a level is a loss just when the dimmer is off by 1% or more" (dimmer: Steps) {
  lamp = Lamp { ..par("P", 0), dimmer }
  for level in 1..=100 {
    look = Look { ..lit, level }
    sent = playing.play(lamp, [look])[0].dimmer
    expect losses_on(lamp, look).is_empty() == ((100 * sent - level * dimmer).abs() < dimmer)
  }
}

test "a place is a loss just when it costs half a point, wherever the lamps are" (x: i16, y: i16) {
  // The first two cost exactly half a point, and the last costs 0.4998.
  (dx, dy, dz, count) = each((50, 50, 0, 1), (30, -40, 50, 1), (70, 7, 7, 0))
  moved = Point { x: i32(x + dx), y: i32(y + dy), z: i32(dz) }
  apart = stage.displacement(cube, Point { x, y, z: 0 }, cube, moved)
  expect losses_on(par("P", 0), lit, apart).size == count
}

test "the farthest that two lamps can be apart is still counted" {
  tiny = stage.Stage { width: 1, depth: 1, height: 1 }
  (low, high) = (i32.min_value(), i32.max_value())
  apart = stage.displacement(tiny, Point { x: low, y: low, z: low }, tiny, Point {
    x: high,
    y: high,
    z: high,
  })

  // It's 100 points, times 3, times the square of 2³² - 1.
  expect losses_on(par("P", 0), lit, apart).map(loss => loss.points / one_point / 1_000_000_000)
    == [5_534_023_219_535]
}

// A spot such as a mirror ball can be just where the festival has hung a lamp.
const at_lamp = Look { ..lit, spot: Spot { name: "ball", at: on_truss(0) } }

test "a lamp doesn't light the point where it hangs" {
  lamp = each(mover("M", 0), Lamp { ..par("P", 0), beam: :fixed(drums.at) })
  expect losses_on(lamp, at_lamp) == [Loss { cause: :off_spot(180), points: 178 * one_point }]
}

test "a spot that isn't said to be missed is out in the lamp's beam" (
  is_fixed: Bool,
  focus: (i8, i8),
  mount: Mount,
) {
  beam: Beam = if is_fixed {
    :fixed(Point { x: focus.0, y: 400 + i32(focus.1), z: 0 })
  } else {
    :moving(Head { ..plain_head, mount })
  }

  lamp = Lamp { ..mover("M", 0), beam }

  // The spots are all around the lamp, and one is on it.
  for x in -1..=1 {
    for y in 399..=401 {
      for z in 399..=401 {
        look = Look {
          ..lit,
          spot: Spot { name: "near", at: Point { x: i32(x), y: i32(y), z: i32(z) } },
        }

        if losses_on(lamp, look).any(loss => loss.cause is :off_spot(_)) { continue }

        shone = match beam {
          :fixed(point) => lamp.at.toward(point)
          :moving(head) =>
            head.beam((playing.play(lamp, [look])[0].head else panic("it moves")).pose())
        }

        // The cosine of 2.56° is 0.999.
        to_spot = lamp.at.toward(look.spot.at)
        expect shone.dot(to_spot) > 0.999 * shone.length() * to_spot.length()
      }
    }
  }
}
