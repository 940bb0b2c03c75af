import ./color { Rgb }
import ./palette { Mix }
import ./samples { dark, drums, mover, on_truss, par, red, swirl }
import ./show { Preset, Spot }

const lit = Look { ..dark, level: 100, color: red }

test "a moving lamp gets the level, the color, the aim and the effect" {
  values = Values {
    lamp: "M",
    dimmer: 255,
    color: :rgb(Mix { red: 255, green: 0, blue: 0 }),
    head: HeadValues { pan: 270, tilt: 180, effect: none },
  }

  motion = Motion { shape: :circle, pan_swing: 20, tilt_swing: 10, period_ms: 4000 }
  expect play(mover("M", 0), [lit, Look { ..lit, level: 20, spot: drums, effect: swirl }]) == [
    values,
    Values { ..values, dimmer: 51, head: HeadValues { pan: 270, tilt: 135, effect: motion } },
  ]
}

test "a lamp that hangs somewhere else is aimed at the same spot" {
  expect play(mover("M", 300), [lit])[0].head == HeadValues { pan: 315, tilt: 190, effect: none }
}

test "a head stays put for a spot that's just where it hangs" {
  ball = Spot { name: "ball", at: on_truss(0) }
  played = play(mover("M", 0), [lit, Look { ..lit, spot: ball }])
  expect played[1] == played[0]
}

test "a fixed lamp with a gel gets only a level" {
  expect play(par("P", 0), [Look { ..lit, effect: swirl }])
    == [Values { lamp: "P", dimmer: 255, color: :gel, head: none }]
}

test "a dark color dims the lamp, and black puts it out" {
  dim = [51, 0].map(part => Preset { name: "dim", rgb: Rgb { red: u8(part), green: 0, blue: 0 } })
  played = play(par("P", 0), dim.map(preset => Look { ..lit, color: preset }))
  expect played.map(values => values.dimmer) == [51, 0]
}

test "a spare lamp is dark, white and at rest" {
  expect parked(mover("M", 0)) == Values {
    lamp: "M",
    dimmer: 0,
    color: :rgb(Mix { red: 255, green: 255, blue: 255 }),
    head: HeadValues { pan: 270, tilt: 135, effect: none },
  }
}
