import ./palette { Slot }
import ./samples { club, complaint, mover, par, red, white }

const sample = `
  {
    "stage": {"width": 800, "depth": 500, "height": 400},
    "lamps": [
      {"name": "A", "at": {"x": -100, "y": 400, "z": 400}, "dimmer": 255, "color": {"rgb": 255},
       "beam": {"moving": {"pan": {"degrees": 540, "max": 540}, "tilt": {"degrees": 270, "max": 270}}}},
      {"name": "B", "at": {"x": 0, "y": 400, "z": 400}, "dimmer": 255, "color": {"gel": "white"},
       "beam": {"fixed": {"x": 0, "y": 100, "z": 100}}},
      {"name": "C", "at": {"x": 100, "y": 400, "z": 400}, "dimmer": 1,
       "color": {"wheel": [{"value": 0, "color": "white"}, {"value": 10, "color": "red"}]},
       "beam": {"fixed": {"x": 0, "y": 100, "z": 100}}}
    ]
  }
  `

test "each kind of lamp is read" {
  wheel = Palette.wheel([Slot { value: 0, color: white.rgb }, Slot { value: 10, color: red.rgb }])
  expect Rig.parse(sample) == Rig {
    stage: club,
    lamps: [mover("A", -100), par("B", 0), Lamp { ..par("C", 100), dimmer: 1, color: wheel }],
  }
}

test "a lamp that can't exist is refused" {
  expect complaint(Rig.parse, sample.replace(`"name": "B"`, `"name": "A"`))
    == `two lamps are called "A"`
  expect complaint(Rig.parse, sample.replace(`"y": 100, "z": 100`, `"y": 400, "z": 400`))
    == "lamp B: it can't be focused on the point where it hangs"
  expect complaint(Rig.parse, sample.replace(`"value": 10`, `"value": 0`))
    == "lamp C: two slots of its wheel have the same value"
  expect complaint(Rig.parse, sample.replace(`"gel": "white"`, `"gel": "black"`))
    == `line 6: "lamps[1].color.gel": can't be black, which lets no light through`
  expect complaint(Rig.parse, sample.replace(`{"rgb": 255}`, `{"wheel": []}`))
    == `line 4: "lamps[0].color.wheel": needs at least one slot`
  expect complaint(Rig.parse, sample.replace(`"dimmer": 1`, `"dimmer": 0`))
    == `line 8: "lamps[2].dimmer": must be at least 1`
}
