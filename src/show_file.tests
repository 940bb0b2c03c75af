import ./samples { blue, club, complaint, cue, dark, drums, part_at, red, swirl }

const sample = `
  {
    "stage": {"width": 800, "depth": 500, "height": 400},
    "colors": {"red": "#f00", "blue": "blue"},
    "spots": {"singer": {"x": 0, "y": 100, "z": 100}, "drums": {"x": 0, "y": 400, "z": 100}},
    "effects": {"swirl": {"shape": "circle", "pan": 20, "tilt": 10, "period_ms": 4000}},
    "lamps": [
      {"name": "A", "at": {"x": -100, "y": 400, "z": 400}, "aim": "singer"},
      {"name": "B", "at": {"x": 100, "y": 400, "z": 400}, "aim": "drums", "color": "blue"}
    ],
    "cues": [
      {"number": "9", "name": "Intro", "delay_ms": 1, "fade_ms": 2, "follow_ms": 3, "changes": [
        {"lamps": ["A", "B"], "level": 50, "color": "red"},
        {"lamps": ["B"], "level": 90, "aim": "drums", "effect": "swirl"}
      ]},
      {"number": "2", "blackout": true, "changes": [{"lamps": ["B"], "effect": "off"}]}
    ]
  }
  `

test "names are resolved, cues keep the file's order, and the later of two changes wins" {
  intro = Cue {
    heading: Heading { number: "9", name: "Intro", delay_ms: 1, fade_ms: 2, follow_ms: 3 },
    changes: Map.of_pairs([
      (0, Change { level: 50, color: red }),
      (1, Change { level: 90, color: red, spot: drums, effect: :start(swirl) }),
    ]),
  }

  part_b = Part { ..part_at("B", 100), start: Look { ..dark, color: blue, spot: drums } }
  expect parse(sample) == Show {
    stage: club,
    parts: [part_at("A", -100), part_b],
    cues: [intro, cue(2, [(1, Change { effect: :stop })], blackout: true)],
  }
}

test "a name has to stand for exactly one thing" {
  expect complaint(parse, sample.replace(`["A", "B"]`, `["A", "C"]`))
    == `cue 9: no lamp is called "C"`
  expect complaint(parse, sample.replace(`"color": "red"`, `"color": "rde"`))
    == `cue 9: no color is called "rde"`
  expect complaint(parse, sample.replace(`"effect": "off"`, `"effect": "of"`))
    == `cue 2: no effect is called "of"`
  expect complaint(parse, sample.replace(`"aim": "singer"`, `"aim": "bass"`))
    == `lamp A: no spot is called "bass"`
  expect complaint(parse, sample.replace(`"name": "B"`, `"name": "A"`))
    == `two lamps are called "A"`
  expect complaint(parse, sample.replace(`"number": "2"`, `"number": "9"`))
    == `two cues are called "9"`
  expect complaint(parse, sample.replace(`"swirl"`, `"off"`))
    == `an effect can't be called "off", since that stops one`
}

test "a cue that contradicts itself or changes no part is refused" {
  expect complaint(parse, sample.replace(`"effect": "off"`, `"level": 1`))
    == "cue 2: a blackout can't set a level above 0"
  expect complaint(parse, sample.replace(`"effect": "off"`, `"level": 0`)) == "accepted"
  expect complaint(parse, sample.replace(`["A", "B"]`, `[]`)) == "cue 9: a change names no lamps"
}

test "a null effect is refused, since it reads as a stop and isn't one" {
  message = `an effect can't be null, but "off" stops one`
  expect complaint(parse, sample.replace(`"effect": "off"`, `"effect": null`)) == "cue 2: {message}"
  expect complaint(parse, sample.replace(`"level": 50`, `"level": 50, "effect": null`))
    == "cue 9: {message}"
}

test "any other null is read as left out" {
  nulls = sample
    .replace(`"effect": "off"`, `"effect": "off", "level": null, "color": null, "aim": null`)
    .replace(`"aim": "singer"`, `"aim": "singer", "color": null`)
    .replace(`"blackout": true`, `"blackout": true, "follow_ms": null`)
  expect parse(nulls) == parse(sample)
}

test "a bad value or a misspelled field is refused with its line" {
  expect complaint(parse, sample.replace(`"level": 50`, `"level": 101`))
    == `line 12: "cues[0].changes[0].level": must be 0 to 100`
  expect complaint(parse, sample.replace(`"level": 50`, `"levl": 50`))
    == `"cues[0].changes[0].levl": line 12: levl isn't allowed here. Did you mean level?`
  expect complaint(parse, sample.replace(`"fade_ms": 2`, `"fade_ms": -2`))
    == `line 11: "cues[0].fade_ms": must be at least 0`
  expect complaint(parse, sample.replace(`#f00`, `#f0`))
    == `line 3: "colors.red": must be an opaque CSS color, such as #ffbf00 or orange`
  expect complaint(parse, sample.replace(`"blue": "blue"`, `"red": "blue"`))
    == `line 3: "colors.red": appears twice`
}
