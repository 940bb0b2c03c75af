// The colors that a lamp is sent.
import server/scenarios { run_command }
import ../palette { Mix }
import ./cases { Case, Change, Cue, Lamp, Part, Slot, command, reported, saved_values, with_case }

test "a fade from red to a black preset stays red" with scenarios {
  case = Case {
    parts: [Part { name: "Key", color: "black" }],
    cues: [
      Cue { number: "1", changes: [Change { lamps: ["Key"], level: 100 }] },
      Cue { number: "2", changes: [Change { lamps: ["Key"], color: "red" }] },
      Cue { number: "3", fade_ms: 8000, changes: [Change { lamps: ["Key"], color: "black" }] },
      Cue { number: "4", changes: [Change { lamps: ["Key"], level: 50 }] },
      Cue { number: "5", changes: [Change { lamps: ["Key"], color: "blue" }] },
    ],
  }

  with_case(case, () => {
    expect run_command(command) == reported(stand_ins: ["Key  on Par"])

    white = Mix { red: 255, green: 255, blue: 255 }
    red = Mix { red: 255, green: 0, blue: 0 }
    blue = Mix { red: 0, green: 0, blue: 255 }
    expect saved_values().map(values => values.dimmer) == [0, 100, 0, 0, 50]
    expect saved_values().map(values => values.color)
      == [:rgb(white), :rgb(red), :rgb(red), :rgb(red), :rgb(blue)]
  })
}

test "blue and white aren't played through a wheel's navy and gray" with scenarios {
  slots = [
    Slot { value: 0, color: "navy" },
    Slot { value: 10, color: "blue" },
    Slot { value: 20, color: "#202020" },
    Slot { value: 30, color: "white" },
  ]

  case = Case {
    cues: [
      Cue { number: "1", changes: [Change { lamps: ["Key"], level: 100, color: "blue" }] },
      Cue { number: "2", changes: [Change { lamps: ["Key"], color: "white" }] },
      Cue { number: "3", changes: [Change { lamps: ["Key"], color: "violet" }] },
      Cue { number: "4", changes: [Change { lamps: ["Key"], color: "navy" }] },
    ],
    lamps: [Lamp { name: "Par", color: :wheel(slots) }],
  }

  with_case(case, () => {
    expect run_command(command) == reported(stand_ins: ["Key  on Par"], ranking: [
      "1. Cue 3 lost 9 points",
      "   9  Key  violet becomes #0000ff",
    ])
    expect saved_values().map(values => (values.color, values.dimmer))
      == [(:wheel(10), 100), (:wheel(30), 100), (:wheel(10), 100), (:wheel(10), 50)]
  })
}

test "a lamp whose colors only switch shows orange as red, and cyan exactly" with scenarios {
  case = Case {
    cues: [
      Cue { number: "1", changes: [Change { lamps: ["Key"], level: 100, color: "orange" }] },
      Cue { number: "2", changes: [Change { lamps: ["Key"], color: "cyan" }] },
    ],
    lamps: [Lamp { name: "Par", color: :rgb(1) }],
  }

  with_case(case, () => {
    expect run_command(command) == reported(stand_ins: ["Key  on Par"], ranking: [
      "1. Cue 1 lost 8 points",
      "   8  Key  orange becomes #ff0000",
    ])
  })
}
