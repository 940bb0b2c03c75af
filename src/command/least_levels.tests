// A plan's least levels.
import server/scenarios { run_command }
import ../samples { on_truss }
import ./cases {
  Case, Change, Cue, Head, Lamp, Part, cues_at_levels, degrees, planned, reported, saved_dimmers,
  saved_values, with_case,
}

test "a part plays at its least level wherever it's lower, even before it's first lit"
    with scenarios {
  case = Case {
    cues: [
      Cue { number: "1" },
      Cue { number: "2", changes: [Change { lamps: ["Key"], level: 100 }] },
      Cue { number: "3", changes: [Change { lamps: ["Key"], level: 10 }] },
      Cue { number: "4" },
      Cue { number: "5", changes: [Change { lamps: ["Key"], level: 60 }] },
      Cue { number: "6", changes: [Change { lamps: ["Key"], level: 0 }] },
    ],
    lamps: [Lamp { name: "Par", at: on_truss(500) }],
    plan: `{"least": [{"part": "Key", "level": 40}]}`,
  }

  with_case(case, () => {
    expect run_command(planned) == reported(stand_ins: ["Key  on Par"], ranking: [
      "1. Cue 2 lost 25 points",
      "   25  Key  50% of the stage out of place",
      "2. Cue 5 lost 15 points",
      "   15  Key  50% of the stage out of place",
      "3. Cue 1 lost 10 points",
      "   10  Key  50% of the stage out of place",
      "4. Cue 3 lost 10 points",
      "   10  Key  50% of the stage out of place",
      "5. Cue 4 lost 10 points",
      "   10  Key  50% of the stage out of place",
      "6. Cue 6 lost 10 points",
      "   10  Key  50% of the stage out of place",
    ])
    expect saved_values().map(values => values.dimmer) == [40, 100, 40, 40, 60, 40]
  })
}

test "a blackout is dark and loses nothing, and the part comes back up after it" with scenarios {
  case = Case {
    cues: [
      Cue { number: "1", changes: [Change { lamps: ["Key"], level: 75 }] },
      Cue { number: "2", blackout: true },
      Cue { number: "3" },
    ],
    lamps: [Lamp { name: "Par", at: on_truss(400) }],
    plan: `{"least": [{"part": "Key", "level": 25}]}`,
  }

  with_case(case, () => {
    expect run_command(planned) == reported(stand_ins: ["Key  on Par"], ranking: [
      "1. Cue 1 lost 12 points",
      "   12  Key  40% of the stage out of place",
      "2. Cue 3 lost 4 points",
      "   4  Key  40% of the stage out of place",
    ])
    expect saved_values().map(values => values.dimmer) == [75, 0, 25]
  })
}

test "a part that only its least level lights can win a stand-in" with scenarios {
  case = Case {
    parts: [Part { name: "Key" }, Part { name: "Wash" }],
    cues: cues_at_levels(["Wash"], [[20]]),
    plan: `{"least": [{"part": "Key", "level": 50}]}`,
  }

  with_case(case, () => {
    expect run_command(planned)
      == reported(stand_ins: ["Key   on Par", "Wash  has no stand-in"], ranking: [
        "1. Cue 1 lost 20 points",
        "   20  Wash  no stand-in",
      ])
    expect saved_dimmers(0) == [50]
  })
}

test "a least level lights a pinned part's effect, on its stand-in and its double" with scenarios {
  case = Case {
    parts: [Part { name: "Spot" }],
    cues: [
      Cue { number: "1", changes: [Change { lamps: ["Spot"], effect: "swirl" }] },
      Cue { number: "2", changes: [Change { lamps: ["Spot"], level: 100, effect: "off" }] },
    ],
    lamps: [
      Lamp { name: "Mover", beam: :moving(Head { pan: degrees(360), tilt: degrees(100) }) },
      Lamp { name: "Par", at: on_truss(200) },
    ],
    plan: `
      {"pins": [{"part": "Spot", "on": ["Mover", "Par"]}],
       "least": [{"part": "Spot", "level": 50}]}
      `,
  }

  with_case(case, () => {
    expect run_command(planned)
      == reported(
        stand_ins: ["Spot  on Mover, doubled on Par"],
        stilled: ["Spot on Par  can't run swirl in cue 1"],
        narrowed: ["Spot on Mover  swirl narrowed in cue 1"],
        ranking: [
          "1. Cue 1 lost 17 points",
          "   17  Spot on Par  no swirl, 20% of the stage out of place",
          "2. Cue 2 lost 4 points",
          "   4  Spot on Par  20% of the stage out of place",
        ],
      )
    expect saved_dimmers(0) == [50, 50] and saved_dimmers(1) == [100, 100]
  })
}

test "a dark preset still dims a raised part, and black is still off" with scenarios {
  case = Case {
    cues: [
      Cue { number: "1", changes: [Change { lamps: ["Key"], level: 10, color: "red" }] },
      Cue { number: "2", changes: [Change { lamps: ["Key"], color: "blood" }] },
      Cue { number: "3", changes: [Change { lamps: ["Key"], color: "black" }] },
      Cue { number: "4", changes: [Change { lamps: ["Key"], level: 100, color: "blood" }] },
    ],
    lamps: [Lamp { name: "Par", at: on_truss(400) }],
    plan: `{"least": [{"part": "Key", "level": 50}]}`,
  }

  with_case(case, () => {
    expect run_command(planned) == reported(stand_ins: ["Key  on Par"], ranking: [
      "1. Cue 1 lost 8 points",
      "   8  Key  40% of the stage out of place",
      "2. Cue 4 lost 6 points",
      "   6  Key  40% of the stage out of place",
      "3. Cue 2 lost 3 points",
      "   3  Key  40% of the stage out of place",
    ])
    expect saved_values().map(values => values.dimmer) == [50, 20, 0, 40]
  })
}
