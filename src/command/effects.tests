// The report's warnings about effects that land on fixed lamps or are narrowed.
import server/scenarios { run_command }
import ../stage { Point }
import ./cases {
  Case, Change, Cue, Effect, Head, Lamp, Part, command, degrees, reported, with_case,
}

test "each effect on a fixed lamp is listed by its runs of cues, in the show's order"
    with scenarios {
  swirl = Effect { shape: "circle", pan: 20, tilt: 10, period_ms: 3000 }
  case = Case {
    effects: [("swirl", swirl), ("sweep", Effect { ..swirl, shape: "line" })],
    cues: [
      Cue {
        number: "10",
        name: "Intro",
        changes: [
          Change { lamps: ["Key"], level: 100, effect: "swirl" },
          Change { lamps: ["Key"], level: 50 },
        ],
      },
      Cue { number: "2", blackout: true },
      Cue {
        number: "2.5",
        name: "Solo",
        changes: [Change { lamps: ["Key"], level: 100, effect: "sweep" }],
      },
      Cue { number: "7", changes: [Change { lamps: ["Key"], effect: "off" }] },
      Cue { number: "8", changes: [Change { lamps: ["Key"], level: 0, effect: "swirl" }] },
    ],
  }

  with_case(case, () => {
    expect run_command(command)
      == reported(
        stand_ins: ["Key  on Par"],
        stilled: [
          "Key on Par  can't run swirl in cues 10 to 2, 8",
          "Key on Par  can't run sweep in cue 2.5",
        ],
        ranking: [
          "1. Cue 2.5 (Solo) lost 30 points",
          "   30  Key  no sweep",
          "2. Cue 10 (Intro) lost 15 points",
          "   15  Key  no swirl",
        ],
      )
  })
}

test "a narrowed effect is reported for its lit cues, even with --top 0" with scenarios {
  case = Case {
    spots: [("front", Point { x: 0, y: 50, z: 0 })],
    parts: [Part { name: "Spot", aim: "front" }],
    cues: [
      Cue { number: "1", changes: [Change { lamps: ["Spot"], level: 100, effect: "swirl" }] },
      Cue { number: "2", changes: [Change { lamps: ["Spot"], level: 50 }] },
      Cue { number: "3", blackout: true },
      Cue { number: "4", changes: [Change { lamps: ["Spot"], level: 100 }] },
    ],
    lamps: [Lamp { name: "Mover", beam: :moving(Head { tilt: degrees(90) }) }],
  }

  with_case(case, () => {
    expect run_command("{command} --top 0")
      == reported(
        stand_ins: ["Spot  on Mover"],
        narrowed: ["Spot on Mover  swirl narrowed in cues 1 to 2, 4"],
        ranking: ["Not shown: 3 cues that lost something."],
      )
  })
}
