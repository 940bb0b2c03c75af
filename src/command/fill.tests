// The doubles that --fill adds.
import server/scenarios { run_command }
import ../samples { on_truss }
import ./cases {
  Case, Change, Cue, Head, Lamp, Part, command, cues_at_levels, pars, planned, reported,
  saved_dimmers, with_case,
}

test "--fill doubles each spare on the part for which it costs least" with scenarios {
  case = Case {
    parts: [Part { name: "Left", at: on_truss(-100) }, Part { name: "Right", at: on_truss(100) }],
    cues: [
      Cue {
        number: "1",
        changes: [Change { lamps: ["Left"], level: 100 }, Change { lamps: ["Right"], level: 50 }],
      },
      Cue { number: "2", changes: [Change { lamps: ["Left"], level: 0 }] },
    ],
    lamps: pars([-400, -100, 0, 100, 300, 405]),
  }

  with_case(case, () => {
    expect run_command("{command} --fill 9")
      == reported(
        stand_ins: [
          "Left     on Par 2, doubled on Par 1, Par 3",
          "Right    on Par 4, doubled on Par 5",
          "(spare)  Par 6 stays dark",
        ],
        ranking: [
          "1. Cue 1 lost 11 points",
          "   9  Left on Par 1   30% of the stage out of place",
          "   2  Right on Par 5  20% of the stage out of place",
          "2. Cue 2 lost 2 points",
          "   2  Right on Par 5  20% of the stage out of place",
        ],
      )
    expect saved_dimmers(0) == [100, 100, 100, 50, 50, 0]
    expect saved_dimmers(1) == [0, 0, 0, 50, 50, 0]
  })
}

test "--fill leaves pinned parts and barred lamps alone" with scenarios {
  case = Case {
    parts: [
      Part { name: "Key", at: on_truss(-300) },
      Part { name: "Spot" },
      Part { name: "Floor", at: on_truss(400) },
      Part { name: "Idle", at: on_truss(500) },
    ],
    cues: [
      Cue { number: "1", changes: [Change { lamps: ["Key", "Spot", "Floor"], level: 100 }] },
      Cue { number: "2", changes: [Change { lamps: ["Spot"], level: 50, effect: "swirl" }] },
    ],
    lamps: pars([-400, -300, -200]) + [
      Lamp { name: "Mover 1", beam: :moving(Head {}) },
      Lamp { name: "Mover 2", at: on_truss(100), beam: :moving(Head {}) },
      Lamp { name: "Par 4", at: on_truss(400) },
    ],
    plan: `
      {"pins": [{"part": "Key", "on": ["Par 2"]}, {"part": "Floor", "on": []}],
       "barred": ["Mover 2"]}
      `,
  }

  with_case(case, () => {
    expect run_command("{planned} --fill 20 --top 0")
      == reported(
        stand_ins: [
          "Key       on Par 2",
          "Spot      on Mover 1, doubled on Par 3",
          "Floor     has no stand-in",
          "Idle      is never lit",
          "(spare)   Par 1 stays dark",
          "(barred)  Mover 2 stays dark",
          "(spare)   Par 4 stays dark",
        ],
        stilled: ["Spot on Par 3  can't run swirl in cue 2"],
        ranking: ["Not shown: 2 cues that lost something."],
      )
  })
}

test "--fill goes by the raised levels, and a least level of 0 lights nothing" with scenarios {
  case = Case {
    parts: [
      Part { name: "Key", at: on_truss(-300) },
      Part { name: "Wash", at: on_truss(300) },
      Part { name: "Floor" },
    ],
    cues: cues_at_levels(["Wash"], [[100]]),
    lamps: pars([-300, -100, 300]),
    plan: `{"least": [{"part": "Floor", "level": 0}, {"part": "Key", "level": 75}]}`,
  }

  with_case(case, () => {
    expect run_command("{planned} --fill 4")
      == reported(
        stand_ins: ["Key    on Par 1, doubled on Par 2", "Wash   on Par 3", "Floor  is never lit"],
        ranking: ["1. Cue 1 lost 3 points", "   3  Key on Par 2  20% of the stage out of place"],
      )
    expect saved_dimmers(0) == [75, 75, 100]
  })
}
