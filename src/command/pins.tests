// A plan's pins and barred lamps.
import server/scenarios { run_command }
import ../head { Motion }
import ../palette { ColorValue, Mix }
import ../playing { HeadValues, Values }
import ../samples { on_truss }
import ../stage { Point }
import ./cases {
  Case, Change, Cue, Head, Lamp, Part, Slot, cues_at_levels, degrees, full_swirl, key_and_wash,
  pars, planned, reported, saved_dimmers, saved_scenes, with_case,
}

const without_par_2 = reported(
  stand_ins: [
    "Key       on Par 3",
    "Wash      on Par 4",
    "(spare)   Par 1 stays dark",
    "(barred)  Par 2 stays dark",
    "(spare)   Par 5 stays dark",
  ],
  ranking: [
    "1. Cue 1 lost 6 points",
    "   4  Key   20% of the stage out of place",
    "   2  Wash  20% of the stage out of place",
  ],
)

test "a barred lamp stays dark, and is listed among the spares" with scenarios {
  with_case(key_and_wash(`{"barred": ["Par 2"]}`), () => {
    expect run_command(planned) == without_par_2
    expect saved_dimmers(0) == [0, 0, 100, 50, 0]
  })
}

test "the other parts are matched around a pin and a barred lamp" with scenarios {
  plan = `{"pins": [{"part": "Key", "on": ["Par 3"]}], "barred": ["Par 2"]}`
  with_case(key_and_wash(plan), () => { expect run_command(planned) == without_par_2 })
}

test "a double plays in its own values, from its own place, and has its own warnings"
    with scenarios {
  singer = Point { x: 0, y: 0, z: 0 }
  case = Case {
    spots: [("singer", singer)],
    parts: [Part { name: "Spot" }],
    cues: [
      Cue { number: "1", changes: [Change { lamps: ["Spot"], level: 100, color: "red" }] },
      Cue { number: "2", changes: [Change { lamps: ["Spot"], effect: "swirl" }] },
      Cue { number: "3", blackout: true },
    ],
    lamps: [
      Lamp { name: "Par", at: on_truss(-100), beam: :fixed(singer) },
      Lamp { name: "Mover 1", beam: :moving(Head {}) },
      Lamp {
        name: "Mover 2",
        at: on_truss(400),
        dimmer: 255,
        color: :wheel([Slot { value: 0, color: "white" }, Slot { value: 16, color: "red" }]),
        beam: :moving(Head { tilt: degrees(128) }),
      },
    ],
    plan: `{"pins": [{"part": "Spot", "on": ["Mover 1", "Mover 2", "Par"]}]}`,
  }

  with_case(case, () => {
    expect run_command(planned)
      == reported(
        stand_ins: ["Spot  on Mover 1, doubled on Par, Mover 2"],
        stilled: ["Spot on Par  can't run swirl in cues 2 to 3"],
        narrowed: ["Spot on Mover 2  swirl narrowed in cue 2"],
        ranking: [
          "1. Cue 2 lost 31 points",
          "   31  Spot on Par  no swirl, 10% of the stage out of place",
          "2. Cue 1 lost 16 points",
          "   16  Spot on Mover 2  40% of the stage out of place",
        ],
      )

    red: ColorValue = :rgb(Mix { red: 255, green: 0, blue: 0 })
    wide = HeadValues { pan: 270, tilt: 180, effect: full_swirl }
    narrow = HeadValues { pan: 315, tilt: 119, effect: Motion { ..full_swirl, tilt_swing: 9 } }
    expect saved_scenes()[1].lamps == [
      Values { lamp: "Par", dimmer: 100, color: red, head: none },
      Values { lamp: "Mover 1", dimmer: 100, color: red, head: wide },
      Values { lamp: "Mover 2", dimmer: 255, color: :wheel(16), head: narrow },
    ]

    expect saved_dimmers(2) == [0, 0, 0]
  })
}

test "a part that's pinned on no lamps gets none, and frees the one that it had" with scenarios {
  plan = `{"pins": [{"part": "Key", "on": []}], "barred": ["Par 3", "Par 4"]}`
  with_case(key_and_wash(plan), () => {
    expect run_command(planned).stdout.contains("Key       has no stand-in\n  Wash      on Par 2\n")
    expect saved_dimmers(0) == [0, 50, 0, 0, 0]
  })
}

test "a pin holds whatever it loses, and even for a part that's never lit" with scenarios {
  case = Case {
    parts: [
      Part { name: "Key", at: on_truss(-500), color: "red" },
      Part { name: "Wash" },
      Part { name: "Floor", at: on_truss(100) },
      Part { name: "Idle", at: on_truss(300) },
    ],
    cues: cues_at_levels(["Key", "Wash", "Floor"], [[100, 100, 40]]),
    lamps: pars([-500, -200, 100, 200])
      + [Lamp { name: "Blue", at: on_truss(500), color: :gel("blue") }],
    plan: `
      {"pins": [{"part": "Idle", "on": ["Par 1"]}, {"part": "Wash", "on": ["Par 4", "Par 2"]},
                {"part": "Key", "on": ["Blue"]}, {"part": "Floor", "on": []}]}
      `,
  }

  with_case(case, () => {
    expect run_command(planned)
      == reported(
        stand_ins: [
          "Key      on Blue",
          "Wash     on Par 4, doubled on Par 2",
          "Floor    has no stand-in",
          "Idle     on Par 1",
          "(spare)  Par 3 stays dark",
        ],
        ranking: [
          "1. Cue 1 lost 171 points",
          "   127  Key            red becomes #0000ff, 100% of the stage out of place",
          "    40  Floor          no stand-in",
          "     4  Wash on Par 2  20% of the stage out of place",
        ],
      )
    expect saved_dimmers(0) == [0, 100, 0, 100, 100]
  })
}

test "a pin holds however far out of place it is" with scenarios {
  (x, points, percent) =
    each((2_000_000, "400000000", "200000"), (2_000_000_000, "400000000000000", "200000000"))
  plan = `{"pins": [{"part": "Key", "on": ["Par 2"]}]}`
  with_case(Case { ..key_and_wash(plan), lamps: pars([200, i32(x)]) }, () => {
    expect run_command(planned).stdout.ends_with(
      "Cue 1 lost {points} points\n     {points}  Key  {percent}% of the stage out of place\n"
    )
  })
}
