// The ranking of the cues that lost the most: its length, its ties and its rounding.
import server/scenarios { run_command }
import ../samples { cube, on_truss }
import ../stage { Point }
import ./cases {
  Axis, Case, Change, Cue, Head, Lamp, Part, command, cues_at_levels, planned, reported, with_case,
}

test "ten cues are explained unless --top says otherwise" with scenarios {
  swirling = Change { lamps: ["Key"], level: 100, effect: "swirl" }
  cues = List.filled_by(11, number => Cue { number: "{number}", changes: [swirling] })
  with_case(Case { cues }, () => {
    expect run_command(command).stdout.ends_with("""
        10. Cue 9 lost 30 points
           30  Key  no swirl
        Not shown: 1 cue that lost something.

      """)
    expect run_command("{command} --top 11").stdout
      .ends_with("11. Cue 10 lost 30 points\n     30  Key  no swirl\n")
  })
}

test "one missing part at 80 ties with two at 40, so the earlier cue is first" with scenarios {
  case = Case {
    parts: [Part { name: "A", color: "teal" }, Part { name: "B", color: "teal" }],
    cues: cues_at_levels(["A", "B"], [[80, 0], [40, 40]]),
    lamps: [],
  }

  with_case(case, () => {
    expect run_command("{command} --top 1")
      == reported(stand_ins: ["A  has no stand-in", "B  has no stand-in"], ranking: [
        "1. Cue 1 lost 63 points",
        "   63  A  no stand-in",
        "Not shown: 1 cue that lost something.",
      ])
  })
}

test "of two lamps that lose as much in different ways, the first is named at every level"
    with scenarios {
  head = Head { pan: Axis { degrees: 540, max: 65_535 }, tilt: Axis { degrees: 270, max: 65_535 } }
  case = Case {
    stage: cube,
    parts: [Part { name: "Key", at: Point { x: 0, y: 0, z: 500 }, color: "teal" }],
    cues: [
      Cue { number: "1", changes: [Change { lamps: ["Key"], level: 100, effect: "swirl" }] },
      Cue { number: "2", changes: [Change { lamps: ["Key"], level: 90 }] },
      Cue { number: "3", changes: [Change { lamps: ["Key"], level: 60 }] },
    ],
    lamps: [
      Lamp {
        name: "Mover",
        at: Point { x: 500, y: 300, z: 500 },
        dimmer: 65_535,
        beam: :moving(head),
      },
      Lamp { name: "Par", at: Point { x: 200, y: 0, z: 500 }, dimmer: 65_535 },
    ],
    plan: `{"pins": [{"part": "Key", "on": ["Mover", "Par"]}]}`,
  }

  with_case(case, () => {
    expect run_command(planned)
      == reported(
        stand_ins: ["Key  on Mover, doubled on Par"],
        stilled: ["Key on Par  can't run swirl in cues 1 to 3"],
        ranking: [
          "1. Cue 1 lost 27 points",
          "   27  Key on Mover  58% of the stage out of place",
          "2. Cue 2 lost 24 points",
          "   24  Key on Mover  58% of the stage out of place",
          "3. Cue 3 lost 16 points",
          "   16  Key on Mover  58% of the stage out of place",
        ],
      )
  })
}

test "of two pinned lamps that are equally far out of place, the first is named" with scenarios {
  askew = Lamp { name: "Askew", at: Point { x: 30_000_012, y: 40_000_016, z: 500 } }
  beside = Lamp { name: "Beside", at: Point { x: 50_000_020, y: 0, z: 500 } }
  (first, second) = each((askew, beside), (beside, askew))
  case = Case {
    stage: cube,
    parts: [Part { name: "Key", at: Point { x: 0, y: 0, z: 500 } }],
    lamps: [first, second],
    plan: `{"pins": [{"part": "Key", "on": ["Askew", "Beside"]}]}`,
  }

  with_case(case, () => {
    expect run_command(planned).stdout
      .ends_with("Key on {first.name}  5000002% of the stage out of place\n")
  })
}

test "a loss of exactly half a point is ranked" with scenarios {
  case = Case {
    stage: cube,
    parts: [Part { name: "Key" }, Part { name: "Side", at: Point { x: 100, y: 100, z: 500 } }],
    cues: cues_at_levels(["Key", "Side"], [[11, 0], [21, 0], [31, 0], [41, 0], [0, 100]]),
    lamps: [
      Lamp { name: "Par 1", dimmer: 10 },
      Lamp { name: "Par 2", at: Point { x: 150, y: 150, z: 500 } },
    ],
  }

  with_case(case, () => {
    expect run_command(command)
      == reported(stand_ins: ["Key   on Par 1", "Side  on Par 2"], ranking: [
        "1. Cue 1 lost <1 point",
        "   <1  Key  burns at 10%",
        "2. Cue 2 lost <1 point",
        "   <1  Key  burns at 20%",
        "3. Cue 3 lost <1 point",
        "   <1  Key  burns at 30%",
        "4. Cue 4 lost <1 point",
        "   <1  Key  burns at 40%",
        "5. Cue 5 lost <1 point",
        "   <1  Side  7% of the stage out of place",
      ])
  })
}

test "a lamp that's 7.5% out of place is said to be 8% out, wherever it stands" with scenarios {
  x: i32 = each(0, 100, 200, 300)
  case = Case {
    parts: [Part { name: "Key", at: on_truss(x) }],
    lamps: [Lamp { name: "Par", at: on_truss(x + 75) }],
  }

  with_case(case, () => {
    expect run_command(command).stdout.ends_with("Key  8% of the stage out of place\n")
  })
}
