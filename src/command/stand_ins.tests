// Which lamp the matching gives to each part.
import server/scenarios { run_command }
import ../samples { cube }
import ../stage { Point, Stage }
import ./cases {
  Case, Change, Cue, Head, Lamp, Part, command, cues_at_levels, reported, saved_values, with_case,
}

test "places are scaled to the size of each stage" with scenarios {
  case = Case {
    stage: Stage { width: 800, depth: 500, height: 400 },
    festival_stage: Stage { width: 1600, depth: 1000, height: 900 },
    parts: [
      Part { name: "Left", at: Point { x: -400, y: 500, z: 400 } },
      Part { name: "Right", at: Point { x: 400, y: 500, z: 400 } },
    ],
    cues: [Cue { number: "1", changes: [Change { lamps: ["Left", "Right"], level: 100 }] }],
    lamps: [
      Lamp { name: "Inner", at: Point { x: -400, y: 1000, z: 900 } },
      Lamp { name: "End", at: Point { x: -800, y: 1000, z: 900 } },
      Lamp { name: "Far", at: Point { x: 480, y: 1000, z: 900 } },
    ],
  }

  with_case(case, () => {
    expect run_command(command)
      == reported(
        stand_ins: ["Left     on End", "Right    on Far", "(spare)  Inner stays dark"],
        ranking: ["1. Cue 1 lost 4 points", "   4  Right  20% of the stage out of place"],
      )
  })
}

// Key and Fill hang in one place. Key is at 100, and swirls in one cue.
fn duo(fill: Change, lamps: List<Lamp>) -> Case {
  Case {
    parts: [Part { name: "Key" }, Part { name: "Fill" }],
    cues: [
      Cue { number: "1", changes: [Change { lamps: ["Key"], level: 100 }, fill] },
      Cue { number: "2", changes: [Change { lamps: ["Key"], effect: "swirl" }] },
      Cue { number: "3", changes: [Change { lamps: ["Key"], effect: "off" }] },
    ],
    lamps,
  }
}

test "one swirl doesn't cost the key light the only lamp" with scenarios {
  with_case(duo(Change { lamps: ["Fill"], level: 75 }, [Lamp { name: "Par" }]), () => {
    expect run_command("{command} --top 1")
      == reported(
        stand_ins: ["Key   on Par", "Fill  has no stand-in"],
        stilled: ["Key on Par  can't run swirl in cue 2"],
        ranking: [
          "1. Cue 2 lost 105 points",
          "   75  Fill  no stand-in",
          "   30  Key   no swirl",
          "Not shown: 2 cues that lost something.",
        ],
      )
  })
}

test "one swirl still wins the moving lamp from a part that wants its colors" with scenarios {
  case = duo(Change { lamps: ["Fill"], level: 100, color: "amber" }, [
    Lamp { name: "Par", color: :gel("#ffffff") },
    Lamp { name: "Mover", beam: :moving(Head {}) },
  ])

  with_case(case, () => {
    expect run_command("{command} --top 1")
      == reported(stand_ins: ["Key   on Mover", "Fill  on Par"], ranking: [
        "1. Cue 1 lost 14 points",
        "   14  Fill  amber becomes #ffffff",
        "Not shown: 2 cues that lost something.",
      ])
  })
}

const unused_par: List<Text> = ["Key      has no stand-in", "(spare)  Par stays dark"]

test "a lamp that only switches stays dark if it loses as much as having none" with scenarios {
  case = Case {
    cues: cues_at_levels(["Key"], [[30], [80], [10], [20], [40], [20]]),
    lamps: [Lamp { name: "Par", dimmer: 1 }],
  }

  var ranking = List<Text>()
  for at, (cue, points) in [(2, 80), (5, 40), (1, 30), (4, 20), (6, 20), (3, 10)] {
    ranking.push("{at + 1}. Cue {cue} lost {points} points")
    ranking.push("   {points}  Key  no stand-in")
  }

  with_case(case, () => {
    expect run_command(command) == reported(stand_ins: unused_par, ranking: ranking)
    expect saved_values().all(values => values.dimmer == 0)
  })
}

test "a lamp that's exactly a whole stage out of place stays dark" with scenarios {
  upstage: i32 = each(0, 100)
  case = Case {
    stage: cube,
    parts: [Part { name: "Key", at: Point { x: -300, y: upstage - 100, z: 500 } }],
    lamps: [Lamp { name: "Par", at: Point { x: 300, y: upstage + 700, z: 500 } }],
  }

  with_case(case, () => {
    expect run_command(command) == reported(stand_ins: unused_par, ranking: [
      "1. Cue 1 lost 100 points",
      "   100  Key  no stand-in",
    ])
  })
}
