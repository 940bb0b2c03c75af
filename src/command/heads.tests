// Where a moving lamp points, and the room that it leaves for an effect.
import server/scenarios { run_command }
import ../head { Motion }
import ../playing { HeadValues }
import ../stage { Point }
import ./cases {
  Axis, Case, Change, Cue, Head, Lamp, Part, command, degrees, full_swirl, reported, saved_heads,
  with_case,
}

test "a standing head with a reversed tilt gets as near to its spot as it can" with scenarios {
  on_deck = Point { x: 0, y: 400, z: 0 }
  head = Head { tilt: Axis { ..degrees(120), reversed: true }, mount: "standing", facing: 90 }
  case = Case {
    spots: [("wall", Point { x: -300, y: 400, z: 0 }), ("roof", Point { x: -300, y: 400, z: 300 })],
    parts: [Part { name: "Floor", at: on_deck, aim: "roof" }],
    cues: [
      Cue { number: "1", changes: [Change { lamps: ["Floor"], level: 100 }] },
      Cue { number: "2", changes: [Change { lamps: ["Floor"], level: 50, aim: "wall" }] },
    ],
    lamps: [Lamp { name: "Deck", at: on_deck, beam: :moving(head) }],
  }

  with_case(case, () => {
    expect run_command(command) == reported(stand_ins: ["Floor  on Deck"], ranking: [
      "1. Cue 2 lost 14 points",
      "   14  Floor  30° off wall",
    ])
    expect saved_heads().map(sent => (sent.pan, sent.tilt)) == [(270, 15), (270, 0)]
  })
}

// The spots go once around the head, and the last gets a swirl.
fn circling(last_spot: Point) -> Case {
  Case {
    spots: [
      ("front", Point { x: 0, y: 0, z: 0 }),
      ("left", Point { x: -400, y: 400, z: 0 }),
      ("back", Point { x: 0, y: 800, z: 0 }),
      ("right", last_spot),
    ],
    parts: [Part { name: "Spot", aim: "front" }],
    cues: [
      Cue { number: "1", changes: [Change { lamps: ["Spot"], level: 100 }] },
      Cue { number: "2", changes: [Change { lamps: ["Spot"], aim: "left" }] },
      Cue { number: "3", changes: [Change { lamps: ["Spot"], aim: "back" }] },
      Cue { number: "4", changes: [Change { lamps: ["Spot"], aim: "right" }] },
      Cue { number: "5", changes: [Change { lamps: ["Spot"], effect: "swirl" }] },
    ],
    lamps: [Lamp { name: "Mover", beam: :moving(Head {}) }],
  }
}

test "a head that has wound itself up turns back to leave room for a swirl" with scenarios {
  with_case(circling(Point { x: 400, y: 430, z: 0 }), () => {
    expect run_command(command) == reported(stand_ins: ["Spot  on Mover"])
    expect saved_heads()[3] == HeadValues { pan: 356, tilt: 90, effect: none }
    expect saved_heads()[4] == HeadValues { pan: 356, tilt: 90, effect: full_swirl }
  })
}

test "a head keeps to the shortest move if that leaves most of a swirl" with scenarios {
  with_case(circling(Point { x: 376, y: 537, z: 0 }), () => {
    expect run_command(command) == reported(stand_ins: ["Spot  on Mover"], ranking: [
      "1. Cue 5 lost 6 points",
      "   6  Spot  swirl narrowed to 80%",
    ])
    expect saved_heads()[3] == HeadValues { pan: 520, tilt: 180, effect: none }
    expect saved_heads()[4]
      == HeadValues { pan: 520, tilt: 180, effect: Motion { ..full_swirl, pan_swing: 20 } }
  })
}
