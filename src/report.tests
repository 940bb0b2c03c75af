import ./plan { Pin }
import ./rig { Lamp }
import ./samples { black, blue, club, cube, cue, dark, drums, mover, par, part_at, solo, swirl }
import ./show { Change, Effect, Preset }
import ./stage { Point }

fn report_on(show: Show, lamps: List<Lamp>, top: Size = 10) -> Text {
  rig = Rig { stage: club, lamps }
  write(show, rig, Transfer.of(show, rig), top)
}

test "a show that loses nothing says so" {
  expect report_on(solo([Change { level: 100 }]), [mover("M", 0), par("P", 300)]) == """
    Stand-ins
      Solo     on M
      (spare)  P stays dark

    Moving effects on fixed lamps
      None.

    Cues that lost the most
      None.

    """
}

test "the worst cues are explained part by part" {
  cues = [
    cue(1, [(0, Change { level: 100 })]),
    cue(2, [
      (0, Change { color: blue, spot: drums, effect: :start(swirl) }),
      (1, Change { level: 5 }),
    ]),
  ]

  parts = [part_at("Key", 0), part_at("Side", 300), part_at("Idle", -300)]
  expect report_on(Show { stage: club, parts, cues }, [par("P", 80)], top: 1) == """
    Stand-ins
      Key   on P
      Side  has no stand-in
      Idle  is never lit

    Moving effects on fixed lamps
      Key on P  can't run swirl in cue 2

    Cues that lost the most
      1. Cue 2 lost 110 points
         105  Key   no swirl, 44° off drums, blue becomes #ffffff, 10% of the stage out of place
           5  Side  no stand-in
      Not shown: 1 cue that lost something.

    """
}

test "every effect on a fixed lamp is reported, however short the ranking is" {
  show = solo([
    Change { level: 100, effect: :start(swirl) },
    Change { level: 0 },
    Change {},
    Change { effect: :start(Effect { ..swirl, name: "wave" }) },
    Change { effect: :stop },
    Change { effect: :start(swirl) },
  ])

  expect report_on(show, [par("P", 0)], top: 0).contains("""
    Moving effects on fixed lamps
      Solo on P  can't run swirl in cues 1 to 3, 6
      Solo on P  can't run wave in cue 4

    """)
}

test "narrowed effects are in the festival's order, and line up by themselves" {
  wave = Effect { ..swirl, name: "wave", tilt: 200 }
  sweep = Effect { ..swirl, name: "sweep", pan: 360 }
  waving = Change { level: 100, effect: :start(wave) }
  cues = [
    cue(1, [(0, waving), (1, waving), (2, waving)]),
    cue(2, [(0, Change { effect: :start(sweep) }), (1, Change { effect: :start(swirl) })]),
    cue(3, [(0, waving)]),
  ]

  parts = [part_at("A", -100), part_at("Side", 0), part_at("Far away", 900)]
  festival = [mover("Middle", 0), mover("Left", -100), par("Right", 900)]
  expect report_on(Show { stage: club, parts, cues }, festival, top: 0).contains("""
    Moving effects on fixed lamps
      Far away on Right  can't run wave in cues 1 to 3

    Effects narrowed below 75%
      Side on Middle  wave narrowed in cue 1
      A on Left       wave narrowed in cues 1, 3
      A on Left       sweep narrowed in cue 2

    Cues that lost the most

    """)
}

test "points are rounded for the report, but a loss is never shown as 0" {
  for (level, total, row) in [(1, "<1 point", "<1"), (4, "1 point", "1"), (5, "2 points", "2")] {
    report = report_on(solo([Change { level, effect: :start(swirl) }]), [
      Lamp { ..par("P", 0), dimmer: 100 },
    ])
    expect report.ends_with("Cue 1 lost {total}\n     {row}  Solo  no swirl\n")
  }
}

test "points that tie with a whole or a half are printed as that is" {
  expect points_text(one_point - 1) == "1" and points_text(5 * one_point / 2 - 1) == "3"
  expect points_text(one_point - 1_000_000) == "<1"
  expect points_text(5 * one_point / 2 - 1_000_000) == "2"
}

type Coordinate = i32 where -1_000_000_000 <= it <= 1_000_000_000
type Stride = i32 where 25 <= it <= 200_000_000

test "a place is reported by its distance alone" (x: Coordinate, y: Coordinate, stride: Stride) {
  var show = Show { ..solo([Change { level: 100 }]), stage: cube }
  show.parts[0].at = Point { x, y, z: 400 }
  lamp = Lamp { ..par("P", 0), at: Point { x: x + 3 * stride, y: y - 4 * stride, z: 400 } }
  rig = Rig { stage: cube, lamps: [lamp] }
  transfer = Transfer.of(show, rig, Plan { pins: [Pin { part: 0, on: [0] }] })

  // It's five strides away.
  (lost, percent) = ((Int(stride) * stride + 200) / 400, (stride + 1) / 2)
  expect write(show, rig, transfer, 1)
    .ends_with(" {lost}  Solo  {percent}% of the stage out of place\n")
}

test "the other kinds of loss are worded too" {
  expect describe(:wrong_level(100), dark) == "burns at 100%"
  expect describe(:effect_narrowed(40), Look { ..dark, effect: swirl }) == "swirl narrowed to 40%"
}

test "a name can't control the terminal" {
  var show = solo([Change { level: 100 }])
  show.cues[0].heading.name = "\u{1b}[2J"
  show.parts[0].name = "\u{1b}[2J"
  expect not report_on(show, []).contains("\u{1b}")
}

test "warnings line up on the screen, and a name can't break or forge one" {
  wave = Effect { ..swirl, name: "wa\nve" }
  changes = [
    (0, Change { level: 100, effect: :start(swirl) }),
    (1, Change { level: 100, effect: :start(wave) }),
  ]

  parts = [part_at("照明", -100), part_at("\u{200f}Side\tlight", 100)]
  show = Show { stage: club, parts, cues: [cue(7, changes)] }
  expect report_on(show, [par("Right", 100), par("Left", -100)]).contains("""
    Moving effects on fixed lamps
      Side\u{fffd}light on Right  can't run wa\u{fffd}ve in cue 7
      照明 on Left         can't run swirl in cue 7

    """)
}

test "cues that are apart are still plural" {
  on = Change { level: 100, effect: :start(swirl) }
  expect report_on(solo([on, Change { effect: :stop }, on]), [par("P", 0)])
    .contains("can't run swirl in cues 1, 3\n")
}

test "a part that only ever shows black is never lit" {
  expect report_on(solo([Change { level: 100, color: black }]), [par("P", 0)])
    .contains("Solo     is never lit\n")
}
