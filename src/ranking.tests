import ./color { Rgb }
import ./plan { Pin, Plan }
import ./rig { Lamp }
import ./samples {
  Kind, Offer, Request, as_float, blue, club, cube, cue, mover, par, part_at, plan_of, rig_of, solo,
  swirl, white,
}
import ./show { Change, Look, Preset }
import ./stage { Point }
import ./tally

test "cues are ranked by their parts' losses, ties keep their order, and whole cues are left out" {
  cues = [
    cue(1, [(0, Change { level: 100 })]),
    cue(2, [(0, Change { color: blue })]),
    cue(3, [(1, Change { level: 50 })]),
    cue(4, [(1, Change { level: 0 })]),
    cue(5, [], blackout: true),
  ]

  show = Show { stage: club, parts: [part_at("A", 0), part_at("B", 300)], cues }
  rig = Rig { stage: club, lamps: [par("P", 0)] }
  ranked = rank(show, rig, Transfer.of(show, rig))
  expect ranked.map(loss => (loss.cue, loss.points)) == [
    (2, 81_550 * one_point / 1000),
    (1, 31_550 * one_point / 1000),
    (3, 31_550 * one_point / 1000),
  ]
  expect ranked[0].parts == [
    PartLoss {
      part: 1,
      lamp: none,
      points: 50 * one_point,
      losses: [Loss { cause: :missing, points: 50 * one_point }],
    },
    PartLoss {
      part: 0,
      lamp: 0,
      points: 31_550 * one_point / 1000,
      losses: [Loss { cause: :wrong_color(white.rgb), points: 31_550 * one_point / 1000 }],
    },
  ]
}

test "a faint wash that's slightly off ranks below a part with no stand-in" {
  ivory = Preset { name: "ivory", rgb: Rgb { red: 255, green: 244, blue: 232 } }
  glow = List.filled_by(12, part => (part, Change { level: 5, color: ivory }))
  cues = [cue(1, glow), cue(2, [], blackout: true), cue(3, [(12, Change { level: 10 })])]

  // The last part is too far away for any lamp.
  parts = List.filled(12, part_at("Wash", 0)) + [part_at("Side", 900)]
  show = Show { stage: club, parts, cues }
  rig = Rig { stage: club, lamps: List.filled(12, par("P", 0)) }
  expect rank(show, rig, Transfer.of(show, rig)).map(loss => loss.cue) == [2, 0]
}

// What a cue lost by README.md's table.
fn plain_points(show: Show, rig: Rig, transfer: Transfer, cue: Int) -> F64 {
  var points = 0.0
  for part, looks in transfer.tracks {
    var on_each = List<F64>()
    for at, lamp in rig.lamps {
      if transfer.roles[at].part() != part { continue }
      displacement = F64(show.parts[part].at.x - lamp.at.x).abs() / 800.0
      entries = tally.entries(looks[cue], lamp, transfer.scenes[cue].lamps[at], displacement)
      on_each.push(entries.filter(entry => entry.size > 0.5 - 1e-6).sum(entry => entry.points))
    }

    points += on_each.max() else (100.0 * tally.share(looks[cue]))
  }

  points
}

fn expect_plain_ranking(steps: [(u8, Request)], rig: Rig, plan: Plan) {
  parts = List.filled_by(4, at => part_at("B", i32(100 * at - 150)))
  cues = steps.map(((part, request)) => cue(0, [(Int(part) % parts.size, request.change())]))
  show = Show { stage: club, parts, cues }
  transfer = Transfer.of(show, rig, plan)
  points = List.filled_by(cues.size, at => plain_points(show, rig, transfer, at))
  ranked = rank(show, rig, transfer)
  for at in 0..cues.size {
    expect ranked.any(lost => lost.cue == at) == (points[at] > 0.0)
  }

  for lost in ranked {
    expect (as_float(lost.points) - points[lost.cue]).abs() < 1e-9
  }

  for at in 1..ranked.size {
    expect points[ranked[at - 1].cue] >= points[ranked[at].cue] - 1e-6
  }
}

type Offers = List<(i8, Kind)> where it.size <= 5

test "a cue is ranked just when it lost something, and never above one that lost more" (
  offers: Offers,
  steps: List<(u8, Request)>,
) {
  rig = Rig { stage: club, lamps: offers.map(((x, kind)) => kind.lamp(3 * i32(x))) }
  expect_plain_ranking(steps, rig, Plan {})
}

test "a part with doubles loses what its worst lamp does" (
  offers: [Offer; 7],
  is_pinned: [Bool; 4],
  steps: List<(u8, Request)>,
) {
  rig = rig_of(offers)
  expect_plain_ranking(steps, rig, plan_of(is_pinned, offers))
}

test "of the lamps that tie for the worst, the first in the rig is named" {
  show = solo([Change { level: 100 }])
  rig = Rig { stage: club, lamps: [par("P", 80), par("Q", 160), par("R", -160)] }
  on: List<Size> = each([0, 1, 2], [1, 2, 0], [2, 1, 0])
  transfer = Transfer.of(show, rig, Plan { pins: [Pin { part: 0, on }] })
  expect rank(show, rig, transfer)[0].parts.map(part_loss => part_loss.lamp) == [1]
}

type Tenths = Int where 0 <= it <= 4
type Peak = u8 where it > 0
type LitLevel = Int where 1 <= it <= 100

fn green(peak: Peak) -> Preset {
  Preset { name: "green", rgb: Rgb { red: 0, green: peak, blue: 0 } }
}

test "cues that lose as much keep their order, however it's shared among their parts" (
  levels: List<[Tenths; 4]>,
  peak: Peak,
) {
  cues = levels.map(tenths => {
    cue(
      0,
      List.filled_by(4, part => (part, Change { level: 10 * tenths[part], color: green(peak) })),
    )
  })

  show = Show { stage: club, parts: List.filled(4, part_at("B", 0)), cues }
  rig = Rig { stage: club, lamps: [] }
  totals = levels.map(tenths => tenths.sum(level => Int(level)))
  lit = List.filled_by(cues.size, at => at).filter(at => totals[at] > 0)
  expect rank(show, rig, Transfer.of(show, rig)).map(lost => lost.cue)
    == lit.sorted_by(at => (-totals[at], at))
}

// Each of these loses 34 points on a swirl: for its place, and 30 of them if it can't move.
table Equivalent | x: i32 | y: i32 | moves: Bool {
  wide_mover     | 500    | 700    | true
  deep_mover     | -300   | -100   | true
  wide_par       | 200    | 400    | false
  deep_par       | 0      | 200    | false
}

fn Equivalent.lamp(self) -> Lamp {
  lamp = if @moves { mover("M", 0) } else { par("P", 0) }
  Lamp { ..lamp, at: Point { x: @x, y: @y, z: 400 }, color: :rgb(255) }
}

test "lamps and parts that lose as much keep their order, however it's shared among causes" (
  kinds: [Equivalent; 6],
  level: LitLevel,
  peak: Peak,
) {
  change = Change { level, color: green(peak), effect: :start(swirl) }
  cues = [cue(1, List.filled_by(3, part => (part, change)))]
  show = Show { stage: cube, parts: List.filled(3, part_at("B", 0)), cues }
  rig = Rig { stage: cube, lamps: kinds.map(kind => kind.lamp()) }
  pins = List.filled_by(3, part => Pin { part: part, on: [part + 3, part] })
  ranked = rank(show, rig, Transfer.of(show, rig, Plan { pins }))
  expect ranked[0].parts.map(part_loss => part_loss.lamp) == [0, 1, 2]
}
