import ./color { Rgb }
import ./samples { band_lamp, blue, club, cue, par, white }
import ./show { Change, Preset }

test "cues are ranked by their lamps' losses, ties keep their order, and whole cues are left out" {
  cues = [
    cue(1, [(0, Change { level: 100 })]),
    cue(2, [(0, Change { color: blue })]),
    cue(3, [(1, Change { level: 50 })]),
    cue(4, [(1, Change { level: 0 })]),
    cue(5, [], blackout: true),
  ]

  show = Show { stage: club, lamps: [band_lamp("A", 0), band_lamp("B", 300)], cues }
  rig = Rig { stage: club, lamps: [par("P", 0)] }
  ranked = rank(show, rig, transfer.transfer(show, rig))
  expect ranked.map(loss => (loss.cue, loss.points)) == [(2, 82), (1, 32), (3, 32)]
  expect ranked[0].lamps == [
    LampLoss { band_lamp: 1, points: 50, losses: [Loss { cause: :missing, points: 50 }] },
    LampLoss {
      band_lamp: 0,
      points: 32,
      losses: [Loss { cause: :wrong_color(white.rgb), points: 32 }],
    },
  ]
}

test "a faint wash that's slightly off ranks below a lamp that's missing" {
  ivory = Preset { name: "ivory", rgb: Rgb { red: 255, green: 244, blue: 232 } }
  glow = List.filled_by(12, lamp => (lamp, Change { level: 5, color: ivory }))
  cues = [cue(1, glow), cue(2, [], blackout: true), cue(3, [(12, Change { level: 10 })])]

  // The last lamp is too far away for any of the festival's.
  lamps = List.filled(12, band_lamp("Wash", 0)) + [band_lamp("Side", 900)]
  show = Show { stage: club, lamps, cues }
  rig = Rig { stage: club, lamps: List.filled(12, par("P", 0)) }
  expect rank(show, rig, transfer.transfer(show, rig)).map(loss => loss.cue) == [2, 0]
}
