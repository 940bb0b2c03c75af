import ./samples { band_lamp, blue, club, cue, par, white }
import ./show { Change }

test "cues are ranked by their lamps' losses, ties keep their order, and whole cues are left out" {
  cues = [
    cue(1, [(0, Change { level: 100 })]),
    cue(2, [(0, Change { color: blue })]),
    cue(3, [(1, Change { level: 50 })]),
    cue(4, [(1, Change { level: 0 })]),
    cue(5, [], blackout: true),
  ]

  show = Show { stage: club, lamps: [band_lamp("A", 0), band_lamp("B", 300)], cues }
  rig = Rig { stage: club, lamps: [par("P", 0)] }
  ranked = rank(show, rig, transfer.transfer(show, rig))
  expect ranked.map(loss => (loss.cue, loss.points)) == [(2, 82), (1, 32), (3, 32)]
  expect ranked[0].lamps == [
    LampLoss { band_lamp: 1, points: 50, losses: [Loss { cause: :missing, points: 50 }] },
    LampLoss {
      band_lamp: 0,
      points: 32,
      losses: [Loss { cause: :wrong_color(white.rgb), points: 32 }],
    },
  ]
}
