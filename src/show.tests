import ./samples { blue, club, cue, dark, drums, part_at, red, solo, swirl }

test "each setting carries forward until a cue changes it" {
  show = solo([
    Change { level: 80, color: red },
    Change { spot: drums, effect: :start(swirl) },
    Change {},
    Change { color: blue, effect: :stop },
  ])

  swirling = Look { level: 80, color: red, spot: drums, effect: swirl }
  expect show.track(0) == [
    Look { ..dark, level: 80, color: red },
    swirling,
    swirling,
    Look { ..swirling, color: blue, effect: none },
  ]
}

test "a blackout takes every level to zero until it's set again, and keeps the rest" {
  cues = [
    cue(1, [(0, Change { level: 80, color: red }), (1, Change { level: 50 })]),
    cue(2, [], blackout: true),
    cue(3, [(0, Change { level: 30 })]),
  ]

  show = Show { stage: club, parts: [part_at("A", -100), part_at("B", 100)], cues }
  expect show.track(0).map(look => look.level) == [80, 0, 30]
  expect show.track(1).map(look => look.level) == [50, 0, 0]
  expect show.track(0).all(look => look.color == red)
}
