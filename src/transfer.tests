import ./plan { Least }
import ./report
import ./samples {
  Offer, Request, black, blue, club, cue, drums, mover, par, part_at, plan_of, red, rig_of, singer,
  solo, swirl,
}
import ./show { Change, Cue, Effect, Percent, Preset }

test "an effect on a fixed lamp is listed in every cue that inherits it, even a dark one" {
  show = solo([
    Change { level: 100 },
    Change { effect: :start(swirl) },
    Change { level: 0 },
    Change { level: 100, effect: :stop },
  ])

  expect Transfer.of(show, Rig { stage: club, lamps: [par("P", 0)] }).roles
    == [Role { duty: :stand_in(0), troubles: [none, :stilled, :stilled, none] }]

  expect Transfer.of(show, Rig { stage: club, lamps: [par("P", 0), mover("M", 0)] }).roles == [
    Role { duty: :spare, troubles: [] },
    Role { duty: :stand_in(0), troubles: [none, none, none, none] },
  ]
}

test "an effect on a moving lamp is listed in the cues where it's lit and keeps under 75%" {
  // The singer leaves 90° of tilt, which is 75% of 120° and 74% of 121°.
  show = solo([
    Change { level: 100, effect: :start(Effect { ..swirl, tilt: 120 }) },
    Change { effect: :start(Effect { ..swirl, tilt: 121 }) },
    Change { level: 0 },
    Change { level: 1 },
    Change { color: black },
    Change { color: red, spot: drums },
  ])

  expect Transfer.of(show, Rig { stage: club, lamps: [mover("M", 0)] }).roles
    == [Role { duty: :stand_in(0), troubles: [none, :narrowed, none, :narrowed, none, none] }]
}

// Few choices, so that generated cues often change the same setting of the same part.
type Edit = level(Percent) | red | blue | black | at_singer | at_drums | swirl | still
type Step { part: Bool, change: Edit, is_blackout: Bool }

fn Edit.change(self) -> Change {
  match self {
    :level(level) => Change { level }
    :red => Change { color: red }
    :blue => Change { color: blue }
    :black => Change { color: black }
    :at_singer => Change { spot: singer }
    :at_drums => Change { spot: drums }
    :swirl => Change { effect: :start(swirl) }
    :still => Change { effect: :stop }
  }
}

// What a part is doing after these steps, found by searching back for each setting's last change.
// It's the level, the red, the blue, the tilt and whether an effect runs.
fn model(steps: [Step], part: Bool, least: Int) -> (Int, Int, Int, Int, Bool) {
  own = steps.filter(step => step.part == part).map(step => step.change)
  color = own.last_where(change => change is :red | :blue | :black)
  hue = own.last_where(change => change is :red | :blue)
  spot = own.last_where(change => change is :at_singer | :at_drums)
  effect = own.last_where(change => change is :swirl | :still)
  leveled =
    steps.last_where(step => step.is_blackout or (step.part == part and step.change is :level(_)))
  level = if leveled is some(step) and not step.is_blackout and step.change is :level(set) {
    Int(set)
  } else {
    0
  }

  is_raised = level < least and not steps[steps.size - 1].is_blackout
  (
    if color is some(:black) { 0 } else if is_raised { least } else { level },
    if hue is some(:blue) { 0 } else { 255 },
    if hue is some(:red) { 0 } else { 255 },
    if spot is some(:at_drums) { 0 } else { 45 },
    effect is some(:swirl),
  )
}

fn expect_model(steps: [Step], plan: Plan) {
  // Both parts hang over the drums. The first cue lights them, so that both get a stand-in.
  opening = [false, true].map(part => Step { part, change: :level(100), is_blackout: false })
  all_steps = opening + steps
  var cues = List<Cue>()
  for at, step in all_steps {
    cues.push(cue(at, [(if step.part { 1 } else { 0 }, step.change.change())], step.is_blackout))
  }

  show = Show { stage: club, parts: [part_at("A", 0), part_at("B", 0)], cues }
  lamps = [Lamp { ..mover("M", 0), dimmer: 100 }, Lamp { ..mover("N", 0), dimmer: 100 }]
  transfer = Transfer.of(show, Rig { stage: club, lamps }, plan)
  expect Set.of(transfer.roles.filter_map(role => role.part())).size == 2

  for at, scene in transfer.scenes {
    for lamp, values in scene.lamps {
      :rgb(mix) = values.color else panic("these lamps mix")
      head = values.head else panic("these lamps move")
      part = transfer.roles[lamp].part()
      least = plan.least.filter(entry => part == entry.part).sum(entry => Int(entry.level))
      expect (values.dimmer, mix.red, mix.blue, head.tilt - 135, head.effect is not none)
        == model(all_steps[..at + 1], part == 1, least)
    }
  }
}

test "able lamps in the same places show just what a plain model says" (steps: List<Step>) {
  expect_model(steps, Plan {})
}

test "with least levels, they still show what the plain model says" (
  steps: List<Step>,
  level: Percent,
  other_level: Percent?,
) {
  var least: List<Least> = [Least { part: 1, level }]
  if other_level is some(other) { least.push(Least { part: 0, level: other }) }
  expect_model(steps, Plan { least })
}

test "a blackout is dark whatever the least level, and the next cue is raised again" {
  cues = [
    cue(1, [], blackout: true),
    cue(2, [(0, Change { level: 80 })]),
    cue(3, [], blackout: true),
    cue(4, []),
  ]

  show = Show { stage: club, parts: [part_at("Key", 0)], cues }
  rig = Rig { stage: club, lamps: [Lamp { ..par("P", 0), dimmer: 100 }] }
  transfer = Transfer.of(show, rig, Plan { least: [Least { part: 0, level: 30 }] })
  expect transfer.scenes.map(scene => scene.lamps[0].dimmer) == [0, 80, 0, 30]
}

// What the band did before there were least levels: a copy of the show, with each cue edited.
fn edited_by_hand(show: Show, levels: [Percent?]) -> Show {
  var edited = show
  for part, given in levels {
    least = given else continue
    var level: Percent = 0
    for edit cue in edited.cues {
      edit change = cue.changes.get_or_insert(part, Change {})
      level = if cue.heading.blackout { 0 } else { change.level else level }
      if not cue.heading.blackout {
        change.level = if level < least { least } else { level }
      }
    }
  }

  edited
}

// A cue that gives one of three parts a new look, and may leave its level as it was. One `pause`
// in four makes it a blackout.
type Call { part: u8, request: Request, sets_level: Bool, pause: u8 }

fn trio(calls: [Call]) -> Show {
  cues = List.filled_by(calls.size, at => {
    call = calls[at]
    is_blackout = call.pause % 4 == 3
    var change = call.request.change()
    if is_blackout or not call.sets_level { change.level = none }
    cue(at, [(Int(call.part) % 3, change)], is_blackout)
  })

  Show { stage: club, parts: [part_at("A", -100), part_at("B", 0), part_at("C", 100)], cues }
}

test "least levels give the same report and scenes as editing every cue by hand" (
  calls: List<Call>,
  levels: [Percent?; 3],
  is_pinned: [Bool; 3],
  offers: [Offer; 6],
  fill: Fill?,
) {
  show = trio(calls)
  rig = rig_of(offers)
  without = plan_of(is_pinned, offers)
  var plan = copy without
  for part, given in reverse levels {
    if given is some(level) { plan.least.push(Least { part, level }) }
  }

  edited = edited_by_hand(show, levels)
  raised = Transfer.of(show, rig, plan, fill)
  expected = Transfer.of(edited, rig, without, fill)
  expect raised.scenes == expected.scenes
  expect report.write(show, rig, raised, calls.size)
    == report.write(edited, rig, expected, calls.size)
}

test "least levels of 0 change nothing in a transfer" (
  calls: List<Call>,
  is_pinned: [Bool; 3],
  offers: [Offer; 6],
  fill: Fill?,
) {
  show = trio(calls)
  rig = rig_of(offers)
  without = plan_of(is_pinned, offers)
  least = List.filled_by(3, part => Least { part, level: 0 })
  expect Transfer.of(show, rig, Plan { ..without, least }, fill)
    == Transfer.of(show, rig, without, fill)
}
