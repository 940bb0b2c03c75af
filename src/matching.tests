import ./brute_force { best_total }
import ./head { Axis, Head }
import ./samples {
  Kind, Offer, Parts, Request, Rival, blue, club, dark, drums, lit, mover, par, part_at, plain_head,
  plan_of, rig_of, show_of, swirl,
}
import ./stage { Point, Stage }
import ./tally { plain_saving }

// Matches parts, each given by its place on the truss and its looks, with these lamps.
fn matched(parts: [(i32, List<Look>)], lamps: List<Lamp>, stage: Stage = club) -> List<Size?> {
  show = Show { stage: club, parts: parts.map(part => part_at("band", part.0)), cues: [] }
  choose_stand_ins(show, parts.map(part => part.1), Rig { stage, lamps }, Plan {})
    .map(duty => duty.part())
}

test "lamps are matched by their place on the stage, whatever its size" {
  wide = Stage { ..club, width: 2400 }
  lamps = [mover("right", 900), mover("near", -300), mover("left", -900)]
  expect matched([(-300, [lit]), (300, [lit])], lamps, wide) == [1, none, 0]
}

test "a row that has to shift keeps its order" {
  parts: List<(i32, List<Look>)> = [(0, [lit]), (100, [lit]), (200, [lit])]
  expect matched(parts, [mover("A", 100), mover("B", 200), mover("C", 300)]) == [0, 1, 2]
}

test "the able lamp goes to the part that needs it, though another is nearer" {
  wants =
    each(Look { ..lit, effect: swirl }, Look { ..lit, spot: drums }, Look { ..lit, color: blue })
  expect matched([(-100, [lit]), (100, [wants])], [mover("M", -100), par("P", 100)]) == [1, 0]
}

test "one effect in a long show still earns a moving lamp" {
  looks = List.filled(200, lit) + [Look { ..lit, effect: swirl }]
  expect matched([(0, looks)], [par("P", 0), mover("M", 200)]) == [none, 0]
}

test "one effect doesn't leave a part dark when a poor fixed lamp is all there is" {
  poor = Look { ..lit, color: blue, spot: drums }
  expect matched([(0, List.filled(200, poor) + [Look { ..poor, effect: swirl }])], [par("P", 0)])
    == [0]
}

test "an effect gets the head that has room to run it, though one that hasn't is nearer" {
  // The singer is at the very end of this head's tilt.
  head = Head { ..plain_head, tilt: Axis { degrees: 90, max: 90 } }
  lamps = [Lamp { ..mover("Stiff", 0), beam: :moving(head) }, mover("Wide", 20)]
  expect matched([(0, [Look { ..lit, effect: swirl }])], lamps) == [none, 0]
}

test "a part with low levels gets the lamp that can dim" {
  switched = Lamp { ..par("S", 0), dimmer: 1 }
  expect matched([(0, [Look { ..lit, level: 60 }])], [switched, par("P", 100)]) == [none, 0]
}

test "when lamps are short, the part that's used most gets one" {
  expect matched([(0, [lit, dark, dark]), (100, [lit, lit, lit])], [mover("M", 0)]) == [1]
}

test "a part that's never lit takes no stand-in" {
  expect matched([(0, [dark])], [mover("M", 0)]) == [none]
}

test "a lamp that would do more harm than good isn't used" {
  blinder = Lamp { ..par("B", 0), beam: :fixed(Point { x: 0, y: 2000, z: 400 }) }
  expect matched([(0, [lit])], [blinder, mover("far", 900)]) == [none, none]
}

type LowLevel = Int where 1 <= it <= 49

test "a lamp that only switches is used just when it saves something" (
  pairs: List<(LowLevel, LowLevel)>,
) {
  // It breaks even on any three levels that add up to 100.
  extra = each(0, 1)
  var levels: List<Int> = [30, 30, 40 + extra]
  for (first, second) in pairs { levels += [Int(first), Int(second), 100 - first - second] }
  looks = levels.map(level => Look { ..lit, level })
  expect matched([(0, looks)], [Kind.switched.lamp(0)]).has(0) == (extra > 0)
}

test "a lamp is used just when it's under a whole stage away, wherever it is" (
  x: i16,
  requests: List<Request>,
) {
  // The lamp is out of place by 1/3, 2/3 and 2/3 of the stage, or by a centimeter less.
  stage = Stage { width: 900, depth: 900, height: 900 }
  nearer: i32 = each(0, 1)
  at = Point { x: i32(x) + 300 - nearer, y: 1000, z: 1000 }
  rig = Rig { stage, lamps: [Lamp { ..par("P", 0), at, dimmer: 25_500, color: :rgb(255) }] }
  show = Show { stage, parts: [part_at("band", x)], cues: [] }
  looks = [lit] + requests.map(request => Look { ..request.look(), spot: lit.spot, effect: none })
  expect choose_stand_ins(show, [looks], rig, Plan {}).has(:spare) == (nearer == 0)
}

test "the order of the cues doesn't change who plays what" (
  levels: List<LowLevel>,
  kinds: [Kind; 2],
) {
  // The three parts tie for the two lamps.
  looks = levels.map(level => Look { ..lit, level: 2 * level })
  parts: List<(i32, List<Look>)> = [
    (0, looks),
    (0, looks.reversed()),
    (0, looks.sorted_by(look => look.level)),
  ]
  lamps = kinds.map(kind => kind.lamp(80))
  expect matched(parts, lamps) == matched(parts.map(((x, part)) => (x, part.reversed())), lamps)
}

test "of two lamps that save as much, it doesn't matter how their losses are made up" (
  level: LowLevel,
) {
  // Both of the second part's lamps are a third of the stage out of place, as the first's is.
  stage = Stage { width: 900, depth: 900, height: 900 }
  show = Show { stage, parts: [part_at("far", 5000), part_at("band", 0)], cues: [] }
  tracks: List<List<Look>> = [[Look { ..lit, level: 2 * level }], [Look { ..lit, level }]]
  beside = Lamp { ..par("P", 300), dimmer: 100 }
  askew = Lamp { ..beside, at: Point { x: 100, y: 600, z: 600 } }
  far = Lamp { ..par("P", 5300), dimmer: 100 }
  expect choose_stand_ins(show, tracks, Rig { stage, lamps: [far, beside, askew] }, Plan {})
    == choose_stand_ins(show, tracks, Rig { stage, lamps: [far, askew, beside] }, Plan {})
}

test "either rig may be empty" {
  expect matched([], [mover("M", 0)]) == [none]
  expect matched([(0, [lit])], []) == []
}

test "a lamp isn't doubled, though two would suit its part equally" {
  expect matched([(0, [lit])], [mover("M", 0), mover("N", 0)]).count(part => part == 0) == 1
}

fn has_lit_effect(looks: [Look]) -> Bool {
  looks.any(look => tally.share(look) > 0.0 and look.effect is not none)
}

type Offers = List<(i8, Kind)> where it.size <= 4

// Every way to give each of these many lamps one of the parts or none, with no part given twice.
fn every_choice(lamps: Int, parts: Size) -> List<List<Size?>> {
  if lamps == 0 { return [[]] }
  var choices = List<List<Size?>>()
  for earlier in every_choice(lamps - 1, parts) {
    choices.push(earlier + [none])
    for part in 0..parts {
      if not earlier.has(part) { choices.push(earlier + [part]) }
    }
  }

  choices
}

fn total_saving(savings: [List<F64>], choice: [Size?]) -> F64 {
  var total = 0.0
  for at, pair in choice {
    if pair is some(part) { total += savings[at][part] }
  }

  total
}

// Checks the stand-ins against both rounds, tried by brute force. Any of the choices that tie in
// the first round may be the one whose moving lamps were kept.
fn expect_best_choice(placed: [(i32, List<Look>)], lamps: List<Lamp>) {
  // The festival's stage is twice as wide as the club's 800 cm.
  savings = lamps.map(lamp => placed.map(((x, looks)) => {
    plain_saving(looks, lamp, (F64(x) / 800.0 - F64(lamp.at.x) / 1600.0).abs())
  }))

  chosen = matched(placed, lamps, Stage { ..club, width: 1600 })
  for at, pair in chosen {
    if pair is some(part) { expect savings[at][part] > 0.0 }
  }

  has_effect = placed.map(part => has_lit_effect(part.1))
  discounted = List.filled_by(lamps.size, at => List.filled_by(placed.size, part => {
    savings[at][part] * (if has_effect[part] and lamps[at].beam is :fixed(_) { 0.7 } else { 1.0 })
  }))

  choices = every_choice(lamps.size, placed.size)
  best_discounted = best_total(discounted, [])
  expect choices.any(first => {
    if total_saving(discounted, first) < best_discounted - 1e-4 { return false }
    kept = List
      .filled_by(lamps.size, at => at)
      .filter(at => lamps[at].beam is :moving(_) and first[at] is some(part) and has_effect[part])
    allowed = choices.filter(choice => kept.all(at => choice[at] == first[at]))
    allowed.has(chosen)
      and allowed.all(
        choice => total_saving(savings, choice) < total_saving(savings, chosen) + 1e-4
      )
  })
}

test "effects win their moving lamps at a discount, and then no other choice saves more points" (
  parts: Parts,
  offers: Offers,
) {
  placed = parts.map(((x, requests)) => (3 * i32(x), requests.map(request => request.look())))
  expect_best_choice(placed, offers.map(((x, kind)) => kind.lamp(6 * i32(x))))
}

test "apart from the effects that won moving lamps, no other choice saves more points" (
  rivals: [Rival; 4],
  offers: Offers,
) {
  placed = rivals.map(rival => (i32(rival.x), rival.looks()))
  lamps = offers.map(((x, kind)) => kind.lamp(i32(x)))

  var other_savings = List<List<F64>>(), winners = List<Int>(), total = 0.0
  for at, pair in matched(placed, lamps) {
    lamp = lamps[at]
    if pair is some(part) and lamp.beam is :moving(_) and has_lit_effect(placed[part].1) {
      winners.push(part)
      continue
    }

    savings =
      placed.map(((x, looks)) => plain_saving(looks, lamp, F64(x - lamp.at.x).abs() / 800.0))
    if pair is some(part) { total += savings[part] }
    other_savings.push(savings)
  }

  expect (total - best_total(other_savings, winners)).abs() < 1e-4
}

test "both rounds are right for parts that are close rivals" (rivals: [Rival; 4], offers: Offers) {
  placed = rivals.map(rival => (i32(rival.x), rival.looks()))
  expect_best_choice(placed, offers.map(((x, kind)) => kind.lamp(2 * i32(x))))
}

test "a plan is obeyed, and the rest are matched as if its parts and lamps weren't there" (
  rivals: [Rival; 5],
  is_pinned: [Bool; 5],
  offers: [Offer; 8],
) {
  plan = plan_of(is_pinned, offers)
  var expected = List<Duty?>.filled(offers.size, none)
  for lamp in plan.barred { expected[lamp] = :barred }
  for pin in plan.pins {
    for at, lamp in pin.on {
      expected[lamp] = if at == 0 { :stand_in(pin.part) } else { :double(pin.part) }
    }
  }

  parts = positions(rivals.size).filter(part => not is_pinned[part])
  lamps = positions(offers.size).filter(lamp => expected[lamp] is none)
  rest = matched(
    parts.map(part => (rivals[part].place(), rivals[part].looks())),
    lamps.map(lamp => offers[lamp].lamp()),
  )

  for at, pair in rest {
    expected[lamps[at]] = if pair is some(part) { :stand_in(parts[part]) } else { :spare }
  }

  tracks = rivals.map(rival => rival.looks())
  expect choose_stand_ins(show_of(rivals), tracks, rig_of(offers), plan)
    == expected.filter_map(duty => duty)
}
