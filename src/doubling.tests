import ./rig { Lamp }
import ./samples { Offer, Rival, cube, lit, par, part_at, plan_of, rig_of, show_of, swirl }
import ./stage { Point }
import ./tally { plain_saving }

// What a lamp costs for a part, in hundredths of a point, from the tally of each cue.
fn plain_cost(rival: Rival, lamp: Lamp) -> Int {
  brightness = rival.looks().sum(look => tally.share(look))
  saved = plain_saving(rival.looks(), lamp, F64(rival.place() - lamp.at.x).abs() / 800.0)
  billionths = (1e9 * (100.0 - saved / brightness)).round().to_int() else panic("it's lit")
  (billionths + 5_000_000) / 10_000_000
}

test "each spare doubles the first of the cheapest parts that it may, and nothing else changes" (
  rivals: [Rival; 3],
  is_pinned: [Bool; 3],
  offers: [Offer; 12],
  fill: Fill,
) {
  plan = plan_of(is_pinned, offers)
  (show, rig, tracks) = (show_of(rivals), rig_of(offers), rivals.map(rival => rival.looks()))
  var duties = matching.choose_stand_ins(show, tracks, rig, plan)
  var expected = copy duties
  spares = positions(offers.size).filter(at => expected[at] is :spare)
  for at in spares {
    var least = 100 * fill + 1
    for part, rival in rivals {
      if is_pinned[part] or not expected.has(:stand_in(part)) { continue }
      cost = plain_cost(rival, offers[at].lamp())
      if cost < least {
        least = cost
        expected[at] = :double(part)
      }
    }
  }

  add_doubles(edit duties, show, tracks, rig, plan, fill)
  expect duties == expected
}

// What a spare at this place does, when the parts along the truss have perfect stand-ins.
fn spare_duty(parts: [(i32, List<Look>)], at: Point, fill: Fill) -> Duty {
  show = Show { stage: cube, parts: parts.map(part => part_at("band", part.0)), cues: [] }
  rig = Rig {
    stage: cube,
    lamps: parts.map(part => par("P", part.0)) + [Lamp { ..par("S", 0), at, dimmer: 100 }],
  }

  var duties = List.filled_by(parts.size, part => Duty.stand_in(part)) + [Duty.spare]
  add_doubles(edit duties, show, parts.map(part => part.1), rig, Plan {}, fill)
  duties[parts.size]
}

test "a cost is rounded to the nearest hundredth, and a half goes up" {
  looks = List.filled(each(1, 3, 7, 1000), Look { ..lit, level: each(100, 70, 33, 1) })
  (x, fill) = each((0, 0), (100, 1), (300, 9), (700, 49), (900, 81))

  // These are out of place by 0.0049 and 0.005 of a point more than the limit.
  expect spare_duty([(0, looks)], Point { x: i32(x), y: 407, z: 400 }, fill) == :double(0)
  expect spare_duty([(0, looks)], Point { x: i32(x), y: 407, z: 401 }, fill) == :spare
}

test "costs that round to the same hundredth tie, and the first part gets the double" {
  parts: List<(i32, List<Look>)> = [(6, [lit]), (0, [lit])]
  expect spare_duty(parts, Point { x: 0, y: 400, z: 400 }, 5) == :double(0)
  expect spare_duty(parts, Point { x: -2, y: 400, z: 400 }, 5) == :double(1)
}

test "a fixed spare pays just its 30 points for an effect" {
  parts: List<(i32, List<Look>)> = [(0, [Look { ..lit, effect: swirl }])]
  expect spare_duty(parts, Point { x: 0, y: 400, z: 400 }, 30) == :double(0)
  expect spare_duty(parts, Point { x: 0, y: 400, z: 400 }, 29) == :spare
}

test "a spare that's very far away stays dark" {
  expect spare_duty([(0, [lit])], Point { x: i32.max_value(), y: 0, z: 0 }, 99) == :spare
}
