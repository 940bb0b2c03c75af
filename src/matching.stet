// Chooses which festival lamp stands in for each part, by position and ability, and
// which parts the spares double.
import ./color { Rgb }
import ./duty { Duty }
import ./head { Head, Pose }
import ./plan { Plan }
import ./points { Points, exceeds, one_point, rounded }
import ./rig { Lamp, Rig }
import ./scoring
import ./show { Brightness, Effect, Look, Show, full_brightness }
import ./solver { best_pairs, has_no_repeats }
import ./stage { Displacement, Point, degrees_off }

// While the moving lamps are being won, a part that has an effect counts only this share of what a
// fixed lamp saves, so that a show's one big sweep still earns it a moving lamp.
const fixed_lamp_discount = 0.7

// The most that a spare may cost, if it's to double a part.
pub type Fill = Int where 0 <= it <= 99

// What the show asks of a part. An ability that no lit cue uses isn't needed.
// Each weight is a brightness, summed over the cues. It's whole, so their order can't matter.
type Needs {
  weight: Int = 0,
  color_weights: Map<Rgb, Int> = Map(),
  spot_weights: Map<Point, Int> = Map(),
  cues_by_brightness: Map<Brightness, Int> = Map(),
  effect_weights: Map<(Point, Effect), Int> = Map(),  // By the spot that it runs around.
}

fn Needs.of(looks: [Look]) -> Needs {
  var needs = Needs {}
  for look in looks {
    weight = look.brightness()
    if weight == 0 { continue }
    needs.weight += weight
    needs.color_weights.get_or_insert(look.color.rgb, 0) += weight
    needs.spot_weights.get_or_insert(look.spot.at, 0) += weight
    needs.cues_by_brightness.increment(look.brightness())
    if look.effect is some(effect) {
      needs.effect_weights.get_or_insert((look.spot.at, effect), 0) += weight
    }
  }

  needs
}

fn Needs.has_effect(self) -> Bool { not @effect_weights.is_empty() }

// A festival lamp. The parts share their colors and spots, so each is only scored once.
type Candidate {
  lamp: read Lamp,
  color_points: Map<Rgb, Points> = Map(),
  spot_points: Map<Point, Points> = Map(),
  poses: Map<Point, Pose> = Map(),
}

// A head is judged as if it came to each spot from its home.
fn Candidate.pose(edit self, head: Head, spot: Point) -> Pose {
  target = @lamp.at.toward(spot)
  @poses.get_or_insert_by(spot, () => head.aim(target, head.home()))
}

fn Candidate.aim_points(edit self, spot: Point) -> Points {
  if @spot_points.get(spot) is some(points) { return points }

  lamp = @lamp
  beam = match lamp.beam {
    :fixed(focus) => lamp.at.toward(focus)
    :moving(head) => head.beam(@pose(head, spot))
  }

  points = scoring.aim(degrees_off(beam, lamp.at.toward(spot)))
  @spot_points[spot] = points
  points
}

fn Candidate.effect_points(edit self, spot: Point, effect: Effect) -> Points {
  :moving(head) = @lamp.beam else return scoring.lost_effect
  scoring.narrowed_effect(head.percent_kept_at(effect, @pose(head, spot)))
}

// The points that the part loses on this lamp over the whole show.
fn Candidate.points_lost(edit self, needs: Needs, place_points: Points) -> Points {
  lamp = @lamp
  var weighted = needs.weight * place_points
  for rgb, weight in needs.color_weights {
    weighted += weight
      * @color_points.get_or_insert_by(rgb, () => scoring.hue(rgb, lamp.color.nearest(rgb).shown))
  }

  for spot, weight in needs.spot_weights { weighted += weight * @aim_points(spot) }
  for (spot, effect), weight in needs.effect_weights {
    weighted += weight * @effect_points(spot, effect)
  }

  var lost = weighted / full_brightness
  for brightness, cues in needs.cues_by_brightness {
    lost += cues * scoring.level(brightness, lamp.dimmer)
  }

  lost
}

// The points that it saves over the whole show to use this lamp, or 0 if it's no better than none.
fn Candidate.saving(edit self, needs: Needs, displacement: Displacement) -> Points {
  // A lamp may be so far away that its points for a long show wouldn't fit.
  place_points = scoring.position(displacement)
  if exceeds(place_points, scoring.no_stand_in) { return 0 }

  without = needs.weight * scoring.no_stand_in / full_brightness
  lost = @points_lost(needs, place_points)
  if exceeds(without, lost) { without - lost } else { 0 }
}

// The points that a lit part loses for each cue at full brightness, in whole hundredths. A lamp
// that's no better than none costs 100 points, which no `Fill` allows.
fn Candidate.cost(edit self, needs: Needs, displacement: Displacement) -> i128 {
  saving = @saving(needs, displacement) * full_brightness / needs.weight
  rounded(scoring.no_stand_in - saving, one_point / 100)
}

// For each festival lamp, returns the part that wins it for an effect, if any.
fn won_for_effects(savings: [List<F64>], needs: [Needs], lamps: [Lamp]) -> List<Size?> {
  claim result.size == lamps.size and has_no_repeats(result)
  claim every winner in result {
    if winner is some(part) { part < needs.size }
  }

  if not needs.any(part => part.has_effect()) { return List.filled(lamps.size, none) }

  discounted = List.filled_by(lamps.size, at => List.filled_by(needs.size, part => {
    stills_effect = needs[part].has_effect() and lamps[at].beam is :fixed(_)
    if stills_effect { savings[at][part] * fixed_lamp_discount } else { savings[at][part] }
  }))

  pairs = best_pairs(discounted, needs.size)
  List.filled_by(lamps.size, at => {
    part = try pairs[at]
    if needs[part].has_effect() and lamps[at].beam is :moving(_) { part } else { none }
  })
}

// For each of `lamps`, returns the place in `needs` of the part that it stands in for, if any.
fn pair_up(savings: [List<F64>], needs: [Needs], lamps: [Lamp]) -> List<Size?> {
  claim result.size == lamps.size and has_no_repeats(result)
  claim every pair in result {
    if pair is some(part) { part < needs.size }
  }

  // The other lamps and parts are matched by their full savings.
  winners = won_for_effects(savings, needs, lamps)
  has_won = List.filled_by(needs.size, part => winners.has(part))
  open_savings = List.filled_by(lamps.size, at => List.filled_by(needs.size, part => {
    if winners[at] is none and not has_won[part] { savings[at][part] } else { 0.0 }
  }))

  others = best_pairs(open_savings, needs.size)
  List.filled_by(lamps.size, at => winners[at] else others[at])
}

fn positions(size: Size) -> List<Size> { List.filled_by(size, at => Size(at)) }

// Returns each festival lamp's duty. `tracks` has the looks of each part.
pub fn choose_stand_ins(show: Show, tracks: [List<Look>], rig: Rig, plan: Plan) -> List<Duty> {
  require tracks.size == show.parts.size
  proved require plan.fits(show, rig)
  claim result.size == rig.lamps.size
  claim every duty in result {
    if duty.part() is some(part) { part < show.parts.size }
  }

  // It only gives a lamp that the plan leaves open to a part that it leaves open.
  claim every at in 0..rig.lamps.size {
    result[at] == plan.duty(at)
      or (plan.duty(at) is :spare and result[at] is :stand_in(part) and not plan.has_pin(part))
  }

  claim every later in 0..result.size {
    every earlier in 0..later {
      result[later] is not :stand_in(_) or result[earlier] != result[later]
    }
  }

  // What the plan names is left out altogether, so that it can't even tip a tie.
  var duties = List.filled_by(rig.lamps.size, at => plan.duty(at))
  open_lamps = positions(rig.lamps.size).filter(at => duties[at] is :spare)
  open_parts = positions(show.parts.size).filter(part => not plan.has_pin(part))

  prove every later in 0..open_parts.size {
    every earlier in 0..later { open_parts[earlier] < open_parts[later] }
  }

  lamps = open_lamps.map(at => rig.lamps[at])
  needs = open_parts.map(part => Needs.of(tracks[part]))
  savings = lamps.map(lamp => {
    var candidate = Candidate { lamp }
    List.filled_by(open_parts.size, column => {
      place = show.parts[open_parts[column]].at
      candidate.saving(needs[column], stage.displacement(show.stage, place, rig.stage, lamp.at))
    })
  })

  pairs = pair_up(solver.comparable(savings), needs, lamps)
  for row, pair in pairs {
    invariant duties.size == rig.lamps.size
    invariant every at in 0..rig.lamps.size {
      duties[at] == plan.duty(at) or any done in 0..row {
        open_lamps[done] == at
          and pairs[done] is some(column)
          and duties[at] == :stand_in(open_parts[column])
      }
    }

    if pair is some(column) { duties[open_lamps[row]] = :stand_in(open_parts[column]) }
  }

  duties
}

// Puts the spares to work, each as a double of the part for which it costs least.
pub fn add_doubles(
  edit duties: List<Duty>,
  show: Show,
  tracks: [List<Look>],
  rig: Rig,
  plan: Plan,
  fill: Fill,
) {
  require tracks.size == show.parts.size and duties.size == rig.lamps.size
  claim duties.size == (old duties).size

  // It only adds, and only to a part that has a stand-in and isn't pinned.
  claim every at, before in old duties {
    duties[at] == before
      or (before is :spare
        and duties[at] is :double(part)
        and part < show.parts.size
        and (old duties).has(:stand_in(part))
        and not plan.has_pin(part))
  }

  // The matching only gives a stand-in to a part that's lit.
  parts = positions(show.parts.size)
    .filter(part => duties.has(:stand_in(part)) and not plan.has_pin(part))
  needs = parts.map(part => Needs.of(tracks[part]))
  for at, lamp in rig.lamps {
    if duties[at] is not :spare { continue }

    var candidate = Candidate { lamp }
    costs = List.filled_by(parts.size, column => {
      place = show.parts[parts[column]].at
      candidate.cost(needs[column], stage.displacement(show.stage, place, rig.stage, lamp.at))
    })

    cheapest = costs.find_min_by(cost => cost) else continue
    if costs[cheapest] <= 100 * fill { duties[at] = :double(parts[cheapest]) }
  }
}
