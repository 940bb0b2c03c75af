// What it saves over the whole show to play a part on a lamp, compared with having no stand-in.
import ./color { Rgb }
import ./head { Head, Pose }
import ./points { Points, exceeds, one_point, rounded }
import ./rig { Lamp, Rig }
import ./scoring
import ./show { Brightness, Effect, Look, Show, full_brightness }
import ./stage { Displacement, Point, degrees_off }

// What the show asks of a part. An ability that no lit cue uses isn't needed.
// Each weight is a brightness, summed over the cues. It's whole, so their order can't matter.
pub type Needs {
  place: Point,
  weight: Int = 0,
  color_weights: Map<Rgb, Int> = Map(),
  spot_weights: Map<Point, Int> = Map(),
  cues_by_brightness: Map<Brightness, Int> = Map(),
  effect_weights: Map<(Point, Effect), Int> = Map(),  // By the spot that it runs around.
}

pub fn Needs.of(place: Point, looks: [Look]) -> Needs {
  var needs = Needs { place }
  for look in looks {
    weight = look.brightness()
    if weight == 0 { continue }
    needs.weight += weight
    needs.color_weights.get_or_insert(look.color.rgb, 0) += weight
    needs.spot_weights.get_or_insert(look.spot.at, 0) += weight
    needs.cues_by_brightness.increment(look.brightness())
    if look.effect is some(effect) {
      needs.effect_weights.get_or_insert((look.spot.at, effect), 0) += weight
    }
  }

  needs
}

pub fn Needs.has_effect(self) -> Bool { not @effect_weights.is_empty() }

// A festival lamp. The parts share their colors and spots, so each is only scored once.
type Candidate {
  lamp: read Lamp,
  color_points: Map<Rgb, Points> = Map(),
  spot_points: Map<Point, Points> = Map(),
  poses: Map<Point, Pose> = Map(),
}

// A head is judged as if it came to each spot from its home.
fn Candidate.pose(edit self, head: Head, spot: Point) -> Pose {
  target = @lamp.at.toward(spot)
  @poses.get_or_insert_by(spot, () => head.aim(target, head.home()))
}

fn Candidate.aim_points(edit self, spot: Point) -> Points {
  if @spot_points.get(spot) is some(points) { return points }

  lamp = @lamp
  beam = match lamp.beam {
    :fixed(focus) => lamp.at.toward(focus)
    :moving(head) => head.beam(@pose(head, spot))
  }

  points = scoring.aim(degrees_off(beam, lamp.at.toward(spot)))
  @spot_points[spot] = points
  points
}

fn Candidate.effect_points(edit self, spot: Point, effect: Effect) -> Points {
  :moving(head) = @lamp.beam else return scoring.lost_effect
  scoring.narrowed_effect(head.percent_kept_at(effect, @pose(head, spot)))
}

// The points that the part loses on this lamp over the whole show.
fn Candidate.points_lost(edit self, needs: Needs, place_points: Points) -> Points {
  lamp = @lamp
  var weighted = needs.weight * place_points
  for rgb, weight in needs.color_weights {
    weighted += weight
      * @color_points.get_or_insert_by(rgb, () => scoring.hue(rgb, lamp.color.nearest(rgb).shown))
  }

  for spot, weight in needs.spot_weights { weighted += weight * @aim_points(spot) }
  for (spot, effect), weight in needs.effect_weights {
    weighted += weight * @effect_points(spot, effect)
  }

  var lost = weighted / full_brightness
  for brightness, cues in needs.cues_by_brightness {
    lost += cues * scoring.level(brightness, lamp.dimmer)
  }

  lost
}

// The points that it saves over the whole show to use this lamp, or 0 if it's no better than none.
fn Candidate.saving(edit self, needs: Needs, displacement: Displacement) -> Points {
  // A lamp may be so far away that its points for a long show wouldn't fit.
  place_points = scoring.place(displacement)
  if exceeds(place_points, scoring.no_stand_in) { return 0 }

  without = needs.weight * scoring.no_stand_in / full_brightness
  lost = @points_lost(needs, place_points)
  if exceeds(without, lost) { without - lost } else { 0 }
}

// What the lamp saves for each of the parts that have these needs.
pub fn savings_on(lamp: Lamp, needs: [Needs], show: Show, rig: Rig) -> List<Points> {
  var candidate = Candidate { lamp }
  needs.map(part => {
    candidate.saving(part, stage.displacement(show.stage, part.place, rig.stage, lamp.at))
  })
}

// What the part loses for each cue at full brightness, in whole hundredths of a point, on a lamp
// that saves this much. The part has to be lit in some cue.
pub fn Needs.cost(self, saving: Points) -> i128 {
  rounded(scoring.no_stand_in - saving * full_brightness / @weight, one_point / 100)
}
