// A moving lamp's head: where it points, how to aim it, and how far an effect can swing it.
//
// With tilt at the middle of its range, a hanging head points straight down and a standing one
// straight up. With pan at its middle too, more tilt lifts the beam toward `facing`. More pan turns
// a hanging head clockwise, seen from above, and a standing one counterclockwise.
import json { Json }
import vectors { vec3 }
import ./channel { Top, Value }
import ./scoring
import ./show { Effect, Period, Shape, Swing }
import ./stage { Direction, degrees_off, is_nowhere }

pub type Travel = u16 where it > 0

// The values from 0 to `max` are spread evenly over `degrees`.
pub data Axis { degrees: Travel, max: Top, reversed: Bool = false }

pub type Mount = hanging | standing

// `facing` is in degrees clockwise from the audience, seen from above.
pub data Head is Json { pan: Axis, tilt: Axis, mount: Mount = :hanging, facing: i16 = 0 }

pub data Pose { pan: Value, tilt: Value }

// An effect in the lamp's own values. Each swing is how far it goes to either side of the pose.
pub data Motion is Json { shape: Shape, pan_swing: Value, tilt_swing: Value, period_ms: Period }

// Angles are in degrees from the middle of the axis.
fn Axis.angle(self, value: Value) -> F64 {
  angle = (F64(value) / F64(@max) - 0.5) * F64(@degrees)
  if @reversed { -angle } else { angle }
}

fn Axis.value(self, angle: F64) -> Value {
  claim result <= @max

  share = (if @reversed { -angle } else { angle }) / F64(@degrees) + 0.5
  (share * F64(@max)).round().to_int_clamped(0, @max)
}

// The head stops at the end of its travel, and the report says how far that is off the spot.
fn Axis.reachable(self, angle: F64) -> F64 {
  angle.clamp(F64(@degrees) / -2.0, F64(@degrees) / 2.0)
}

// An axis with a whole turn of travel or more can reach some angles in several ways. This gives
// the one that's nearest to `current`, for an angle from -180 to 180.
fn Axis.nearest_turn(self, angle: F64, current: F64) -> F64 {
  end = F64(@degrees) / 2.0 + 0.001  // The slack keeps a rounding error from ruling out an end.
  if angle.abs() > end {
    // Both ends are as near to the angle that's straight behind, so it takes the one on this side.
    is_far_end = angle.abs() > 179.999 and angle * current < 0.0
    return @reachable(if is_far_end { -angle } else { angle })
  }

  turns = ((current - angle) / 360.0).round()
    .clamp(((-end - angle) / 360.0).ceil(), ((end - angle) / 360.0).floor())
  @reachable(angle + 360.0 * turns)
}

// 1 for a hanging head and -1 for a standing one, which is the same head upside down.
fn Head.sign(self) -> F64 {
  if @mount == :hanging { 1.0 } else { -1.0 }
}

fn Head.beam_at(self, pan: F64, tilt: F64) -> Direction {
  bearing = (F64(@facing) + @sign() * pan).to_radians()
  (outward, along) = (tilt.to_radians().sin(), tilt.to_radians().cos())
  vec3(-bearing.sin() * outward, -bearing.cos() * outward, -@sign() * along)
}

pub fn Head.beam(self, pose: Pose) -> Direction {
  @beam_at(@pan.angle(pose.pan), @tilt.angle(pose.tilt))
}

pub spec fn Head.accepts(self, pose: Pose) -> Bool {
  pose.pan <= @pan.max and pose.tilt <= @tilt.max
}

pub fn Head.home(self) -> Pose {
  claim @accepts(result)

  Pose { pan: @pan.max.ceil_div(2), tilt: @tilt.max.ceil_div(2) }
}

// The tilt that comes nearest to the target once the pan is chosen.
fn Head.best_tilt(self, pan: F64, target: Direction, current: F64) -> F64 {
  outward = target.dot(@beam_at(pan, 90.0))
  @tilt.nearest_turn(outward.atan2(-@sign() * target.z).to_degrees(), current)
}

// The pans worth trying. Every half turn lines the head up with the target again, since it can tilt
// to either side.
fn Head.pans_toward(self, target: Direction, current: F64) -> List<F64> {
  if target.x == 0.0 and target.y == 0.0 { return [current] }  // Any pan will do.

  lined_up = @sign() * ((-target.x).atan2(-target.y).to_degrees() - F64(@facing))
  nearest = lined_up + ((current - lined_up) / 180.0).round() * 180.0
  [0.0, -180.0, 180.0, -360.0, 360.0].map(turn => @pan.reachable(nearest + turn))
}

// Finds the angles that point nearest to the target. Of those that are as good to a tenth of a
// degree, it takes the shortest move from `from`, so that a lit beam doesn't swing the long way.
// Only then are they rounded to the head's steps, so on a coarse head another pose may be nearer.
pub fn Head.aim(self, target: Direction, from: Pose) -> Pose {
  require from.pan <= @pan.max and from.tilt <= @tilt.max
  claim @accepts(result)

  if is_nowhere(target) { return from }

  (from_pan, from_tilt) = (@pan.angle(from.pan), @tilt.angle(from.tilt))
  choices = @pans_toward(target, from_pan).map(pan => (pan, @best_tilt(pan, target, from_tilt)))
  best = choices.min_by(((pan, tilt)) => {
    miss = degrees_off(@beam_at(pan, tilt), target)
    ((miss * 10.0).round(), (pan - from_pan).abs() + (tilt - from_tilt).abs())
  }) else panic("there's always a pan to try")

  Pose { pan: @pan.value(best.0), tilt: @tilt.value(best.1) }
}

// How many of the axis's values a swing takes. It's rounded up, so a small one doesn't vanish.
fn Axis.steps(self, swing: Swing) -> Size { (swing * @max).ceil_div(Int(@degrees)) }

fn Axis.fitted_swing(self, swing: Swing, center: Value) -> Value {
  require center <= @max
  claim 0 <= center - result and center + result <= @max

  min(@steps(swing), min(center, @max - center))
}

pub spec fn Head.has_room(self, pose: Pose, motion: Motion) -> Bool {
  motion.pan_swing <= pose.pan <= @pan.max - motion.pan_swing
    and motion.tilt_swing <= pose.tilt <= @tilt.max - motion.tilt_swing
}

// Whether `fitted` is the swing's degrees to within a step, or less only because it reaches an end.
spec fn Axis.keeps(self, swing: Int, fitted: Int, center: Int) -> Bool {
  (fitted - 1) * @degrees < swing * @max
    and (fitted * @degrees >= swing * @max or fitted == center or center + fitted == @max)
}

// Near the end of an axis the swing is narrowed, so that the effect stays centered on its spot.
pub fn Head.motion(self, effect: Effect, pose: Pose) -> Motion {
  require pose.pan <= @pan.max and pose.tilt <= @tilt.max
  claim @has_room(pose, result)
  claim result.shape == effect.shape and result.period_ms == effect.period_ms
  claim @pan.keeps(effect.pan, result.pan_swing, pose.pan)
  claim @tilt.keeps(effect.tilt, result.tilt_swing, pose.tilt)

  Motion {
    shape: effect.shape,
    pan_swing: @pan.fitted_swing(effect.pan, pose.pan),
    tilt_swing: @tilt.fitted_swing(effect.tilt, pose.tilt),
    period_ms: effect.period_ms,
  }
}

// Whether `fitted` is under three quarters of the swing's degrees.
spec fn Axis.is_short(self, swing: Int, fitted: Int) -> Bool {
  4 * fitted * @degrees < 3 * swing * @max
}

fn Axis.percent_kept(self, swing: Swing, fitted: Value) -> Int {
  claim if @is_short(swing, fitted) { result < 75 }

  prove if @is_short(swing, fitted) { 4 * fitted < 3 * @steps(swing) }
  if swing == 0 { 100 } else { 100 * fitted / @steps(swing) }
}

// How much of the effect's size is left, on the axis that was narrowed more.
pub fn Head.percent_kept(self, effect: Effect, motion: Motion) -> Int {
  claim if @pan.is_short(effect.pan, motion.pan_swing) { result < 75 }
  claim if @tilt.is_short(effect.tilt, motion.tilt_swing) { result < 75 }

  min(
    @pan.percent_kept(effect.pan, motion.pan_swing),
    @tilt.percent_kept(effect.tilt, motion.tilt_swing),
  )
}

// An effect that keeps less than this percent of its size is too narrow.
pub const enough_percent = 75

pub fn Head.percent_kept_at(self, effect: Effect, pose: Pose) -> Int {
  require pose.pan <= @pan.max and pose.tilt <= @tilt.max

  @percent_kept(effect, @motion(effect, pose))
}

// Two poses for one target can round to steps that are off it by different amounts. That counts
// once it's more than the beam's width hides, and more than the tenth of a degree that `aim` gives
// up.
pub fn Head.is_farther_off(self, target: Direction, pose: Pose, other: Pose) -> Bool {
  scoring.noticed_miss(degrees_off(@beam(pose), target))
    > scoring.noticed_miss(degrees_off(@beam(other), target)) + 0.1
}

// Whether the effect is wide enough in this pose, or else isn't narrow just because of where the
// head had been: coming from its home, it would keep no more, or would be farther off the target.
pub spec fn Head.leaves_room(self, target: Direction, pose: Pose, effect: Effect) -> Bool {
  unwound = @aim(target, @home())
  @accepts(pose)
    and (@percent_kept_at(effect, pose) >= min(75, @percent_kept_at(effect, unwound))
      or @is_farther_off(target, unwound, pose))
}

// Takes the shortest move, unless that leaves one of the effects too narrow and the pose that the
// head would take from its home keeps more of it.
pub fn Head.aim_with_room(self, target: Direction, from: Pose, effects: [Effect]) -> Pose {
  require from.pan <= @pan.max and from.tilt <= @tilt.max
  claim @accepts(result)
  claim if is_nowhere(target) {
    result == from
  } else {
    every effect in effects { @leaves_room(target, result, effect) }
  }

  // It only takes the long way for an effect that gains by it, and is then no farther off.
  claim result == @aim(target, from)
    or (result == @aim(target, @home())
      and not @is_farther_off(target, result, @aim(target, from))
      and any effect in effects {
        @percent_kept_at(effect, @aim(target, from)) < min(75, @percent_kept_at(effect, result))
      })

  shortest = @aim(target, from)
  too_narrow = effects.filter(effect => @percent_kept_at(effect, shortest) < enough_percent)
  if too_narrow.is_empty() or is_nowhere(target) { return shortest }

  unwound = @aim(target, @home())
  gains_room =
    too_narrow.any(effect => @percent_kept_at(effect, unwound) > @percent_kept_at(effect, shortest))
  if gains_room and not @is_farther_off(target, unwound, shortest) { unwound } else { shortest }
}
