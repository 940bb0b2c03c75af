// The band's show, and how its cues, which record only changes, add up to complete looks.
import json { Json }
import ./color { Rgb }
import ./stage { Name, Point, Stage }

pub type Percent = Int where 0 <= it <= 100

pub const full_brightness = 100 * 255

// A level, times the peak of the color that it's shown in.
pub type Brightness = Int where 0 <= it <= full_brightness

pub data Preset { name: Text, rgb: Rgb }
pub data Spot { name: Text, at: Point }

pub type Shape = circle | eight | line
Shape is Json

// How many degrees an effect swings to each side of its spot.
pub type Swing = Int where 0 <= it <= 360
pub type Period = Int where it > 0

// A moving effect: the beam keeps drawing a shape around the spot that it's aimed at.
pub data Effect { name: Text, shape: Shape, pan: Swing, tilt: Swing, period_ms: Period }

// All that a part is doing.
pub data Look { level: Percent, color: Preset, spot: Spot, effect: Effect? }

pub fn Look.brightness(self) -> Brightness {
  claim (result == 0) == (@level == 0 or @color.rgb == Rgb { red: 0, green: 0, blue: 0 })

  @level * Int(@color.rgb.peak())
}

pub fn Look.effect_name(self) -> Text { (@effect else panic("this look runs an effect")).name }

pub type EffectChange = start(Effect) | stop

// What a cue records for one part. Whatever is none is inherited.
pub data Change {
  level: Percent? = none,
  color: Preset? = none,
  spot: Spot? = none,
  effect: EffectChange? = none,
}

pub type Milliseconds = Int where it >= 0

// What a cue is called and when it runs. The transfer passes this through untouched.
pub data Heading is Json {
  number: Name,
  name: Text = "",
  delay_ms: Milliseconds = 0,
  fade_ms: Milliseconds = 0,
  follow_ms: Milliseconds? = none,
  blackout: Bool = false,
}

// The keys of `changes` are positions in the show's list of parts.
pub data Cue { heading: Heading, changes: Map<Int, Change> }

// One of the band's lamps. `start` is what it does until a cue says otherwise.
pub data Part { name: Text, at: Point, start: Look }

pub data Show { stage: Stage, parts: List<Part>, cues: List<Cue> }

// Whether `now` has what the cue sets for this part, and is otherwise the same as `before`.
pub spec fn follows(now: Look, before: Look, cue: Cue, part: Int) -> Bool {
  change = cue.changes.get(part) else Change {}
  now.level == (if cue.heading.blackout { 0 } else { change.level else before.level })
    and now.color == (change.color else before.color)
    and now.spot == (change.spot else before.spot)
    and match change.effect {
      none => now.effect == before.effect
      some(:start(effect)) => now.effect == effect
      some(:stop) => now.effect is none
    }
}

fn Look.after(self, cue: Cue, part: Int) -> Look {
  claim follows(result, self, cue, part)

  var look = self
  if cue.changes.get(part) is some(change) {
    if change.level is some(level) { look.level = level }
    if change.color is some(color) { look.color = color }
    if change.spot is some(spot) { look.spot = spot }
    match change.effect {
      some(:start(effect)) => look.effect = effect
      some(:stop) => look.effect = none
      none => {}
    }
  }

  if cue.heading.blackout { look.level = 0 }
  look
}

// Returns the complete look of one part in each cue.
pub fn Show.track(self, part: Size) -> List<Look> {
  require part < @parts.size
  claim result.size == @cues.size

  // A setting carries forward until a cue changes it.
  claim every at, cue in @cues {
    follows(result[at], if at == 0 { @parts[part].start } else { result[at - 1] }, cue, part)
  }

  var looks = List<Look>()
  for cue in @cues {
    before = looks.last() else @parts[part].start
    looks.push(before.after(cue, part))
  }

  looks
}
