// The values that one festival lamp takes, cue after cue, to play a part as its stand-in or as a
// double.
import json { Json }
import ./channel { Value }
import ./color { Rgb }
import ./dimming { dimmer_value }
import ./head { Head, Motion, Pose, enough_percent }
import ./palette { ColorValue }
import ./rig { Lamp }
import ./show { Effect, Look, Percent, full_brightness }
import ./stage { is_nowhere }

pub data HeadValues { pan: Value, tilt: Value, effect: Motion? }

// All that the desk sends to one lamp in one scene. Only a moving lamp has `head`.
pub data Values { lamp: Text, dimmer: Value, color: ColorValue, head: HeadValues? }

// A complete scene says that there's no effect, so that a desk can't keep the last one running.
pub HeadValues is Json { writes_null = true }
pub Values is Json

pub fn HeadValues.pose(self) -> Pose { Pose { pan: @pan, tilt: @tilt } }

// Whether these values are for this lamp, set all that it has and nothing else, and are in range.
pub spec fn Values.fit(self, lamp: Lamp) -> Bool {
  @lamp == lamp.name and @dimmer <= lamp.dimmer and lamp.color.accepts(@color) and match lamp.beam {
    :fixed(_) => @head is none
    :moving(head) => @head is some(sent) and sent.fit(head)
  }
}

spec fn HeadValues.fit(self, head: Head) -> Bool {
  pose = Pose { pan: @pan, tilt: @tilt }
  head.accepts(pose) and if @effect is some(motion) { head.has_room(pose, motion) } else { true }
}

// Whether the values are lit just when the look is, and run an effect just when it does and they
// can.
pub spec fn Values.portray(self, look: Look) -> Bool {
  (@dimmer == 0) == (look.level == 0 or look.color.rgb.peak() == 0)
    and if @head is some(head) { (head.effect is none) == (look.effect is none) } else { true }
}

// Whether the dimmer is at this level or above, as the color dims it and to within a step.
pub spec fn Values.reach(self, lamp: Lamp, rgb: Rgb, level: Percent) -> Bool {
  (@dimmer + 1) * full_brightness > level * Int(rgb.peak()) * lamp.dimmer
}

spec fn Values.has_pose_of(self, other: Values) -> Bool {
  match @head {
    some(head) => other.head is some(held) and head.pan == held.pan and head.tilt == held.tilt
    none => other.head is none
  }
}

spec fn Values.has_effect_of(self, lamp: Lamp, look: Look) -> Bool {
  (:moving(head), some(sent)) = (lamp.beam, @head) else return true
  effect = look.effect else return sent.effect is none
  head.accepts(sent.pose()) and sent.effect == head.motion(effect, sent.pose())
}

// Whether a head is aimed from where this lamp hangs to the look's spot, starting from `before`,
// with room for these effects.
spec fn Values.is_aimed(self, lamp: Lamp, look: Look, before: Values, effects: [Effect]) -> Bool {
  :moving(head) = lamp.beam else return true
  @head is some(sent)
    and before.head is some(held)
    and sent.pose() == head.aim_with_room(lamp.at.toward(look.spot.at), held.pose(), effects)
}

// Whether a head leaves room for the look's effect, if that's lit and the head can be aimed at all.
spec fn Values.leaves_room(self, lamp: Lamp, look: Look) -> Bool {
  (:moving(head), some(effect)) = (lamp.beam, look.effect) else return true
  target = lamp.at.toward(look.spot.at)
  look.brightness() == 0
    or is_nowhere(target)
    or (@head is some(sent) and head.leaves_room(target, sent.pose(), effect))
}

// Whether the look is lit, and a head that's sent these values keeps too little of its effect.
pub fn Values.is_too_narrow(self, lamp: Lamp, look: Look) -> Bool {
  look.brightness() > 0
    and look.effect is some(effect)
    and lamp.beam is :moving(head)
    and @head is some(sent)
    and sent.effect is some(motion)
    and head.percent_kept(effect, motion) < enough_percent
}

// A dark lamp at rest, for a spare or a barred lamp.
pub fn parked(lamp: Lamp) -> Values {
  claim result.fit(lamp) and result.dimmer == 0
  claim result.color == lamp.color.nearest(color.white).value

  head: HeadValues? = match lamp.beam {
    :fixed(_) => none
    :moving(head) => HeadValues { pan: head.home().pan, tilt: head.home().tilt, effect: none }
  }

  Values { lamp: lamp.name, dimmer: 0, color: lamp.color.nearest(color.white).value, head }
}

// Whether the spot stays the same from the cue at `first` to the one at `last`.
spec fn keeps_spot(looks: [Look], first: Int, last: Int) -> Bool {
  0 <= first <= last < looks.size
    and every at in first..last + 1 { looks[at].spot.at == looks[first].spot.at }
}

// The effects that run while lit, from the cue at `first` up to the next change of spot.
fn effects_ahead(looks: [Look], first: Size) -> List<Effect> {
  require first < looks.size
  claim every effect: Effect {
    result.has(effect) == any at, look in looks {
      keeps_spot(looks, first, at) and look.brightness() > 0 and look.effect == effect
    }
  }

  var effects = List<Effect>()
  for at in first..looks.size {
    look = looks[at]
    if look.spot.at != looks[first].spot.at { break }
    if look.brightness() > 0 and look.effect is some(effect) { effects.push(effect) }
  }

  effects
}

// `before` is what the lamp was sent in the cue before. Its head only moves for a new spot, and
// `effects_there` is none for any other.
fn next_values(lamp: Lamp, look: Look, before: Values, effects_there: List<Effect>?) -> Values {
  proved require before.fit(lamp)
  claim result.fit(lamp) and result.portray(look)
  claim result.has_effect_of(lamp, look)
  claim match effects_there {
    some(effects) => result.is_aimed(lamp, look, before, effects)
    none => result.has_pose_of(before)
  }

  head: HeadValues? = match lamp.beam {
    :fixed(_) => none
    :moving(head) => {
      from = (before.head else panic("a moving lamp has a pose")).pose()
      pose = match effects_there {
        some(effects) => head.aim_with_room(lamp.at.toward(look.spot.at), from, effects)
        none => from
      }

      effect = look.effect.map(effect => head.motion(effect, pose))
      HeadValues { pan: pose.pan, tilt: pose.tilt, effect }
    }
  }

  is_black = look.color.rgb.peak() == 0
  Values {
    lamp: lamp.name,
    dimmer: dimmer_value(look.brightness(), lamp.dimmer),
    color: if is_black { before.color } else { lamp.color.nearest(look.color.rgb).value },
    head,
  }
}

pub fn play(lamp: Lamp, looks: [Look]) -> List<Values> {
  claim result.size == looks.size
  claim every at, values in result { values.fit(lamp) and values.portray(looks[at]) }

  // The level comes from this cue's look alone, and so does any color but black.
  claim every at, look in looks {
    result[at].dimmer == dimmer_value(look.brightness(), lamp.dimmer)
      and (look.color.rgb.peak() == 0
        or result[at].color == lamp.color.nearest(look.color.rgb).value)
  }

  // Turning a part black never changes its lamp's color, so a fade to black keeps its hue.
  claim every at in 1..looks.size {
    if looks[at].color.rgb.peak() == 0 { result[at].color == result[at - 1].color }
  }

  // If it's black from the start, it's white as a spare is.
  claim looks.is_empty() or looks[0].color.rgb.peak() > 0 or result[0].color == parked(lamp).color

  // A head runs this cue's effect around the pose that it has now.
  claim every at, look in looks { result[at].has_effect_of(lamp, look) }

  // A head is aimed in the first cue and at each new spot, even in the dark.
  claim looks.is_empty()
    or result[0].is_aimed(lamp, looks[0], parked(lamp), effects_ahead(looks, 0))
  claim every at in 1..looks.size {
    if looks[at].spot.at != looks[at - 1].spot.at {
      result[at].is_aimed(lamp, looks[at], result[at - 1], effects_ahead(looks, at))
    }
  }

  // A head stays where it is for as long as its spot does, under whatever name.
  claim every at in 1..looks.size {
    if looks[at].spot.at == looks[at - 1].spot.at { result[at].has_pose_of(result[at - 1]) }
  }

  // No lit effect is under 75% just because of where the head had been.
  claim every at, look in looks { result[at].leaves_room(lamp, look) }

  // The desk's values carry forward too, for as long as the part's look does.
  claim every at in 1..looks.size {
    if looks[at] == looks[at - 1] { result[at] == result[at - 1] }
  }

  var played = List<Values>(), before = parked(lamp)
  for at, look in looks {
    invariant played.size == at and (at == 0 or before == played[at - 1])
    invariant at > 0 or before == parked(lamp)
    invariant at == 0 or played[0].is_aimed(lamp, looks[0], parked(lamp), effects_ahead(looks, 0))
    invariant at == 0 or looks[0].color.rgb.peak() > 0 or played[0].color == parked(lamp).color
    invariant every done in 0..at { played[done].leaves_room(lamp, looks[done]) }
    invariant every later, ahead in looks {
      if keeps_spot(looks, at - 1, later) { before.leaves_room(lamp, ahead) }
    }

    is_new_spot = at == 0 or look.spot.at != looks[at - 1].spot.at
    effects_there: List<Effect>? = if is_new_spot { effects_ahead(looks, at) } else { none }
    before = next_values(lamp, look, before, effects_there)
    prove every later, ahead in looks {
      if keeps_spot(looks, at, later) { before.leaves_room(lamp, ahead) }
    } by {
      cases is_new_spot
    }

    prove keeps_spot(looks, at, at) and before.leaves_room(lamp, look)
    played.push(before)
  }

  played
}
