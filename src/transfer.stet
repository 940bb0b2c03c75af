// Turns the band's cues into complete scenes for the festival's lamps.
import json { Json }
import ./doubling { Fill }
import ./duty { Duty }
import ./matching
import ./plan { Plan }
import ./playing { Values }
import ./rig { Lamp, Rig }
import ./show { Heading, Look, Show }

// `lamps` has the values of every festival lamp, in the rig's order.
pub data Scene is Json { cue: Heading, lamps: List<Values> }

// What can go so wrong with an effect that the report always says so.
pub type Trouble =
  | stilled   // It's given to a fixed lamp, lit or dark.
  | narrowed  // It's lit, and keeps under 75% of its size.

// What one festival lamp has to do.
pub data Role {
  duty: Duty,
  troubles: List<Trouble?>,  // For each cue. It's empty if the lamp plays no part.
}

// The position of the part that it plays, if any.
pub fn Role.part(self) -> Size? { @duty.part() }

// The positions of the cues in which it has this trouble.
pub fn Role.cues_with(self, trouble: Trouble) -> List<Int> {
  claim every cue: Int {
    result.has(cue) == (0 <= cue < @troubles.size and @troubles[cue] == trouble)
  }

  var cues = List<Int>()
  for cue, found in @troubles {
    if found == trouble { cues.push(cue) }
  }

  cues
}

pub data Transfer {
  tracks: List<List<Look>>,  // For each part, the look that it plays in each cue.
  roles: List<Role>,         // For each festival lamp.
  scenes: List<Scene>,
}

// The position of the festival lamp that stands in for this part.
pub fn Transfer.stand_in(self, part: Size) -> Int? {
  claim match result {
    some(lamp) => 0 <= lamp < @roles.size and @roles[lamp].duty == :stand_in(part)
    none => every role in @roles { role.duty != :stand_in(part) }
  }

  @roles.find_where(role => role.duty == :stand_in(part))
}

pub fn Transfer.plays(self, lamp: Int, part: Int) -> Bool {
  @roles.get(lamp) is some(role) and role.part() is some(played) and played == part
}

// The positions of this part's stand-in and doubles, in the rig's order.
pub fn Transfer.lamps_of(self, part: Int) -> List<Int> {
  claim every lamp: Int { result.has(lamp) == @plays(lamp, part) }
  claim every later in 0..result.size {
    every earlier in 0..later { result[earlier] < result[later] }
  }

  var lamps = List<Int>()
  for lamp in 0..@roles.size {
    if @plays(lamp, part) { lamps.push(lamp) }
  }

  lamps
}

pub fn Transfer.doubles(self, part: Int) -> List<Int> {
  @lamps_of(part).filter(lamp => @roles[lamp].duty is :double(_))
}

fn trouble_in(look: Look, lamp: Lamp, values: Values) -> Trouble? {
  if lamp.beam is :fixed(_) and look.effect is not none { return :stilled }
  if values.is_too_narrow(lamp, look) { :narrowed } else { none }
}

fn role_of(lamp: Lamp, duty: Duty, tracks: [List<Look>], played: [Values]) -> Role {
  part = duty.part() else return Role { duty, troubles: [] }
  looks = tracks[part]
  Role {
    duty,
    troubles: List.filled_by(looks.size, cue => trouble_in(looks[cue], lamp, played[cue])),
  }
}

fn values_by_cue(lamp: Lamp, played_part: Size?, show: Show, plan: Plan) -> List<Values> {
  require if played_part is some(part) { part < show.parts.size }
  claim result.size == show.cues.size
  claim every values in result { values.fit(lamp) }
  claim every at, cue in show.cues {
    if cue.heading.blackout { result[at].dimmer == 0 }
  }

  claim if played_part is some(part) {
    every at, look in show.track(part) {
      show.cues[at].heading.blackout
        or result[at].reach(lamp, look.color.rgb, plan.least_level(part))
    }
  }

  part = played_part else return List.filled(show.cues.size, playing.parked(lamp))
  playing.play(lamp, plan.track(show, part))
}

pub fn Transfer.of(show: Show, rig: Rig, plan: Plan = Plan {}, fill: Fill? = none) -> Transfer {
  proved require plan.fits(show, rig)

  // The cues keep their order and their timing.
  claim result.scenes.size == show.cues.size
  claim every at, cue in show.cues { result.scenes[at].cue == cue.heading }

  // Every scene sets every lamp, within that lamp's range.
  claim every scene in result.scenes {
    scene.lamps.size == rig.lamps.size and every at, lamp in rig.lamps { scene.lamps[at].fit(lamp) }
  }

  // A blackout is completely dark.
  claim every scene in result.scenes {
    if scene.cue.blackout {
      every values in scene.lamps { values.dimmer == 0 }
    }
  }

  // Each stand-in or double follows its part, and any other lamp is dark and at rest.
  claim result.roles.size == rig.lamps.size
  claim every role in result.roles {
    if role.part() is some(part) { part < show.parts.size }
  }

  claim every lamp, role in result.roles {
    every cue, scene in result.scenes {
      match role.part() {
        some(part) =>
          scene.lamps[lamp] == playing.play(rig.lamps[lamp], plan.track(show, part))[cue]
        none =>
          scene.lamps[lamp].dimmer == 0 and scene.lamps[lamp] == playing.parked(rig.lamps[lamp])
      }
    }
  }

  // Outside a blackout, a lamp whose part has a least level is sent at least that level.
  claim every least in plan.least {
    every lamp in 0..rig.lamps.size {
      every cue, look in show.track(least.part) {
        if result.plays(lamp, least.part) and not show.cues[cue].heading.blackout {
          result.scenes[cue].lamps[lamp].reach(rig.lamps[lamp], look.color.rgb, least.level)
        }
      }
    }
  }

  // A part has at most one stand-in, which is the one that the report looks up.
  claim every lamp, role in result.roles {
    if role.duty is :stand_in(part) { result.stand_in(part) == lamp }
  }

  // A barred lamp plays nothing, and is never lit.
  claim every lamp in plan.barred {
    result.roles[lamp].duty is :barred
      and every scene in result.scenes { scene.lamps[lamp].dimmer == 0 }
  }

  // A pinned part plays on just its lamps, and the first is its stand-in.
  claim every pin in plan.pins {
    every lamp in 0..rig.lamps.size { result.plays(lamp, pin.part) == pin.on.has(lamp) }
  }

  claim every pin in plan.pins {
    pin.on.is_empty() or result.roles[pin.on[0]].duty == :stand_in(pin.part)
  }

  // --fill only turns spares into doubles, of parts that have a stand-in and aren't pinned.
  claim every lamp, role in result.roles {
    chosen = matching.choose_stand_ins(show, result.tracks, rig, plan)
    role.duty == chosen[lamp]
      or (fill is not none
        and chosen[lamp] is :spare
        and role.duty is :double(part)
        and chosen.has(:stand_in(part))
        and not plan.has_pin(part))
  }

  // The report and the ranking read the same looks that the scenes were made from.
  claim result.tracks.size == show.parts.size
  claim every part in 0..show.parts.size { result.tracks[part] == plan.track(show, part) }

  // Each effect that a stand-in or a double can't run, and each lit one that its scene leaves too
  // narrow, is listed for the report. Nothing else is.
  claim every lamp, role in result.roles {
    match role.part() {
      some(part) => role.troubles.size == show.cues.size
        and every cue, look in plan.track(show, part) {
          is_stilled = rig.lamps[lamp].beam is :fixed(_) and look.effect is not none
          is_narrowed = result.scenes[cue].lamps[lamp].is_too_narrow(rig.lamps[lamp], look)
          (role.troubles[cue] is some(:stilled)) == is_stilled
            and (role.troubles[cue] is some(:narrowed)) == is_narrowed
        }
      none => role.troubles.is_empty()
    }
  }

  tracks = List.filled_by(show.parts.size, part => plan.track(show, part))
  var duties = matching.choose_stand_ins(show, tracks, rig, plan)
  if fill is some(limit) {
    doubling.add_doubles(edit duties, show, tracks, rig, plan, limit)
  }

  played = List.filled_by(
    rig.lamps.size,
    at => values_by_cue(rig.lamps[at], duties[at].part(), show, plan),
  )
  roles =
    List.filled_by(rig.lamps.size, at => role_of(rig.lamps[at], duties[at], tracks, played[at]))
  scenes = List.filled_by(show.cues.size, at => {
    Scene { cue: show.cues[at].heading, lamps: played.map(values => values[at]) }
  })

  Transfer { tracks, roles, scenes }
}

// --fill never changes a stand-in, or any value of a lamp that would play without it.
pub proof fn fill_only_adds(show: Show, rig: Rig, plan: Plan, fill: Fill, lamp: Size, cue: Size) {
  require plan.fits(show, rig) and lamp < rig.lamps.size and cue < show.cues.size
  require Transfer.of(show, rig, plan, none) returns _
    and Transfer.of(show, rig, plan, fill) returns _

  without = Transfer.of(show, rig, plan, none)
  filled = Transfer.of(show, rig, plan, fill)
  claim filled.roles[lamp].duty == without.roles[lamp].duty
    or (without.roles[lamp].duty is :spare and filled.roles[lamp].duty is :double(_))
  claim without.roles[lamp].duty is :spare
    or filled.scenes[cue].lamps[lamp] == without.scenes[cue].lamps[lamp]
}
