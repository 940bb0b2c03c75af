// Reads the band's show, and replaces each name in it with what the name stands for.
part show_meaning

import json { Json }
import ./color { Rgb }
import ./input { Invalid }
import ./show {
  Change, Cue, Effect, EffectChange, Heading, Look, Milliseconds, Part, Percent, Period, Preset,
  Shape, Show, Spot, Swing,
}
import ./stage { Name, Point, Stage }

// A cue gives this in place of an effect's name, to stop the one that's running.
const no_effect = "off"

// The file and its messages call the parts "lamps", as the band does.
data ShowFile is Json {
  stage: Stage,
  colors: Map<Text, Rgb> = Map(),
  spots: Map<Text, Point>,
  effects: Map<Text, EffectEntry> = Map(),
  lamps: List<PartEntry>,
  cues: List<CueEntry>,
}

data EffectEntry { shape: Shape, pan: Swing, tilt: Swing, period_ms: Period }
data PartEntry { name: Name, at: Point, aim: Text, color: Text? }

data CueEntry {
  number: Name,
  name: Text = "",
  delay_ms: Milliseconds = 0,
  fade_ms: Milliseconds = 0,
  follow_ms: Milliseconds?,
  blackout: Bool = false,
  changes: List<ChangeEntry> = [],
}

// `effect` tells a null, which is refused, from one that's left out.
data ChangeEntry { lamps: List<Text>, level: Percent?, color: Text?, aim: Text?, effect: Text?? }

fn unknown(kind: Str, name: Str) -> Invalid {
  Invalid { message: "no {kind} is called \"{name}\"" }
}

fn ShowFile.preset(self, name: Str) -> Preset {
  Preset { name, rgb: @colors.get(name) else fail unknown("color", name) }
}

fn ShowFile.spot(self, name: Str) -> Spot {
  Spot { name, at: @spots.get(name) else fail unknown("spot", name) }
}

fn ShowFile.effect_change(self, name: Str) -> EffectChange {
  if name == no_effect { return :stop }
  EffectEntry { shape, pan, tilt, period_ms } = @effects.get(name) else fail unknown("effect", name)
  :start(Effect { name, shape, pan, tilt, period_ms })
}

fn ShowFile.part(self, entry: PartEntry) -> Part {
  claim succeeds == @allows_part(entry)
  claim if succeeds { @means_part(entry, result) }

  preset = match entry.color {
    some(name) => @preset(name)
    none => Preset { name: "white", rgb: color.white }
  }

  start = Look { level: 0, color: preset, spot: @spot(entry.aim), effect: none }
  Part { name: entry.name, at: entry.at, start }
}

// Writes over the settings that the entry gives, so the later of two entries wins.
fn ShowFile.record(self, entry: ChangeEntry, edit change: Change) {
  if entry.level is some(level) { change.level = level }
  if entry.color is some(name) { change.color = @preset(name) }
  if entry.aim is some(name) { change.spot = @spot(name) }
  if entry.effect is some(given) {
    name = given
      else fail Invalid { message: "an effect can't be null, but \"{no_effect}\" stops one" }
    change.effect = @effect_change(name)
  }
}

fn ShowFile.cue(self, entry: CueEntry, part_positions: Map<Text, Int>) -> Cue {
  proved require every name, part in part_positions {
    every other_name, other in part_positions { part != other or name == other_name }
  }

  proved require every name: Text { part_positions.has(name) == @has_part(name) }
  claim succeeds == @allows_cue(entry)
  claim if succeeds { entry.has_heading(result.heading) }
  claim if succeeds {
    every name, part in part_positions {
      @means_change(settings_for(name, entry.changes), result.changes.get(part) else Change {})
    }
  }

  var changes = Map<Int, Change>()
  for done, change in entry.changes {
    invariant every earlier in entry.changes[..done] { @allows_change(earlier, entry.blackout) }
    invariant every name, part in part_positions {
      @means_change(settings_for(name, entry.changes[..done]), changes.get(part) else Change {})
    }

    if entry.blackout and change.level is some(level) and level > 0 {
      fail Invalid { message: "a blackout can't set a level above 0" }
    }

    if change.lamps.is_empty() { fail Invalid { message: "a change names no lamps" } }

    for named, name in change.lamps {
      invariant named == 0 or @knows_settings(change)
      invariant every earlier in change.lamps[..named] { @has_part(earlier) }
      invariant every other, part in part_positions {
        before = settings_for(other, entry.changes[..done])
        @means_change(
          if change.lamps[..named].has(other) { before.under(change) } else { before },
          changes.get(part) else Change {},
        )
      }

      part = part_positions.get(name) else fail unknown("lamp", name)
      @record(change, edit changes.get_or_insert(part, Change {}))
    }
  }

  CueEntry { number, name, delay_ms, fade_ms, follow_ms, blackout, .. } = entry
  Cue { heading: Heading { number, name, delay_ms, fade_ms, follow_ms, blackout }, changes }
}

fn resolve(file: ShowFile) -> Show {
  claim succeeds == file.is_valid()
  claim if succeeds { file.means(result) }

  input.refuse_repeats("lamps", file.lamps.map(part => "{part.name}"))
  input.refuse_repeats("cues", file.cues.map(cue => "{cue.number}"))
  if file.effects.has(no_effect) {
    fail Invalid { message: "an effect can't be called \"{no_effect}\", since that stops one" }
  }

  var parts = List<Part>(), part_positions = Map<Text, Int>()
  for position, entry in file.lamps {
    invariant parts.size == position
    invariant every at in 0..position { file.allows_part(file.lamps[at]) }
    invariant every at in 0..position { file.means_part(file.lamps[at], parts[at]) }
    invariant every at in 0..position { part_positions.get(file.lamps[at].name) == at }
    invariant every name, at in part_positions {
      0 <= at < position and file.lamps[at].name == name
    }

    part = file.part(entry) catch e { fail Invalid { message: "lamp {entry.name}: {e.message}" } }
    parts.push(part)
    part_positions[entry.name] = position
  }

  cues = file.cues.map(entry => file.cue(entry, part_positions) catch e {
    fail Invalid { message: "cue {entry.number}: {e.message}" }
  })

  Show { stage: file.stage, parts, cues }
}

pub fn parse(text: Str) -> Show {
  // The show has the file's parts and cues, in the file's order and with all that it says of them.
  claim if succeeds {
    input.decode<ShowFile>(text) returns file and file.means(result)
  }

  // Once its JSON has been read, a show is accepted just when it's valid.
  claim if input.decode<ShowFile>(text) returns file { succeeds == file.is_valid() }

  resolve(input.decode<ShowFile>(text))
}
