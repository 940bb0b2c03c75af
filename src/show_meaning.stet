// What a show's file means, for the claims of its reader.
part of show_file

// What a cue says of one part, in the file's own words.
spec data Settings { level: Percent?, color: Text?, aim: Text?, effect: Text? }

spec fn Settings.under(self, later: ChangeEntry) -> Settings {
  Settings {
    level: later.level else @level,
    color: later.color else @color,
    aim: later.aim else @aim,
    effect: if later.effect is some(some(name)) { name } else { @effect },
  }
}

// Each setting comes from the last change that names the part and gives that setting.
spec fn settings_for(part: Text, changes: [ChangeEntry]) -> Settings {
  last = changes.last() else return Settings { level: none, color: none, aim: none, effect: none }
  earlier = settings_for(part, changes[..changes.size - 1])
  if last.lamps.has(part) { earlier.under(last) } else { earlier }
}

spec fn ShowFile.means_preset(self, name: Text, preset: Preset) -> Bool {
  preset.name == name and @colors.get(name) == preset.rgb
}

spec fn ShowFile.means_spot(self, name: Text, spot: Spot) -> Bool {
  spot.name == name and @spots.get(name) == spot.at
}

spec fn ShowFile.means_effect(self, name: Text, change: EffectChange) -> Bool {
  :start(effect) = change else return name == "off"
  entry = @effects.get(name) else return false
  name != "off"
    and effect.name == name
    and effect.shape == entry.shape
    and effect.pan == entry.pan
    and effect.tilt == entry.tilt
    and effect.period_ms == entry.period_ms
}

// Whether the change sets just what the file does, and to what each name stands for.
spec fn ShowFile.means_change(self, settings: Settings, change: Change) -> Bool {
  change.level == settings.level
    and match settings.color {
      some(name) => change.color is some(preset) and @means_preset(name, preset)
      none => change.color is none
    }
    and match settings.aim {
      some(name) => change.spot is some(spot) and @means_spot(name, spot)
      none => change.spot is none
    }
    and match settings.effect {
      some(name) => change.effect is some(effect) and @means_effect(name, effect)
      none => change.effect is none
    }
}

// A part starts dark and still, on its spot, and white unless the file gives it a color.
spec fn ShowFile.means_part(self, entry: PartEntry, part: Part) -> Bool {
  part.name == entry.name
    and part.at == entry.at
    and part.start.level == 0
    and part.start.effect is none
    and @means_spot(entry.aim, part.start.spot)
    and match entry.color {
      some(name) => @means_preset(name, part.start.color)
      none => part.start.color.rgb == Rgb { red: 255, green: 255, blue: 255 }
    }
}

spec fn CueEntry.has_heading(self, heading: Heading) -> Bool {
  heading.number == @number
    and heading.name == @name
    and heading.delay_ms == @delay_ms
    and heading.fade_ms == @fade_ms
    and heading.follow_ms == @follow_ms
    and heading.blackout == @blackout
}

spec fn ShowFile.means_cue(self, entry: CueEntry, cue: Cue) -> Bool {
  entry.has_heading(cue.heading) and every at, part in @lamps {
    @means_change(settings_for(part.name, entry.changes), cue.changes.get(at) else Change {})
  }
}

spec fn ShowFile.means(self, show: Show) -> Bool {
  show.stage == @stage
    and show.parts.size == @lamps.size
    and show.cues.size == @cues.size
    and (every at, entry in @lamps { @means_part(entry, show.parts[at]) })
    and every at, entry in @cues { @means_cue(entry, show.cues[at]) }
}

spec fn ShowFile.allows_part(self, entry: PartEntry) -> Bool {
  @spots.has(entry.aim) and if entry.color is some(name) { @colors.has(name) } else { true }
}

spec fn ShowFile.knows_settings(self, entry: ChangeEntry) -> Bool {
  (if entry.color is some(name) { @colors.has(name) } else { true })
    and (if entry.aim is some(name) { @spots.has(name) } else { true })
    and match entry.effect {
      some(some(name)) => name == "off" or @effects.has(name)
      some(none) => false
      none => true
    }
}

spec fn ShowFile.has_part(self, name: Text) -> Bool {
  any part in @lamps { part.name == name }
}

spec fn ShowFile.allows_change(self, change: ChangeEntry, is_blackout: Bool) -> Bool {
  @knows_settings(change)
    and change.lamps.size > 0
    and (not is_blackout or (change.level else 0) == 0)
    and every name in change.lamps { @has_part(name) }
}

spec fn ShowFile.allows_cue(self, entry: CueEntry) -> Bool {
  every change in entry.changes { @allows_change(change, entry.blackout) }
}

// Whether each name stands for exactly one thing, each change has a part, and no blackout is lit.
spec fn ShowFile.is_valid(self) -> Bool {
  (every later in 0..@lamps.size {
    every earlier in 0..later { @lamps[earlier].name != @lamps[later].name }
  })
    and (every later in 0..@cues.size {
      every earlier in 0..later { @cues[earlier].number != @cues[later].number }
    })
    and not @effects.has("off")
    and (every entry in @lamps { @allows_part(entry) })
    and every entry in @cues { @allows_cue(entry) }
}
