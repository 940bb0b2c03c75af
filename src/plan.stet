// What the band has decided about who plays what and how dim it may get, and the file that says so.
import json { Json }
import ./duty { Duty }
import ./input { Invalid }
import ./rig { Rig }
import ./show { Look, Percent, Show }

// Parts and lamps are given by their positions in the show and in the rig. The first lamp that a
// part is pinned on is its stand-in, and the rest are its doubles.
pub data Pin { part: Size, on: List<Size> }
pub data Least { part: Size, level: Percent }
pub data Plan { pins: List<Pin> = [], barred: List<Size> = [], least: List<Least> = [] }

// Whether its parts and lamps exist, and no two of its pins, nor a pin and the barred, share any.
// No part has two least levels.
pub spec fn Plan.fits(self, show: Show, rig: Rig) -> Bool {
  (every lamp in @barred { lamp < rig.lamps.size })
    and (every pin in @pins {
      pin.part < show.parts.size
        and every lamp in pin.on { lamp < rig.lamps.size and not @barred.has(lamp) }
    })
    and every at, pin in @pins {
      every other_at, other in @pins {
        at == other_at
          or (pin.part != other.part and every lamp in pin.on { not other.on.has(lamp) })
      }
    }
    and every at, least in @least {
      least.part < show.parts.size and every earlier in 0..at { @least[earlier].part != least.part }
    }
}

pub fn Plan.has_pin(self, part: Size) -> Bool { @pins.any(pin => pin.part == part) }

pub fn Plan.least_level(self, part: Size) -> Percent {
  @least.first_where(least => least.part == part)?.level else 0
}

// The look that a part plays in each cue: the show's, raised to its least level. A blackout stays
// dark even so.
pub fn Plan.track(self, show: Show, part: Size) -> List<Look> {
  require part < show.parts.size
  claim result.size == show.cues.size

  // Only the level changes, and not in a blackout.
  claim every at, look in show.track(part) {
    raised = max(look.level, @least_level(part))
    result[at] == Look { ..look, level: if show.cues[at].heading.blackout { 0 } else { raised } }
  }

  least = @least_level(part)
  var looks = show.track(part)
  for at, cue in show.cues {
    if not cue.heading.blackout { looks[at].level = max(looks[at].level, least) }
  }

  looks
}

// A lamp that the plan doesn't name is spare, and so is open to the matching.
pub fn Plan.duty(self, lamp: Size) -> Duty {
  if @barred.has(lamp) { return :barred }
  pin = @pins.first_where(pin => pin.on.has(lamp)) else return :spare
  if pin.on[0] == lamp { :stand_in(pin.part) } else { :double(pin.part) }
}

data PlanFile is Json {
  pins: List<PinEntry> = [],
  barred: List<Text> = [],
  least: List<LeastEntry> = [],
}

data LeastEntry { part: Text, level: Percent }

// Both are needed. They're optional here so that the message can say whose pin has no lamps.
data PinEntry { part: Text?, on: List<Text>? }

fn PinEntry.lamp_names(self) -> List<Text> { @on else [] }

spec fn are_called(lamps: [Size], names: [Text], rig: Rig) -> Bool {
  lamps.size == names.size
    and every at, lamp in lamps { lamp < rig.lamps.size and rig.lamps[lamp].name == names[at] }
}

spec fn PinEntry.means(self, pin: Pin, show: Show, rig: Rig) -> Bool {
  pin.part < show.parts.size
    and @part == show.parts[pin.part].name
    and @on is some(names)
    and are_called(pin.on, names, rig)
}

spec fn LeastEntry.means(self, least: Least, show: Show) -> Bool {
  least.part < show.parts.size and @part == show.parts[least.part].name and @level == least.level
}

spec fn PlanFile.means(self, plan: Plan, show: Show, rig: Rig) -> Bool {
  are_called(plan.barred, @barred, rig)
    and plan.pins.size == @pins.size
    and every at, entry in @pins { entry.means(plan.pins[at], show, rig) }
    and plan.least.size == @least.size
    and every at, entry in @least { entry.means(plan.least[at], show) }
}

spec fn are_known(names: [Text], rig: Rig) -> Bool {
  every name in names {
    any lamp in rig.lamps { lamp.name == name }
  }
}

spec fn PinEntry.is_valid(self, show: Show, rig: Rig) -> Bool {
  (some(name), some(names)) = (@part, @on) else return false
  (any part in show.parts { part.name == name }) and are_known(names, rig)
}

// Whether each pin is whole, each name is known, and no festival lamp is there twice, nor a
// part twice in one list.
spec fn PlanFile.is_valid(self, show: Show, rig: Rig) -> Bool {
  (every pin in @pins { pin.is_valid(show, rig) })
    and are_known(@barred, rig)
    and input.are_distinct(@pins.filter_map(pin => pin.part))
    and input.are_distinct(@pins.flat_map(pin => pin.lamp_names()) + @barred)
    and (every entry in @least {
      any part in show.parts { part.name == entry.part }
    })
    and input.are_distinct(@least.map(entry => entry.part))
}

fn find_part(show: Show, name: Str) -> Size {
  at = show.parts.find_where(part => part.name == name)
  at else fail Invalid { message: "no part is called \"{name}\"" }
}

fn find_lamps(rig: Rig, names: [Text]) -> List<Size> {
  claim succeeds == are_known(names, rig)
  claim if succeeds { are_called(result, names, rig) }

  names.map(name => {
    at = rig.lamps.find_where(lamp => lamp.name == name)
    Size(at else fail Invalid { message: "no festival lamp is called \"{name}\"" })
  })
}

fn PinEntry.resolve(self, number: Int, show: Show, rig: Rig) -> Pin {
  claim succeeds == @is_valid(show, rig)
  claim if succeeds { @means(result, show, rig) }

  part = @part else fail Invalid { message: "pin {number} has no \"part\"" }
  on = @on else fail Invalid { message: "the pin of \"{part}\" has no \"on\"" }
  Pin { part: find_part(show, part), on: find_lamps(rig, on) }
}

fn LeastEntry.resolve(self, show: Show) -> Least {
  claim succeeds == any part in show.parts { part.name == @part }
  claim if succeeds { @means(result, show) }

  Least { part: find_part(show, @part), level: @level }
}

// If no name comes twice among all the pins' lamps, then no two pins share one.
proof fn pins_are_apart(pins: [PinEntry]) {
  require input.are_distinct(pins.flat_map(pin => pin.lamp_names()))
  claim every later in 0..pins.size {
    every earlier in 0..later {
      every name in pins[later].lamp_names() { not pins[earlier].lamp_names().has(name) }
    }
  }

  last = pins.last() else return
  rest = pins[..pins.size - 1]
  before = rest.flat_map(pin => pin.lamp_names())
  prove pins.flat_map(pin => pin.lamp_names()) == before + last.lamp_names()
  prove every name in last.lamp_names() { not before.has(name) }
  pins_are_apart(rest)
}

pub fn Plan.parse(text: Str, show: Show, rig: Rig) -> Plan {
  // The plan has just the file's pins, barred lamps and least levels, each by its name and in the
  // file's order.
  claim if succeeds {
    input.decode<PlanFile>(text) returns file and file.means(result, show, rig)
  }

  claim if succeeds { result.fits(show, rig) }

  // Once its JSON has been read, a plan is accepted just when it's valid.
  claim if input.decode<PlanFile>(text) returns file { succeeds == file.is_valid(show, rig) }

  file = input.decode<PlanFile>(text)
  pins = List.filled_by(file.pins.size, at => file.pins[at].resolve(at + 1, show, rig))
  barred = find_lamps(rig, file.barred)
  least = file.least.map(entry => entry.resolve(show))

  if input.first_repeat(file.pins.filter_map(pin => pin.part)) is some(name) {
    fail Invalid { message: "the part \"{name}\" is pinned twice" }
  }

  if input.first_repeat(file.least.map(entry => entry.part)) is some(name) {
    fail Invalid { message: "the part \"{name}\" is given a least level twice" }
  }

  var named = file.pins.flat_map(pin => pin.lamp_names())
  named.extend(file.barred)
  if input.first_repeat(named) is some(name) {
    fail Invalid { message: "the festival lamp \"{name}\" is named twice" }
  }

  proof pins_are_apart(file.pins)
  prove every pin in file.pins {
    every name in pin.lamp_names() { not file.barred.has(name) }
  }

  Plan { pins, barred, least }
}

// A least level never lowers a level, and raises no part but its own, and that only as far as it
// says.
pub proof fn least_only_raises_its_part(plan: Plan, show: Show, part: Size, cue: Size) {
  require part < show.parts.size and cue < show.cues.size

  written = show.track(part)[cue]
  played = plan.track(show, part)[cue]
  claim played.level >= written.level
  claim played == written
    or any least in plan.least { least.part == part and least.level == played.level }
}

// With no least levels, or only ones of 0, every part plays just the show's looks.
pub proof fn least_of_zero_changes_no_look(plan: Plan, show: Show, part: Size) {
  require part < show.parts.size and every least in plan.least { least.level == 0 }

  claim plan.track(show, part) == show.track(part)
}
