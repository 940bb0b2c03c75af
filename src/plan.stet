// What the band has decided about who plays what, and the file that says so.
import json { Json }
import ./duty { Duty }
import ./input { Invalid }
import ./rig { Rig }
import ./show { Show }

// Lamps are given by their positions in the show and in the rig. The first that a part is pinned on
// is its stand-in, and the rest are its doubles.
pub data Pin { band_lamp: Size, on: List<Size> }
pub data Plan { pins: List<Pin> = [], barred: List<Size> = [] }

pub fn Plan.has_pin(self, band_lamp: Size) -> Bool { @pins.any(pin => pin.band_lamp == band_lamp) }

// A lamp that the plan doesn't name is spare, and so is open to the matching.
pub fn Plan.duty(self, lamp: Size) -> Duty {
  if @barred.has(lamp) { return :barred }
  pin = @pins.first_where(pin => pin.on.has(lamp)) else return :spare
  if pin.on[0] == lamp { :stand_in(pin.band_lamp) } else { :double(pin.band_lamp) }
}

data PlanFile is Json { pins: List<PinEntry> = [], barred: List<Text> = [] }

// Both are needed. They're optional here so that the message can say whose pin has no lamps.
data PinEntry { part: Text?, on: List<Text>? }

fn find_part(show: Show, name: Str) -> Size {
  at = show.lamps.find_where(lamp => lamp.name == name)
  at else fail Invalid { message: "no part is called \"{name}\"" }
}

fn find_lamps(rig: Rig, names: [Text]) -> List<Size> {
  names.map(name => {
    at = rig.lamps.find_where(lamp => lamp.name == name)
    Size(at else fail Invalid { message: "no festival lamp is called \"{name}\"" })
  })
}

fn PinEntry.resolve(self, number: Int, show: Show, rig: Rig) -> Pin {
  part = @part else fail Invalid { message: "pin {number} has no \"part\"" }
  on = @on else fail Invalid { message: "the pin of \"{part}\" has no \"on\"" }
  Pin { band_lamp: find_part(show, part), on: find_lamps(rig, on) }
}

pub fn parse(text: Str, show: Show, rig: Rig) -> Plan {
  file = input.decode<PlanFile>(text)
  pins = List.filled_by(file.pins.size, at => file.pins[at].resolve(at + 1, show, rig))
  barred = find_lamps(rig, file.barred)

  if input.first_repeat(file.pins.filter_map(pin => pin.part)) is some(name) {
    fail Invalid { message: "the part \"{name}\" is pinned twice" }
  }

  if input.first_repeat(file.pins.flat_map(pin => pin.on else []) + file.barred) is some(name) {
    fail Invalid { message: "the festival lamp \"{name}\" is named twice" }
  }

  Plan { pins, barred }
}
