// The festival's stage and lamps, and the file that lists them.
import json { Json }
import ./channel { Top }
import ./head { Head }
import ./input { Invalid }
import ./palette { Palette }
import ./stage { Name, Point, Stage }

// A fixed lamp has been focused on one point by hand.
pub type Beam = fixed(Point) | moving(Head)

// `dimmer` is the value for full brightness.
pub data Lamp { name: Name, at: Point, dimmer: Top, color: Palette, beam: Beam }

pub data Rig is Json { stage: Stage, lamps: List<Lamp> }

pub fn Rig.parse(text: Str) -> Rig {
  // The checks change nothing, and a name in the scenes is only ever one lamp's.
  claim if succeeds { result == input.decode<Rig>(text) }
  claim if succeeds {
    every later in 0..result.lamps.size {
      every earlier in 0..later { result.lamps[earlier].name != result.lamps[later].name }
    }
  }

  rig = input.decode<Rig>(text)
  input.refuse_repeats("lamps", rig.lamps.map(lamp => "{lamp.name}"))
  for lamp in rig.lamps {
    if lamp.beam == :fixed(lamp.at) {
      fail Invalid { message: "lamp {lamp.name}: it can't be focused on the point where it hangs" }
    }

    if lamp.color is :wheel(slots) and Set.of(slots.map(slot => slot.value)).size < slots.size {
      fail Invalid { message: "lamp {lamp.name}: two slots of its wheel have the same value" }
    }
  }

  rig
}
