// The colors that a festival lamp can make, and which of them stands in for one of the band's.
import json { Json }
import ./channel { Top, Value, rescale }
import ./color { Rgb, difference }

pub type Filter = Rgb where it.peak() > 0, "can't be black, which lets no light through"

// `value` is what the desk sends to bring this filter into the beam.
pub data Slot { value: Value, color: Filter }
pub type Wheel = List<Slot> where it.size > 0, "needs at least one slot"

pub type Palette = rgb(Top) | wheel(Wheel) | gel(Filter)
pub Palette is Json

pub data Mix { red: Value, green: Value, blue: Value }

// What the desk sends. A gel takes no value.
pub type ColorValue = rgb(Mix) | wheel(Value) | gel
pub ColorValue is Json

// `shown` is the color that comes out of the lamp.
pub data Substitute { value: ColorValue, shown: Rgb }

pub spec fn Palette.accepts(self, value: ColorValue) -> Bool {
  match self {
    :rgb(top) => value is :rgb(mix) and mix.red <= top and mix.green <= top and mix.blue <= top
    :wheel(slots) => value is :wheel(sent) and any slot in slots { slot.value == sent }
    :gel(_) => value is :gel
  }
}

pub fn Palette.nearest(self, wanted: Rgb) -> Substitute {
  claim @accepts(result.value)

  // The desk picks the slot whose color is said to be shown, and no other slot is nearer.
  claim if self is :wheel(slots) {
    (any slot in slots {
      result.value == :wheel(slot.value) and result.shown == slot.color
    })
      and every slot in slots {
        difference(result.shown, wanted) <= difference(slot.color, wanted)
      }
  }

  match self {
    :rgb(top) => mix_nearest(wanted.at_full(), top)
    :wheel(slots) => {
      slot = slots.min_by(slot => difference(slot.color, wanted)) else panic("a wheel has a slot")
      Substitute { value: :wheel(slot.value), shown: slot.color }
    }
    :gel(filter) => Substitute { value: :gel, shown: filter }
  }
}

fn mix_nearest(wanted: Rgb, top: Top) -> Substitute {
  mix = Mix {
    red: rescale(wanted.red, 255, top),
    green: rescale(wanted.green, 255, top),
    blue: rescale(wanted.blue, 255, top),
  }

  shown = Rgb {
    red: u8(rescale(mix.red, top, 255)),
    green: u8(rescale(mix.green, top, 255)),
    blue: u8(rescale(mix.blue, top, 255)),
  }

  Substitute { value: :rgb(mix), shown }
}
