// The colors that a festival lamp can make, and which of them is nearest to one of the band's.
import json { Json }
import ./channel { Top, Value, rescale }
import ./color { Rgb, difference }

pub type Filter = Rgb where it.peak() > 0, "can't be black, which lets no light through"

// `value` is what the desk sends to bring this filter into the beam.
pub data Slot { value: Value, color: Filter }
pub type Wheel = List<Slot> where it.size > 0, "needs at least one slot"

pub type Palette = rgb(Top) | wheel(Wheel) | gel(Filter)
pub Palette is Json

pub data Mix { red: Value, green: Value, blue: Value }

// What the desk sends. A gel takes no value.
pub type ColorValue = rgb(Mix) | wheel(Value) | gel
pub ColorValue is Json

// `shown` is the color that comes out of the lamp.
pub data Substitute { value: ColorValue, shown: Rgb }

pub spec fn Palette.accepts(self, value: ColorValue) -> Bool {
  match self {
    :rgb(top) => value is :rgb(mix) and mix.red <= top and mix.green <= top and mix.blue <= top
    :wheel(slots) => value is :wheel(sent) and any slot in slots { slot.value == sent }
    :gel(_) => value is :gel
  }
}

pub fn Palette.nearest(self, wanted: Rgb) -> Substitute {
  claim @accepts(result.value)

  // The desk picks the slot whose color is said to be shown, and no other slot is nearer.
  claim if self is :wheel(slots) {
    (any slot in slots {
      result.value == :wheel(slot.value) and result.shown == slot.color
    })
      and every slot in slots {
        difference(result.shown, wanted) <= difference(slot.color, wanted)
      }
  }

  // No slot that's as near is brighter.
  claim if self is :wheel(slots) {
    every slot in slots {
      if difference(slot.color, wanted) == difference(result.shown, wanted) {
        slot.color.peak() <= result.shown.peak()
      }
    }
  }

  // A lamp that mixes with eight bits or more shows the very hue.
  claim if self is :rgb(top) and top >= 255 {
    result.value is :rgb(mix) and mix.shown(top) == wanted.at_full()
  }

  // With fewer, no mix that's a step away is nearer.
  claim if self is :rgb(top) and top < 255 {
    result.value is :rgb(mix) and mix.beats_neighbors(wanted.at_full(), top)
  }

  match self {
    :rgb(top) => mix_nearest(wanted.at_full(), top)
    :wheel(slots) => {
      slot = slots.min_by(slot => (difference(slot.color, wanted), -Int(slot.color.peak())))
        else panic("a wheel has a slot")
      Substitute { value: :wheel(slot.value), shown: slot.color }
    }
    :gel(filter) => Substitute { value: :gel, shown: filter }
  }
}

// The color that comes out of the lamp when the desk sends this value.
pub fn Palette.shown(self, value: ColorValue) -> Rgb {
  match (self, value) {
    (:rgb(top), :rgb(mix)) => mix.shown(top)
    (:wheel(slots), :wheel(sent)) =>
      (slots.first_where(slot => slot.value == sent) else panic("the value is a slot's")).color
    (:gel(filter), :gel) => filter
    else => panic("the value is for this lamp")
  }
}

fn Mix.is_within(self, top: Top) -> Bool { @red <= top and @green <= top and @blue <= top }

fn Mix.shown(self, top: Top) -> Rgb {
  require @is_within(top)

  Rgb {
    red: u8(rescale(@red, top, 255)),
    green: u8(rescale(@green, top, 255)),
    blue: u8(rescale(@blue, top, 255)),
  }
}

// Whether the other mix is at full strength, and each of its values is within a step of this one's.
spec fn Mix.has_neighbor(self, other: Mix, top: Top) -> Bool {
  max(other.red, max(other.green, other.blue)) == top
    and (other.red - @red).abs() <= 1
    and (other.green - @green).abs() <= 1
    and (other.blue - @blue).abs() <= 1
}

spec fn Mix.beats_neighbors(self, wanted: Rgb, top: Top) -> Bool {
  @is_within(top) and every other: Mix {
    if @has_neighbor(other, top) {
      difference(@shown(top), wanted) <= difference(other.shown(top), wanted)
    }
  }
}

fn Mix.neighbors(self, top: Top) -> List<Mix> {
  claim every mix in result { mix.is_within(top) }
  claim every other: Mix {
    if @has_neighbor(other, top) { result.has(other) }
  }

  var mixes = List<Mix>()
  for red in max(@red - 1, 0)..min(@red + 1, top) + 1 {
    for green in max(@green - 1, 0)..min(@green + 1, top) + 1 {
      for blue in max(@blue - 1, 0)..min(@blue + 1, top) + 1 {
        invariant every other: Mix {
          if @has_neighbor(other, top)
              and (other.red, other.green, other.blue) < (red, green, blue) {
            mixes.has(other)
          }
        }

        if red == top or green == top or blue == top { mixes.push(Mix { red, green, blue }) }
      }
    }
  }

  mixes
}

// With fewer than eight bits, the nearest red, green and blue needn't give the nearest color. So
// this steps to a better mix for as long as there is one.
fn refined(start: Mix, wanted: Rgb, top: Top) -> Mix {
  require start.is_within(top)
  claim result.beats_neighbors(wanted, top)

  var mix = start
  loop {
    best = mix.neighbors(top).min_by(next => difference(next.shown(top), wanted))
      else panic("a mix at full strength is its own neighbor")
    if difference(best.shown(top), wanted) >= difference(mix.shown(top), wanted) { return mix }
    mix = best
  }
}

fn mix_nearest(wanted: Rgb, top: Top) -> Substitute {
  claim result.value is :rgb(mix) and mix.is_within(top) and result.shown == mix.shown(top)
  claim if top >= 255 { result.shown == wanted }

  rounded = Mix {
    red: rescale(wanted.red, 255, top),
    green: rescale(wanted.green, 255, top),
    blue: rescale(wanted.blue, 255, top),
  }

  mix = if top >= 255 { rounded } else { refined(rounded, wanted, top) }
  Substitute { value: :rgb(mix), shown: mix.shown(top) }
}
