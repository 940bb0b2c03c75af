// What each kind of compromise costs, in points, for a lamp at full brightness. Both the matching
// of lamps and the ranking of cues go by these.
import ./channel { Top }
import ./color { Rgb }
import ./dimming { dimmer_value }
import ./show { Brightness, full_brightness }

pub const missing_lamp = 100.0
pub const lost_effect = 30.0

// A beam is wide enough to hide this many degrees, which also covers the steps of an 8-bit head.
const unnoticed_miss = 2.0

// It's squared so that a row of lamps that has to shift keeps its order. Two short moves then cost
// less than a long one past a neighbor.
pub fn position(displacement: F64) -> F64 { missing_lamp * displacement * displacement }

pub fn hue(wanted: Rgb, shown: Rgb) -> F64 { F64(color.difference(wanted, shown)) / 20.0 }

pub fn aim(miss_degrees: F64) -> F64 { max(miss_degrees - unnoticed_miss, 0.0) }

pub fn narrowed_effect(percent_kept: Int) -> F64 { lost_effect * F64(100 - percent_kept) / 100.0 }

// Half a point for each percent that a coarse dimmer is off. Unlike the others, this is what it
// costs at the given brightness.
pub fn level(brightness: Brightness, top: Top) -> F64 {
  50.0 * (F64(dimmer_value(brightness, top)) / F64(top) - share(brightness)).abs()
}

// A lamp at half brightness loses half as much.
pub fn share(brightness: Brightness) -> F64 { F64(brightness) / F64(full_brightness) }
