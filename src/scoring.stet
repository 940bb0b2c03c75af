// What each kind of compromise costs, in points, for a part at full brightness. Both the matching
// of lamps and the ranking of cues go by these.
import ./channel { Top }
import ./color { Rgb }
import ./dimming { dimmer_value }
import ./points { Points, one_point }
import ./show { Brightness, full_brightness }
import ./stage { Displacement }

pub const no_stand_in: Points = 100 * one_point
pub const lost_effect: Points = 30 * one_point

// A beam is wide enough to hide this many degrees, which also covers the steps of an 8-bit head.
const unnoticed_miss = 2.0

// It's squared so that a row of lamps that has to shift keeps its order. Two short moves then cost
// less than a long one past a neighbor.
pub fn place(displacement: Displacement) -> Points { displacement.squared(no_stand_in) }

pub fn hue(wanted: Rgb, shown: Rgb) -> Points { color.difference(wanted, shown) * (one_point / 20) }

pub fn noticed_miss(miss_degrees: F64) -> F64 { max(miss_degrees - unnoticed_miss, 0.0) }

pub fn aim(miss_degrees: F64) -> Points {
  (noticed_miss(miss_degrees) * F64(one_point)).round().to_int() else panic("it's at most 180°")
}

pub fn narrowed_effect(percent_kept: Int) -> Points { (100 - percent_kept) * (lost_effect / 100) }

// Half a point for each percent that a coarse dimmer is off. Unlike the others, this is what it
// costs at the given brightness.
pub fn level(brightness: Brightness, top: Top) -> Points {
  off = (dimmer_value(brightness, top) * full_brightness - brightness * top).abs()
  (50 * Int(one_point) * off).ceil_div(top * full_brightness)
}
