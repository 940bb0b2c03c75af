// Turns the band's brightness into a value for a festival lamp's dimmer.
import ./channel { Top, Value, rescale }
import ./show { Brightness, full_brightness }

pub fn dimmer_value(brightness: Brightness, top: Top) -> Value {
  claim result <= top

  // What's dark stays dark, and even the faintest glow stays lit.
  claim (result == 0) == (brightness == 0)
  claim (result * full_brightness - brightness * top).abs() < full_brightness

  if brightness == 0 { 0 } else { max(rescale(brightness, full_brightness, top), 1) }
}

test "a level becomes the same share of the dimmer's range" {
  expect dimmer_value(full_brightness, 65_535) == 65_535
  expect dimmer_value(full_brightness / 2, 255) == 128
  expect dimmer_value(0, 255) == 0
}

test "a lamp that only switches is on at any level" { expect dimmer_value(1, 1) == 1 }
