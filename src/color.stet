// Colors of light.
import colors
import ./channel { rescale }

pub data Rgb { red: u8, green: u8, blue: u8 }

pub Rgb is Shown {
  fn text(self) -> Text { "#{Int(@red).hex(2)}{Int(@green).hex(2)}{Int(@blue).hex(2)}" }
}

pub Rgb is FromText {
  misfit = "must be an opaque CSS color, such as #ffbf00 or orange"

  fn read(text: Str) -> Rgb? {
    color = try colors.parse(text)
    if color.alpha() != 255 { return none }
    Rgb { red: color.red(), green: color.green(), blue: color.blue() }
  }
}

pub const white = Rgb { red: 255, green: 255, blue: 255 }

// The strongest of its red, green and blue, which says how brightly the color burns.
pub fn Rgb.peak(self) -> u8 { max(@red, max(@green, @blue)) }

// The same hue at full strength. A desk dims with the dimmer, so that's where a dark color's
// darkness goes. Black has no hue, and gives white.
pub fn Rgb.at_full(self) -> Rgb {
  peak = Int(@peak())
  if peak == 0 { return white }
  Rgb {
    red: u8(rescale(@red, peak, 255)),
    green: u8(rescale(@green, peak, 255)),
    blue: u8(rescale(@blue, peak, 255)),
  }
}

fn Rgb.oklab(self) -> (F64, F64, F64) { colors.rgb(@red, @green, @blue).to_oklab() }

// How different two hues look, in thousandths of Oklab's unit. Red and blue are 537 apart.
pub fn difference(first: Rgb, second: Rgb) -> Size {
  (a, b) = (first.at_full().oklab(), second.at_full().oklab())
  distance = ((a.0 - b.0).powi(2) + (a.1 - b.1).powi(2) + (a.2 - b.2).powi(2)).sqrt()
  Size((distance * 1000.0).round().to_int() else panic("Oklab's coordinates are small"))
}

expect difference(Rgb { red: 255, green: 0, blue: 0 }, Rgb { red: 0, green: 0, blue: 255 }) == 537
expect difference(Rgb { red: 255, green: 0, blue: 0 }, Rgb { red: 40, green: 0, blue: 0 }) == 0
expect Rgb.read("#ffbf00") == Rgb { red: 255, green: 191, blue: 0 }
expect Rgb.read("white") == white
expect Rgb.read("transparent") is none
