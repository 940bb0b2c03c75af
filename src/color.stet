// Colors of light.
import colors

pub data Rgb { red: u8, green: u8, blue: u8 }

pub Rgb is Shown {
  fn text(self) -> Text { "#{Int(@red).hex(2)}{Int(@green).hex(2)}{Int(@blue).hex(2)}" }
}

pub Rgb is FromText {
  misfit = "must be an opaque CSS color, such as #ffbf00 or orange"

  fn read(text: Str) -> Rgb? {
    color = try colors.parse(text)
    if color.alpha() != 255 { return none }
    Rgb { red: color.red(), green: color.green(), blue: color.blue() }
  }
}

pub const white = Rgb { red: 255, green: 255, blue: 255 }

// The strongest of the three parts, which says how brightly the color burns.
pub fn Rgb.peak(self) -> u8 { max(@red, max(@green, @blue)) }

expect Rgb.read("#ffbf00") == Rgb { red: 255, green: 191, blue: 0 }
expect Rgb.read("white") == white
expect Rgb.read("transparent") is none
