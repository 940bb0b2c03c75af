// Colors of light.

pub data Rgb { red: u8, green: u8, blue: u8 }

pub const white = Rgb { red: 255, green: 255, blue: 255 }

// The strongest of the three parts, which says how brightly the color burns.
pub fn Rgb.peak(self) -> u8 { max(@red, max(@green, @blue)) }
