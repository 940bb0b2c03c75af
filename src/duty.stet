// What a festival lamp is there for.

// Each number is the position of one of the band's lamps, whose part the festival's lamp plays.
// A double plays it just as the stand-in does.
pub type Duty = stand_in(Size) | double(Size) | spare | barred

pub fn Duty.band_lamp(self) -> Size? {
  match self {
    :stand_in(part) | :double(part) => part
    :spare | :barred => none
  }
}
