// What a festival lamp is there for.

// Each number is the position in the show of the part that the lamp plays.
// A double plays it just as the stand-in does.
pub type Duty = stand_in(Size) | double(Size) | spare | barred

pub fn Duty.part(self) -> Size? {
  match self {
    :stand_in(part) | :double(part) => part
    :spare | :barred => none
  }
}
