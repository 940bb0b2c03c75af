fn named(name: Str) -> Rgb { Rgb.read(name) else panic("that's a color") }

fn wheel_of(names: [Str]) -> Palette {
  :wheel(List.filled_by(names.size, at => Slot { value: at * 10, color: named(names[at]) }))
}

test "a wheel turns to the color that looks nearest" {
  wheel = wheel_of(["white", "red", "orange", "lime", "blue", "magenta"])
  expect wheel.nearest(named("#ffbf00")) == Substitute { value: :wheel(20), shown: named("orange") }
  expect wheel.nearest(named("crimson")).value == :wheel(10)
  expect wheel.nearest(named("ivory")).value == :wheel(0)
  expect wheel.nearest(named("purple")).value == :wheel(50)
}

test "a dark color is matched by its hue" {
  expect wheel_of(["blue", "yellow"]).nearest(named("#202000")).shown == named("yellow")
}

test "of two slots that are as near, the first is used" {
  expect wheel_of(["blue", "red", "red"]).nearest(named("red")).value == :wheel(10)
}

// Few choices, so that a wheel often has several shades of one hue.
table Strength | value: u8 {
  off          | 0
  half         | 128
  full         | 255
}

fn shade(strengths: [Strength; 3]) -> Rgb {
  Rgb { red: strengths[0].value, green: strengths[1].value, blue: strengths[2].value }
}

test "a wheel takes the first of the brightest of its nearest slots" (
  shades: List<[Strength; 3]>,
  wanted: Rgb,
) {
  filters = [named("#202020")] + shades.map(shade).filter(rgb => rgb != named("black"))
  slots = List.filled_by(filters.size, at => Slot { value: at, color: filters[at] })
  least = filters.map(rgb => difference(rgb, wanted)).min()
  nearest = slots.filter(slot => difference(slot.color, wanted) == least)
  strongest = nearest.map(slot => max(slot.color.red, max(slot.color.green, slot.color.blue)))
  first = strongest.find_where(peak => peak == strongest.max()) else panic("there's a slot")
  expect Palette.wheel(slots).nearest(wanted).value == :wheel(nearest[first].value)
}

test "a mixing lamp is given the hue at full strength, in its own range" {
  expect Palette.rgb(1000).nearest(named("#804000")).value
    == :rgb(Mix { red: 1000, green: 502, blue: 0 })

  expect Palette.rgb(1).nearest(named("#ffbf00")).shown == named("yellow")
}

test "a lamp with eight bits or more mixes any hue exactly" (wanted: Rgb, extra: u16) {
  expect Palette.rgb(255 + Int(extra)).nearest(wanted).shown == wanted.at_full()
}

test "a lamp whose colors only switch takes the mix that looks nearest" {
  // Rounding red, green and blue each by itself would give yellow, which is twice as far off.
  expect Palette.rgb(1).nearest(named("#ff8000"))
    == Substitute { value: :rgb(Mix { red: 1, green: 0, blue: 0 }), shown: named("red") }
}

// How much further off the chosen mix looks than the best of all the mixes at full strength.
fn shortfall(wanted: Rgb, top: Top) -> Int {
  chosen = difference(Palette.rgb(top).nearest(wanted).shown, wanted)
  values = List.filled_by(top + 1, step => u8((510 * step + top) / (2 * top)))
  full = values[top]
  var least = Int.max_value()
  for a in values {
    for b in values {
      for (red, green, blue) in [(full, a, b), (a, full, b), (a, b, full)] {
        least = min(least, difference(Rgb { red, green, blue }, wanted))
      }
    }
  }

  chosen - least
}

type FewSteps = Int where 1 <= it <= 6

test "no other mix of a very coarse lamp looks nearer" (wanted: Rgb, top: FewSteps) {
  expect shortfall(wanted, top) == 0
}

// From seven steps up, the search can stop at a mix that's only the best of its neighbors.
test "a finer lamp's mix is within a thousandth of its best" {
  wanted = named(each("#ffd9a0", "#ffa000", "#00c8b4", "#ff0010", "#3a07ff", "#0dff21"))
  expect shortfall(wanted, each(7, 15, 31, 100)) <= 1
}

test "a gel stays as it is" {
  expect Palette.gel(named("orange")).nearest(named("blue"))
    == Substitute { value: :gel, shown: named("orange") }
}

test "the value that's sent gives the color that was promised" (wanted: Rgb, top: Top) {
  palette = each(Palette.rgb(top), wheel_of(["white", "red", "blue"]), Palette.gel(named("orange")))
  substitute = palette.nearest(wanted)
  expect palette.shown(substitute.value) == substitute.shown
}
