fn named(name: Str) -> Rgb { Rgb.read(name) else panic("that's a color") }

fn wheel_of(names: [Str]) -> Palette {
  :wheel(List.filled_by(names.size, at => Slot { value: at * 10, color: named(names[at]) }))
}

test "a wheel turns to the color that looks nearest" {
  wheel = wheel_of(["white", "red", "orange", "lime", "blue", "magenta"])
  expect wheel.nearest(named("#ffbf00")) == Substitute { value: :wheel(20), shown: named("orange") }
  expect wheel.nearest(named("crimson")).value == :wheel(10)
  expect wheel.nearest(named("ivory")).value == :wheel(0)
  expect wheel.nearest(named("purple")).value == :wheel(50)
}

test "a dark color is matched by its hue" {
  expect wheel_of(["blue", "yellow"]).nearest(named("#202000")).shown == named("yellow")
}

test "of two slots that are as near, the first is used" {
  expect wheel_of(["blue", "red", "red"]).nearest(named("red")).value == :wheel(10)
}

test "a mixing lamp is given the hue at full strength, in its own range" {
  expect Palette.rgb(1000).nearest(named("#804000")).value
    == :rgb(Mix { red: 1000, green: 502, blue: 0 })

  expect Palette.rgb(1).nearest(named("#ffbf00")).shown == named("yellow")
}

test "a lamp with eight bits or more mixes any hue exactly" (wanted: Rgb, extra: u16) {
  expect Palette.rgb(255 + Int(extra)).nearest(wanted).shown == wanted.at_full()
}

test "a gel stays as it is" {
  expect Palette.gel(named("orange")).nearest(named("blue"))
    == Substitute { value: :gel, shown: named("orange") }
}
