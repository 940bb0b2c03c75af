// Values that the tests of several modules share.
import ./color { Rgb }
import ./head { Axis, Head }
import ./input { Invalid }
import ./palette { Slot }
import ./plan { Pin, Plan }
import ./points { Points, one_point }
import ./rig { Lamp, Rig }
import ./show { Part, Change, Cue, Effect, Heading, Look, Percent, Preset, Show, Spot }
import ./stage { Displacement, Name, Point, Stage }

pub const club = Stage { width: 800, depth: 500, height: 400 }
pub const cube = Stage { width: 1000, depth: 1000, height: 1000 }

pub const white = Preset { name: "white", rgb: Rgb { red: 255, green: 255, blue: 255 } }
pub const red = Preset { name: "red", rgb: Rgb { red: 255, green: 0, blue: 0 } }
pub const blue = Preset { name: "blue", rgb: Rgb { red: 0, green: 0, blue: 255 } }
pub const black = Preset { name: "black", rgb: Rgb { red: 0, green: 0, blue: 0 } }

pub const singer = Spot { name: "singer", at: Point { x: 0, y: 100, z: 100 } }
pub const drums = Spot { name: "drums", at: Point { x: 0, y: 400, z: 100 } }

pub const swirl = Effect { name: "swirl", shape: :circle, pan: 20, tilt: 10, period_ms: 4000 }

pub const dark = Look { level: 0, color: white, spot: singer, effect: none }
pub const lit = Look { ..dark, level: 100 }

// A place on the club's truss, which is right above the drums.
pub fn on_truss(x: i32) -> Point { Point { x, y: 400, z: 400 } }

pub fn out_of_place(percent: i32) -> Displacement {
  stage.displacement(club, on_truss(0), club, on_truss(8 * percent))
}

pub fn part_at(name: Str, x: i32) -> Part { Part { name, at: on_truss(x), start: dark } }

pub fn cue(number: Int, changes: [(Int, Change)], blackout: Bool = false) -> Cue {
  Cue { heading: Heading { number: "{number}", blackout }, changes: Map.of_pairs(changes) }
}

// A show for one part, with a cue for each change.
pub fn solo(changes: [Change]) -> Show {
  cues = List.filled_by(changes.size, at => cue(at + 1, [(0, changes[at])]))
  Show { stage: club, parts: [part_at("Solo", 0)], cues }
}

// One value is one degree, so pan's middle is 270 and tilt's is 135.
pub const plain_head = Head {
  pan: Axis { degrees: 540, max: 540 },
  tilt: Axis { degrees: 270, max: 270 },
}

// A festival lamp that can do anything.
pub fn mover(name: Name, x: i32) -> Lamp {
  Lamp { name, at: on_truss(x), dimmer: 255, color: :rgb(255), beam: :moving(plain_head) }
}

// A festival lamp with a clear gel, focused on the singer.
pub fn par(name: Name, x: i32) -> Lamp {
  Lamp { name, at: on_truss(x), dimmer: 255, color: :gel(white.rgb), beam: :fixed(singer.at) }
}

// Few choices, so that generated parts share their colors and spots.
pub table Tint | preset: Preset {
  clear        | white
  warm         | red
  cold         | blue
  dim          | Preset { name: "dim", rgb: Rgb { red: 64, green: 0, blue: 0 } }
  black        | black
}

// The last is just where a lamp in the middle of the truss hangs.
pub table Aim | spot: Spot {
  front       | singer
  back        | drums
  truss       | Spot { name: "ball", at: on_truss(0) }
}

pub data Request { level: Percent, tint: Tint, aim: Aim, swings: (u8, u8)? }

pub fn Request.look(self) -> Look {
  Look {
    level: @level,
    color: @tint.preset,
    spot: @aim.spot,
    effect: @swings.map(((pan, tilt)) => Effect { ..swirl, pan, tilt }),
  }
}

// The change that gives a part this look, whatever it had before.
pub fn Request.change(self) -> Change {
  Look { level, color, spot, effect } = @look()
  Change {
    level,
    color,
    spot,
    effect: if effect is some(started) { :start(started) } else { :stop },
  }
}

// Each part's place, and its looks.
pub type Parts = List<(i8, List<Request>)> where it.size <= 4

// A part that's nearly as bright as any other, so that little decides which of them gets a lamp.
pub data Rival { x: i8, dimming: Dimming, tint: Tint, swirls: Bool }
pub type Dimming = Int where 0 <= it <= 40

pub fn Rival.looks(self) -> List<Look> {
  look = Look { ..lit, level: 100 - @dimming, color: @tint.preset }
  [look, look, if @swirls { Look { ..look, effect: swirl } } else { look }]
}

// Rivals and offers have few places, so that they often tie.
pub fn Rival.place(self) -> i32 { 100 * (i32(@x) % 4) }

pub fn show_of(rivals: [Rival]) -> Show {
  Show { stage: club, parts: rivals.map(rival => part_at("band", rival.place())), cues: [] }
}

pub type Kind = able | stiff | wheeled | gelled | switched

pub fn Kind.lamp(self, x: i32) -> Lamp {
  slots = [Slot { value: 0, color: white.rgb }, Slot { value: 1, color: red.rgb }]
  match self {
    :able => mover("M", x)
    :stiff => Lamp {
      ..mover("M", x),
      beam: :moving(Head { ..plain_head, tilt: Axis { degrees: 60, max: 60 } }),
    }
    :wheeled => Lamp { ..mover("M", x), color: :wheel(slots) }
    :gelled => par("P", x)
    :switched => Lamp { ..par("P", x), dimmer: 1 }
  }
}

// A festival lamp, and what the plan says of it.
pub data Offer { x: i8, kind: Kind, order: Order }
pub type Order = open | open_too | barred | pinned(u8) | pinned_first(u8)

pub fn Offer.lamp(self) -> Lamp { @kind.lamp(100 * (i32(@x) % 4)) }

pub fn rig_of(offers: [Offer]) -> Rig {
  Rig { stage: club, lamps: offers.map(offer => offer.lamp()) }
}

// A plan for a show that has an entry in `is_pinned` for each part.
pub fn plan_of(is_pinned: [Bool], offers: [Offer]) -> Plan {
  var plan = Plan {}
  for part, pinned in is_pinned {
    if pinned { plan.pins.insert(0, Pin { part, on: [] }) }
  }

  count = plan.pins.size
  for at, offer in offers {
    match offer.order {
      :barred => plan.barred.push(at)
      :pinned(pin) if count > 0 => plan.pins[Int(pin) % count].on.push(at)
      :pinned_first(pin) if count > 0 => plan.pins[Int(pin) % count].on.insert(0, at)
      else => {}
    }
  }

  plan
}

// For comparing with the tally, which counts whole points in floats.
pub fn as_float(amount: Points) -> F64 { F64(amount) / F64(one_point) }

// What a file's reader says of this text.
pub fn complaint<T>(parse: fn(Str) -> T fails Invalid, text: Str) -> Text {
  _ = parse(text) catch e { return e.message }
  "accepted"
}
