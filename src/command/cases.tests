// How the tests in this folder write a case, run the real main on it in a simulated machine, and
// read what came out. Each of the other files has one subject.
import json { Json }
import server/scenarios { CommandResult, read_file, write_file }
import ../head { Motion }
import ../main
import ../playing { HeadValues, Values }
import ../samples { on_truss, singer }
import ../stage { Point, Stage }
import ../transfer { Scene }

pub const command = "show festival --out scenes"
pub const planned = "{command} --plan plan"

// A show, a rig and perhaps a plan. A case gives only the settings that matter to it. Left alone, a
// part and a lamp hang in the middle of the truss and point at the singer, so nothing is lost.
pub data Case {
  stage: Stage = Stage { width: 1000, depth: 500, height: 400 },
  festival_stage: Stage? = none,  // If it isn't the same as the band's.
  spots: List<(Text, Point)> = [("singer", singer.at)],
  effects: List<(Text, Effect)> = [("swirl", Effect { shape: "circle", pan: 25, tilt: 15 })],
  parts: List<Part> = [Part { name: "Key" }],
  cues: List<Cue> = [Cue { number: "1", changes: [Change { lamps: ["Key"], level: 100 }] }],
  lamps: List<Lamp> = [Lamp { name: "Par" }],
  plan: Text? = none,
}

// What the default head is sent for the default swirl, where it has room.
pub const full_swirl = Motion { shape: :circle, pan_swing: 25, tilt_swing: 15, period_ms: 4000 }

// The presets that every case has.
const colors: List<(Text, Text)> = [
  ("amber", "#ffa000"),
  ("black", "#000000"),
  ("blood", "#660000"),
  ("blue", "blue"),
  ("cyan", "#00ffff"),
  ("navy", "navy"),
  ("orange", "#ff8000"),
  ("red", "#ff0000"),
  ("teal", "#00c8b4"),
  ("violet", "#8000ff"),
  ("white", "white"),
]

// These records are the files' JSON, as README.md gives it. They aren't the readers' own, so a
// reader can't change the format unnoticed. What's none is left out of the file.
data ShowFile is Json {
  stage: Stage,
  colors: Map<Text, Text>,
  spots: Map<Text, Point>,
  effects: Map<Text, Effect>,
  lamps: List<Part>,
  cues: List<Cue>,
}

pub data Effect { shape: Text, pan: Int, tilt: Int, period_ms: Int = 4000 }
pub data Part { name: Text, at: Point = on_truss(0), aim: Text = "singer", color: Text? = none }

pub data Cue {
  number: Text,
  name: Text? = none,
  delay_ms: Int? = none,
  fade_ms: Int? = none,
  follow_ms: Int? = none,
  blackout: Bool? = none,
  changes: List<Change>? = none,
}

pub data Change {
  lamps: List<Text>,
  level: Int? = none,
  color: Text? = none,
  aim: Text? = none,
  effect: Text?? = none,  // `some(none)` is written as null.
}

data RigFile is Json { stage: Stage, lamps: List<Lamp> }

pub data Lamp {
  name: Text,
  at: Point = on_truss(0),
  dimmer: Int = 100,
  color: Palette = :rgb(255),
  beam: Beam = :fixed(singer.at),
}

pub type Palette = rgb(Int) | gel(Text) | wheel(List<Slot>)
pub data Slot { value: Int, color: Text }
pub type Beam = fixed(Point) | moving(Head)

pub data Head {
  pan: Axis = degrees(540),
  tilt: Axis = degrees(270),
  mount: Text? = none,
  facing: Int? = none,
}

pub data Axis { degrees: Int, max: Int, reversed: Bool? = none }

// An axis with one value to a degree.
pub fn degrees(travel: Int) -> Axis { Axis { degrees: travel, max: travel } }

// These are called Par 1, Par 2 and so on.
pub fn pars(places: [i32]) -> List<Lamp> {
  List.filled_by(places.size, at => Lamp { name: "Par {at + 1}", at: on_truss(places[at]) })
}

// A cue for each row of levels, which has one for each of the named parts.
pub fn cues_at_levels(names: [Str], rows: [List<Int>]) -> List<Cue> {
  List.filled_by(rows.size, row => {
    changes = List.filled_by(names.size, at => Change { lamps: [names[at]], level: rows[row][at] })
    Cue { number: "{row + 1}", changes }
  })
}

// A case for trying a plan on.
pub fn key_and_wash(plan: Str) -> Case {
  Case {
    parts: [Part { name: "Key" }, Part { name: "Wash", at: on_truss(200) }],
    cues: cues_at_levels(["Key", "Wash"], [[100, 50]]),
    lamps: pars([-400, 0, 200, 400, 500]),
    plan,
  }
}

// The machine has the files `show`, `festival` and `scenes`, which says "old".
fn with_files(show: Str, festival: Str, steps: fn()) {
  files: List<(Str, [u8])> = [
    ("show", show.bytes),
    ("festival", festival.bytes),
    ("scenes", "old".bytes),
  ]
  scenarios.run(main.main, autostart: false, files: files, steps)
}

pub const example_show: Str = embed "../../example/show.json"
pub const example_festival: Str = embed "../../example/festival.json"

pub fn with_example(steps: fn()) { with_files(example_show, example_festival, steps) }

pub fn with_case(case: Case, steps: fn()) {
  show = ShowFile {
    stage: case.stage,
    colors: Map.of_pairs(colors),
    spots: Map.of_pairs(case.spots),
    effects: Map.of_pairs(case.effects),
    lamps: case.parts,
    cues: case.cues,
  }

  rig = RigFile { stage: case.festival_stage else case.stage, lamps: case.lamps }
  with_files(json.encode(show), json.encode(rig), () => {
    if case.plan is some(plan) { write_file("plan", plan) }
    steps()
  })
}

fn section(title: Str, lines: [Text]) -> Text {
  "{title}\n" + lines.map(line => "  {line}\n").join("")
}

// A run that succeeds, and prints a report with these lines in its sections.
pub fn reported(
  stand_ins: List<Text>,
  stilled: List<Text> = ["None."],
  narrowed: List<Text> = [],
  ranking: List<Text> = ["None."],
) -> CommandResult {
  var sections: List<Text> = [
    section("Stand-ins", stand_ins),
    section("Moving effects on fixed lamps", stilled),
  ]
  if not narrowed.is_empty() {
    sections.push(section("Effects narrowed below 75%", narrowed))
  }

  sections.push(section("Cues that lost the most", ranking))
  CommandResult { stdout: sections.join("\n") }
}

pub fn refusal(exit_code: Int, message: Str) -> CommandResult {
  CommandResult { exit_code, stderr: "recue: {message}\n" }
}

pub fn given_twice(option: Str) -> CommandResult {
  refusal(2, "{option} was given twice (see --help)")
}

pub fn saved_scenes() -> List<Scene> {
  json.decode<List<Scene>>(read_file("scenes") else panic("the file is always there"))
}

// What the festival's first lamp is sent in each of the saved scenes.
pub fn saved_values() -> List<Values> { saved_scenes().map(scene => scene.lamps[0]) }

// What each lamp's dimmer is sent in the scene at this position.
pub fn saved_dimmers(cue: Int) -> List<Int> {
  saved_scenes()[cue].lamps.map(values => Int(values.dimmer))
}

pub fn saved_heads() -> List<HeadValues> { saved_values().filter_map(values => values.head) }
