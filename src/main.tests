// These tests run the real main on a simulated machine.
import server/scenarios {
  CommandResult, check_all_or_nothing, check_concurrent, read_file, run_command, start_command,
  write_file,
}
import ./transfer { Scene }

const show_json: [u8] = embed "../example/show.json"
const festival_json: [u8] = embed "../example/festival.json"
const expected_report: [u8] = embed "../example/report.txt"
const expected_scenes: [u8] = embed "../example/scenes.json"

const command = "show festival --out scenes"

fn with_tool(scene: fn()) {
  files: List<(Str, [u8])> = [
    ("show", show_json),
    ("festival", festival_json),
    ("scenes", "old".bytes),
  ]
  scenarios.run(main, autostart: false, files: files, scene)
}

fn text_of(bytes: [u8]) -> Text { bytes.utf8() else panic("the examples are text") }

fn refusal(exit_code: Int, message: Str) -> CommandResult {
  CommandResult { exit_code, stderr: "recue: {message}\n" }
}

test "the example gives its report and its scenes" with scenarios {
  with_tool(() => {
    expect run_command(command) == CommandResult { stdout: text_of(expected_report) }
    expect read_file("scenes") == text_of(expected_scenes)
    expect run_command("{command} --top 1").stdout.contains("Not shown: 3 cues")
  })
}

test "a file that's wrong or missing is named, and the old scenes are kept" with scenarios {
  with_tool(() => {
    write_file("typo", text_of(show_json).replace(`"color": "teal"`, `"color": "tael"`))
    expect run_command("typo festival -o scenes")
      == refusal(1, `typo: cue 1: no color is called "tael"`)
    expect run_command("show nowhere -o scenes") == refusal(2, "nowhere: no such file or folder")
    expect read_file("scenes") == "old"
  })
}

test "a wrong command line is refused, and nothing is saved" with scenarios {
  with_tool(() => {
    ended = run_command(each("show festival", "show -o scenes", "{command} --top -1"))
    expect ended.exit_code == 2 and ended.stdout == "" and read_file("scenes") == "old"
  })
}

// The band's one lamp hangs, points and is colored just as the festival's is.
const solo_show = `
  {
    "stage": {"width": 800, "depth": 500, "height": 400},
    "spots": {"singer": {"x": 0, "y": 100, "z": 150}},
    "effects": {"swirl": {"shape": "circle", "pan": 25, "tilt": 15, "period_ms": 4000}},
    "lamps": [{"name": "Key", "at": {"x": 0, "y": 0, "z": 400}, "aim": "singer"}],
    "cues": [CUES]
  }
  `

const one_fixed_lamp = `
  {
    "stage": {"width": 800, "depth": 500, "height": 400},
    "lamps": [{"name": "Par", "at": {"x": 0, "y": 0, "z": 400}, "dimmer": 100,
               "color": {"gel": "white"}, "beam": {"fixed": {"x": 0, "y": 100, "z": 150}}}]
  }
  `

fn write_solo_files(cues: [Text]) {
  write_file("show", solo_show.replace("CUES", cues.join(",")))
  write_file("festival", one_fixed_lamp)
}

test "a null effect is refused, and the old scenes are kept" with scenarios {
  with_tool(() => {
    write_solo_files([
      `{"number": "1", "changes": [{"lamps": ["Key"], "level": 100, "effect": "swirl"}]}`,
      `{"number": "2", "changes": [{"lamps": ["Key"], "effect": null}]}`,
    ])

    expect run_command(command)
      == refusal(1, `show: cue 2: an effect can't be null, but "off" stops one`)
    expect read_file("scenes") == "old"
  })
}

// The shows and rigs for plans have their lamps along one truss, and one spot.
const wide_stage = `"stage": {"width": 1000, "depth": 500, "height": 400}`
const at_singer = `{"x": 0, "y": 100, "z": 0}`

fn placed(name: Str, x: Int) -> Text {
  "\"name\": \"{name}\", \"at\": \{\"x\": {x}, \"y\": 500, \"z\": 400}"
}

fn write_show(parts: [(Str, Int)], cues: Str) {
  lamps = parts.map(((name, x)) => "\{{placed(name, x)}, \"aim\": \"singer\"}").join(",")
  presets = `"colors": {"red": "#ff0000", "blood": "#660000", "black": "#000000", `
    + `"blue": "blue", "navy": "navy", "violet": "#8000ff", "white": "white"}, `
    + `"effects": {"swirl": {"shape": "circle", "pan": 25, "tilt": 15, "period_ms": 4000}}`
  spots = "\"spots\": \{\"singer\": {at_singer}}"
  write_file("show", "\{{wide_stage}, {presets}, {spots}, \"lamps\": [{lamps}], \"cues\": {cues}}")
}

fn par(name: Str, x: Int) -> Text {
  abilities = `"dimmer": 100, "color": {"rgb": 255}`
  "\{{placed(name, x)}, {abilities}, \"beam\": \{\"fixed\": {at_singer}}}"
}

// These are called Par 1, Par 2 and so on.
fn pars(places: [Int]) -> List<Text> {
  List.filled_by(places.size, at => par("Par {at + 1}", places[at]))
}

fn write_rig(lamps: [Text]) {
  write_file("festival", "\{{wide_stage}, \"lamps\": [{lamps.join(",")}]}")
}

const planned = "{command} --plan plan"

fn write_key_and_wash(plan_text: Str) {
  write_show([("Key", 0), ("Wash", 200)], `
    [{"number": "1",
      "changes": [{"lamps": ["Key"], "level": 100}, {"lamps": ["Wash"], "level": 50}]}]
    `)
  write_rig(pars([-400, 0, 200, 400, 500]))
  write_file("plan", plan_text)
}

test "an empty plan changes nothing" with scenarios {
  with_tool(() => {
    write_file("plan", each("\{}", `{"barred": []}`, `{"pins": []}`, `{"least": []}`))
    expect run_command(planned) == CommandResult { stdout: text_of(expected_report) }
    expect read_file("scenes") == text_of(expected_scenes)
  })
}

test "a mistake in a plan is named, and the old scenes are kept" with scenarios {
  (plan_text, message) = each(
    (`{"barred": ["Strobe"]}`, `no festival lamp is called "Strobe"`),
    (`{"barred": ["Key"]}`, `no festival lamp is called "Key"`),
    (`{"barred": ["Par 1", "Par 2", "Par 1"]}`, `the festival lamp "Par 1" is named twice`),
    (`{"pins": [{"part": "Par 1", "on": []}]}`, `no part is called "Par 1"`),
    (`{"pins": [{"part": "Key", "on": ["Par 1", "Par"]}]}`, `no festival lamp is called "Par"`),
    (`{"pins": [{"part": "Key", "on": []}, {"on": ["Par 1"]}]}`, `pin 2 has no "part"`),
    (`{"pins": [{"part": "Key"}]}`, `the pin of "Key" has no "on"`),
    (`{"pins": [{"part": "Key", "on": null}]}`, `the pin of "Key" has no "on"`),
    (
      `{"pins": [{"part": "Key", "on": []}, {"part": "Key", "on": []}]}`,
      `the part "Key" is pinned twice`,
    ),
    (
      `{"pins": [{"part": "Key", "on": ["Par 2", "Par 2"]}]}`,
      `the festival lamp "Par 2" is named twice`,
    ),
    (
      `{"pins": [{"part": "Key", "on": ["Par 1", "Par 2"]}, {"part": "Wash", "on": ["Par 2"]}]}`,
      `the festival lamp "Par 2" is named twice`,
    ),
    (
      `{"pins": [{"part": "Key", "on": ["Par 2", "Par 3"]}], "barred": ["Par 3"]}`,
      `the festival lamp "Par 3" is named twice`,
    ),
    (`{"least": [{"part": "Singer", "level": 30}]}`, `no part is called "Singer"`),
    (`{"least": [{"part": "Par 1", "level": 0}]}`, `no part is called "Par 1"`),
    (
      `{"least": [{"part": "Key", "level": 30}, {"part": "Key", "level": 30}]}`,
      `the part "Key" is given a least level twice`,
    ),
    (
      `
        {"least": [{"part": "Wash", "level": 0}, {"part": "Key", "level": 30},
                   {"part": "Wash", "level": 50}]}
        `,
      `the part "Wash" is given a least level twice`,
    ),
  )

  with_tool(() => {
    write_key_and_wash(plan_text)
    expect run_command(planned) == refusal(1, "plan: {message}")
    expect read_file("scenes") == "old"
  })
}

test "a plan's JSON is read strictly" with scenarios {
  (plan_text, culprit) = each(
    (`{"bared": []}`, "bared"),
    (`{"barred": null}`, "barred"),
    (`{"barred": "Par 1"}`, "barred"),
    (`{"barred": [], "barred": []}`, "barred"),
    (`{"pins": [{"part": "Key", "on": [], "level": 50}]}`, "level"),
    (`{"least": null}`, "least"),
    (`{"least": [{"level": 30}]}`, "part"),
    (`{"least": [{"part": "Key"}]}`, "level"),
    (`{"least": [{"part": "Key", "level": null}]}`, "level"),
    (
      `{"least": [{"part": "Key", "level": 101}]}`,
      `plan: line 1: "least[0].level": must be 0 to 100`,
    ),
    (`{"least": [{"part": "Key", "level": -1}]}`, "level"),
    (`{"least": [{"part": "Key", "level": 30.5}]}`, "level"),
    (`{"least": [{"part": "Key", "level": "30"}]}`, "level"),
    (`{"least": [{"part": "Key", "level": 30, "lamps": []}]}`, "lamps"),
    ("", "plan: "),
  )

  with_tool(() => {
    write_key_and_wash(plan_text)
    ended = run_command(planned)
    expect ended.exit_code == 1 and ended.stdout == "" and ended.stderr.contains(culprit)
    expect read_file("scenes") == "old"
  })
}

test "a plan has to be there, and can't be overwritten" with scenarios {
  with_tool(() => {
    expect run_command(planned) == refusal(2, "plan: no such file or folder")
    write_file("plan", "\{}")
    expect run_command("show festival --out {each("plan", "./plan")} --plan plan")
      == refusal(2, "--out would overwrite plan")
    expect read_file("plan") == "\{}" and read_file("scenes") == "old"
  })
}

fn given_twice(option: Str) -> CommandResult { refusal(2, "{option} was given twice (see --help)") }

test "a second plan is refused, so the first is neither dropped nor overwritten" with scenarios {
  with_tool(() => {
    dead = `{"barred": ["Par 1"]}`
    write_show([("Key", 0)], `[{"number": "1", "changes": [{"lamps": ["Key"], "level": 100}]}]`)
    write_rig(pars([0, 200]))
    write_file("dead", dead)
    write_file("cameras", `{"least": [{"part": "Key", "level": 30}]}`)
    expect run_command("show festival --plan dead --plan cameras --out dead")
      == given_twice("--plan")
    expect read_file("dead") == dead
    expect run_command("{command} --plan dead") == CommandResult {
      stdout: """
        Stand-ins
          Key       on Par 2
          (barred)  Par 1 stays dark

        Moving effects on fixed lamps
          None.

        Cues that lost the most
          1. Cue 1 lost 4 points
             4  Key  20% of the stage out of place

        """,
    }
  })
}

test "any option that's given twice is refused, however it's spelled" with scenarios {
  (options, name) = each(
    ("--out scenes --out scenes", "--out"),
    ("--out scenes -o other", "--out"),
    ("-o other --out=scenes", "--out"),
    ("-o scenes -oother", "--out"),
    ("--plan plan -o scenes --plan=plan", "--plan"),
    ("-o scenes --fill 0 --fill 0", "--fill"),
    ("-o scenes --top 10 --top 10", "--top"),
  )

  with_tool(() => {
    write_file("plan", "\{}")
    expect run_command("show festival {options}") == given_twice(name)
    expect read_file("scenes") == "old" and read_file("other") is none
  })
}

test "--fill takes a whole number from 0 to 99" with scenarios {
  with_tool(() => {
    ended = run_command("{command} --fill {each("-1", "100", "1.5", "all", "")}")
    expect ended.exit_code == 2 and ended.stdout == "" and read_file("scenes") == "old"
    expect run_command("{command} --fill {each(0, 99)}").exit_code == 0
  })
}

test "neither input can be overwritten" with scenarios {
  with_tool(() => {
    expect run_command("show festival -o ./show") == refusal(2, "--out would overwrite show")
    expect run_command("show festival -o festival") == refusal(2, "--out would overwrite festival")
    expect read_file("show") == text_of(show_json)
    expect read_file("festival") == text_of(festival_json)
  })
}

test "no scenes are saved if the report can't be printed" with scenarios {
  with_tool(() => {
    process = start_command(command)
    process.close_output()
    expect process.wait_for_exit(1m) == 3
    expect read_file("scenes") == "old"
  })
}

test "whatever fails, the scenes are the old ones or the new ones" with scenarios {
  with_tool(() => check_all_or_nothing(command))
}

test "two runs at once act as if one ran after the other" with scenarios {
  with_tool(() => {
    write_file("faster", text_of(show_json).replace("5000", "50"))
    check_concurrent(command, "faster festival --out scenes")
  })
}

// Replaces one byte of a file, or cuts the file off there.
fn damaged(bytes: [u8], position: u16, new_byte: u8?) -> Text {
  var changed = copy bytes
  at = Int(position) % changed.size
  if new_byte is some(byte) { changed[at] = byte } else { changed.truncate(at) }
  changed.utf8_lossy()
}

test "a damaged file is refused or transferred, and never crashes the command" (
  is_show: Bool,
  position: u16,
  new_byte: u8?,
) {
  show_text = if is_show { damaged(show_json, position, new_byte) } else { text_of(show_json) }
  rig_text = if is_show {
    text_of(festival_json)
  } else {
    damaged(festival_json, position, new_byte)
  }

  show = show_file.parse(show_text) catch _ { return }
  festival = rig.parse(rig_text) catch _ { return }
  expect report.write(show, festival, transfer.transfer(show, festival), 10)
    .starts_with("Stand-ins")
}
