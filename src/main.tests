// These tests run the real main on a simulated machine.
import server/scenarios {
  CommandResult, check_all_or_nothing, check_concurrent, read_file, run_command, start_command,
  write_file,
}

const show_json: [u8] = embed "../example/show.json"
const festival_json: [u8] = embed "../example/festival.json"
const expected_report: [u8] = embed "../example/report.txt"
const expected_scenes: [u8] = embed "../example/scenes.json"

const command = "show festival --out scenes"

fn with_tool(scene: fn()) {
  files: List<(Str, [u8])> = [
    ("show", show_json),
    ("festival", festival_json),
    ("scenes", "old".bytes),
  ]
  scenarios.run(main, autostart: false, files: files, scene)
}

fn text_of(bytes: [u8]) -> Text { bytes.utf8() else panic("the examples are text") }

fn refusal(exit_code: Int, message: Str) -> CommandResult {
  CommandResult { exit_code, stderr: "recue: {message}\n" }
}

test "the example gives its report and its scenes" with scenarios {
  with_tool(() => {
    expect run_command(command) == CommandResult { stdout: text_of(expected_report) }
    expect read_file("scenes") == text_of(expected_scenes)
    expect run_command("{command} --top 1").stdout.contains("Not shown: 3 cues")
  })
}

test "a wrong command line is refused, and nothing is saved" with scenarios {
  with_tool(() => {
    ended = run_command(each("show festival", "show -o scenes", "{command} --top -1"))
    expect ended.exit_code == 2 and ended.stdout == "" and read_file("scenes") == "old"
  })
}

// The shows and rigs for plans have their lamps along one truss, and one spot.
const wide_stage = `"stage": {"width": 1000, "depth": 500, "height": 400}`
const at_singer = `{"x": 0, "y": 100, "z": 0}`

fn placed(name: Str, x: Int) -> Text {
  "\"name\": \"{name}\", \"at\": \{\"x\": {x}, \"y\": 500, \"z\": 400}"
}

fn write_show(parts: [(Str, Int)], cues: Str) {
  lamps = parts.map(((name, x)) => "\{{placed(name, x)}, \"aim\": \"singer\"}").join(",")
  presets = `"colors": {"red": "#ff0000", "blood": "#660000", "black": "#000000", `
    + `"blue": "blue", "navy": "navy", "violet": "#8000ff", "white": "white"}, `
    + `"effects": {"swirl": {"shape": "circle", "pan": 25, "tilt": 15, "period_ms": 4000}}`
  spots = "\"spots\": \{\"singer\": {at_singer}}"
  write_file("show", "\{{wide_stage}, {presets}, {spots}, \"lamps\": [{lamps}], \"cues\": {cues}}")
}

fn par(name: Str, x: Int) -> Text {
  abilities = `"dimmer": 100, "color": {"rgb": 255}`
  "\{{placed(name, x)}, {abilities}, \"beam\": \{\"fixed\": {at_singer}}}"
}

// These are called Par 1, Par 2 and so on.
fn pars(places: [Int]) -> List<Text> {
  List.filled_by(places.size, at => par("Par {at + 1}", places[at]))
}

fn write_rig(lamps: [Text]) {
  write_file("festival", "\{{wide_stage}, \"lamps\": [{lamps.join(",")}]}")
}

const planned = "{command} --plan plan"

test "an empty plan changes nothing" with scenarios {
  with_tool(() => {
    write_file("plan", each("\{}", `{"barred": []}`, `{"pins": []}`, `{"least": []}`))
    expect run_command(planned) == CommandResult { stdout: text_of(expected_report) }
    expect read_file("scenes") == text_of(expected_scenes)
  })
}

test "a plan has to be there, and can't be overwritten" with scenarios {
  with_tool(() => {
    expect run_command(planned) == refusal(2, "plan: no such file or folder")
    write_file("plan", "\{}")
    expect run_command("show festival --out {each("plan", "./plan")} --plan plan")
      == refusal(2, "--out would overwrite plan")
    expect read_file("plan") == "\{}" and read_file("scenes") == "old"
  })
}

fn given_twice(option: Str) -> CommandResult { refusal(2, "{option} was given twice (see --help)") }

test "a second plan is refused, so the first is neither dropped nor overwritten" with scenarios {
  with_tool(() => {
    dead = `{"barred": ["Par 1"]}`
    write_show([("Key", 0)], `[{"number": "1", "changes": [{"lamps": ["Key"], "level": 100}]}]`)
    write_rig(pars([0, 200]))
    write_file("dead", dead)
    write_file("cameras", `{"least": [{"part": "Key", "level": 30}]}`)
    expect run_command("show festival --plan dead --plan cameras --out dead")
      == given_twice("--plan")
    expect read_file("dead") == dead
    expect run_command("{command} --plan dead") == CommandResult {
      stdout: """
        Stand-ins
          Key       on Par 2
          (barred)  Par 1 stays dark

        Moving effects on fixed lamps
          None.

        Cues that lost the most
          1. Cue 1 lost 4 points
             4  Key  20% of the stage out of place

        """,
    }
  })
}

test "any option that's given twice is refused, however it's spelled" with scenarios {
  (options, name) = each(
    ("--out scenes --out scenes", "--out"),
    ("--out scenes -o other", "--out"),
    ("-o other --out=scenes", "--out"),
    ("-o scenes -oother", "--out"),
    ("--plan plan -o scenes --plan=plan", "--plan"),
    ("-o scenes --fill 0 --fill 0", "--fill"),
    ("-o scenes --top 10 --top 10", "--top"),
  )

  with_tool(() => {
    write_file("plan", "\{}")
    expect run_command("show festival {options}") == given_twice(name)
    expect read_file("scenes") == "old" and read_file("other") is none
  })
}

test "--fill takes a whole number from 0 to 99" with scenarios {
  with_tool(() => {
    ended = run_command("{command} --fill {each("-1", "100", "1.5", "all", "")}")
    expect ended.exit_code == 2 and ended.stdout == "" and read_file("scenes") == "old"
    expect run_command("{command} --fill {each(0, 99)}").exit_code == 0
  })
}

test "neither input can be overwritten" with scenarios {
  with_tool(() => {
    expect run_command("show festival -o ./show") == refusal(2, "--out would overwrite show")
    expect run_command("show festival -o festival") == refusal(2, "--out would overwrite festival")
    expect read_file("show") == text_of(show_json)
    expect read_file("festival") == text_of(festival_json)
  })
}

test "no scenes are saved if the report can't be printed" with scenarios {
  with_tool(() => {
    process = start_command(command)
    process.close_output()
    expect process.wait_for_exit(1m) == 3
    expect read_file("scenes") == "old"
  })
}

test "whatever fails, the scenes are the old ones or the new ones" with scenarios {
  with_tool(() => check_all_or_nothing(command))
}

test "two runs at once act as if one ran after the other" with scenarios {
  with_tool(() => {
    write_file("faster", text_of(show_json).replace("5000", "50"))
    check_concurrent(command, "faster festival --out scenes")
  })
}
