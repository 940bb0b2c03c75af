// These tests run the real main on a simulated machine.
import server/scenarios {
  CommandResult, check_all_or_nothing, check_concurrent, read_file, run_command, start_command,
  write_file,
}

const show_json: [u8] = embed "../example/show.json"
const festival_json: [u8] = embed "../example/festival.json"
const expected_report: [u8] = embed "../example/report.txt"
const expected_scenes: [u8] = embed "../example/scenes.json"

const command = "show festival --out scenes"

fn with_tool(scene: fn()) {
  files: List<(Str, [u8])> = [
    ("show", show_json),
    ("festival", festival_json),
    ("scenes", "old".bytes),
  ]
  scenarios.run(main, autostart: false, files: files, scene)
}

fn text_of(bytes: [u8]) -> Text { bytes.utf8() else panic("the examples are text") }

fn refusal(exit_code: Int, message: Str) -> CommandResult {
  CommandResult { exit_code, stderr: "recue: {message}\n" }
}

test "the example gives its report and its scenes" with scenarios {
  with_tool(() => {
    expect run_command(command) == CommandResult { stdout: text_of(expected_report) }
    expect read_file("scenes") == text_of(expected_scenes)
    expect run_command("{command} --top 1").stdout.contains("Not shown: 3 cues")
  })
}

test "a file that's wrong or missing is named, and the old scenes are kept" with scenarios {
  with_tool(() => {
    write_file("typo", text_of(show_json).replace(`"color": "teal"`, `"color": "tael"`))
    expect run_command("typo festival -o scenes")
      == refusal(1, `typo: cue 1: no color is called "tael"`)
    expect run_command("show nowhere -o scenes") == refusal(2, "nowhere: no such file or folder")
    expect read_file("scenes") == "old"
  })
}

test "neither input can be overwritten" with scenarios {
  with_tool(() => {
    expect run_command("show festival -o ./show") == refusal(2, "--out would overwrite show")
    expect run_command("show festival -o festival") == refusal(2, "--out would overwrite festival")
    expect read_file("show") == text_of(show_json)
    expect read_file("festival") == text_of(festival_json)
  })
}

test "no scenes are saved if the report can't be printed" with scenarios {
  with_tool(() => {
    process = start_command(command)
    process.close_output()
    expect process.wait_for_exit(1m) == 3
    expect read_file("scenes") == "old"
  })
}

test "whatever fails, the scenes are the old ones or the new ones" with scenarios {
  with_tool(() => check_all_or_nothing(command))
}

test "two runs at once act as if one ran after the other" with scenarios {
  with_tool(() => {
    write_file("faster", text_of(show_json).replace("5000", "50"))
    check_concurrent(command, "faster festival --out scenes")
  })
}

// Replaces one byte of a file, or cuts the file off there.
fn damaged(bytes: [u8], position: u16, new_byte: u8?) -> Text {
  var changed = copy bytes
  at = Int(position) % changed.size
  if new_byte is some(byte) { changed[at] = byte } else { changed.truncate(at) }
  changed.utf8_lossy()
}

test "a damaged file is refused or transferred, and never crashes the command" (
  is_show: Bool,
  position: u16,
  new_byte: u8?,
) {
  show_text = if is_show { damaged(show_json, position, new_byte) } else { text_of(show_json) }
  rig_text = if is_show {
    text_of(festival_json)
  } else {
    damaged(festival_json, position, new_byte)
  }

  show = show_file.parse(show_text) catch _ { return }
  festival = rig.parse(rig_text) catch _ { return }
  expect report.write(show, festival, transfer.transfer(show, festival), 10)
    .starts_with("Stand-ins")
}
