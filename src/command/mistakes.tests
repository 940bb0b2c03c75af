// Mistakes in the show, the rig and the plan.
import server/scenarios { read_file, run_command, write_file }
import ../report
import ../rig { Rig }
import ../show_file
import ../transfer { Transfer }
import ./cases {
  Case, Change, Cue, Lamp, Slot, command, example_festival, example_show, key_and_wash, planned,
  refusal, with_case, with_example,
}

test "a file that's wrong or missing is named, and the old scenes are kept" with scenarios {
  with_example(() => {
    write_file("typo", example_show.replace(`"color": "teal"`, `"color": "tael"`))
    expect run_command("typo festival -o scenes")
      == refusal(1, `typo: cue 1: no color is called "tael"`)
    expect run_command("show nowhere -o scenes") == refusal(2, "nowhere: no such file or folder")
    expect read_file("scenes") == "old"
  })
}

test "a null effect is refused, and the old scenes are kept" with scenarios {
  case = Case {
    cues: [
      Cue { number: "1", changes: [Change { lamps: ["Key"], level: 100, effect: "swirl" }] },
      Cue { number: "2", changes: [Change { lamps: ["Key"], effect: some(none) }] },
    ],
  }

  with_case(case, () => {
    expect run_command(command)
      == refusal(1, `show: cue 2: an effect can't be null, but "off" stops one`)
    expect read_file("scenes") == "old"
  })
}

test "a blackout that sets a level is refused, and the old scenes are kept" with scenarios {
  cue = Cue { number: "1", blackout: true, changes: [Change { lamps: ["Key"], level: 1 }] }
  with_case(Case { cues: [cue] }, () => {
    expect run_command(command) == refusal(1, "show: cue 1: a blackout can't set a level above 0")
    expect read_file("scenes") == "old"
  })
}

test "a wheel that repeats a value is refused, and the old scenes are kept" with scenarios {
  slots = [Slot { value: 5, color: "white" }, Slot { value: 5, color: "red" }]
  with_case(Case { lamps: [Lamp { name: "Par", color: :wheel(slots) }] }, () => {
    expect run_command(command)
      == refusal(1, "festival: lamp Par: two slots of its wheel have the same value")
    expect read_file("scenes") == "old"
  })
}

test "a mistake in a plan is named, and the old scenes are kept" with scenarios {
  (plan, message) = each(
    (`{"barred": ["Strobe"]}`, `no festival lamp is called "Strobe"`),
    (`{"barred": ["Key"]}`, `no festival lamp is called "Key"`),
    (`{"barred": ["Par 1", "Par 2", "Par 1"]}`, `the festival lamp "Par 1" is named twice`),
    (`{"pins": [{"part": "Par 1", "on": []}]}`, `no part is called "Par 1"`),
    (`{"pins": [{"part": "Key", "on": ["Par 1", "Par"]}]}`, `no festival lamp is called "Par"`),
    (`{"pins": [{"part": "Key", "on": []}, {"on": ["Par 1"]}]}`, `pin 2 has no "part"`),
    (`{"pins": [{"part": "Key"}]}`, `the pin of "Key" has no "on"`),
    (`{"pins": [{"part": "Key", "on": null}]}`, `the pin of "Key" has no "on"`),
    (
      `{"pins": [{"part": "Key", "on": []}, {"part": "Key", "on": []}]}`,
      `the part "Key" is pinned twice`,
    ),
    (
      `{"pins": [{"part": "Key", "on": ["Par 2", "Par 2"]}]}`,
      `the festival lamp "Par 2" is named twice`,
    ),
    (
      `{"pins": [{"part": "Key", "on": ["Par 1", "Par 2"]}, {"part": "Wash", "on": ["Par 2"]}]}`,
      `the festival lamp "Par 2" is named twice`,
    ),
    (
      `{"pins": [{"part": "Key", "on": ["Par 2", "Par 3"]}], "barred": ["Par 3"]}`,
      `the festival lamp "Par 3" is named twice`,
    ),
    (`{"least": [{"part": "Singer", "level": 30}]}`, `no part is called "Singer"`),
    (`{"least": [{"part": "Par 1", "level": 0}]}`, `no part is called "Par 1"`),
    (
      `{"least": [{"part": "Key", "level": 30}, {"part": "Key", "level": 30}]}`,
      `the part "Key" is given a least level twice`,
    ),
    (
      `
        {"least": [{"part": "Wash", "level": 0}, {"part": "Key", "level": 30},
                   {"part": "Wash", "level": 50}]}
        `,
      `the part "Wash" is given a least level twice`,
    ),
  )

  with_case(key_and_wash(plan), () => {
    expect run_command(planned) == refusal(1, "plan: {message}")
    expect read_file("scenes") == "old"
  })
}

test "a plan's JSON is read strictly" with scenarios {
  (plan, culprit) = each(
    (`{"bared": []}`, "bared"),
    (`{"barred": null}`, "barred"),
    (`{"barred": "Par 1"}`, "barred"),
    (`{"barred": [], "barred": []}`, "barred"),
    (`{"pins": [{"part": "Key", "on": [], "level": 50}]}`, "level"),
    (`{"least": null}`, "least"),
    (`{"least": [{"level": 30}]}`, "part"),
    (`{"least": [{"part": "Key"}]}`, "level"),
    (`{"least": [{"part": "Key", "level": null}]}`, "level"),
    (
      `{"least": [{"part": "Key", "level": 101}]}`,
      `plan: line 1: "least[0].level": must be 0 to 100`,
    ),
    (`{"least": [{"part": "Key", "level": -1}]}`, "level"),
    (`{"least": [{"part": "Key", "level": 30.5}]}`, "level"),
    (`{"least": [{"part": "Key", "level": "30"}]}`, "level"),
    (`{"least": [{"part": "Key", "level": 30, "lamps": []}]}`, "lamps"),
    ("", "plan: "),
  )

  with_case(key_and_wash(plan), () => {
    ended = run_command(planned)
    expect ended.exit_code == 1 and ended.stdout == "" and ended.stderr.contains(culprit)
    expect read_file("scenes") == "old"
  })
}

// Replaces one byte of a file, or cuts the file off there.
fn damaged(text: Str, position: u16, new_byte: u8?) -> Text {
  var changed = copy text.bytes
  at = Int(position) % changed.size
  if new_byte is some(byte) { changed[at] = byte } else { changed.truncate(at) }
  changed.utf8_lossy()
}

test "a damaged file is refused or transferred, and never crashes the command" (
  is_show: Bool,
  position: u16,
  new_byte: u8?,
) {
  show_text = if is_show { damaged(example_show, position, new_byte) } else { example_show }
  rig_text = if is_show { example_festival } else { damaged(example_festival, position, new_byte) }

  show = show_file.parse(show_text) catch _ { return }
  rig = Rig.parse(rig_text) catch _ { return }
  expect report.write(show, rig, Transfer.of(show, rig), 10).starts_with("Stand-ins")
}
