// No input is ever overwritten, and the scenes are saved whole or not at all.
import server/scenarios {
  check_all_or_nothing, check_concurrent, read_file, run_command, start_command, write_file,
}
import ./cases {
  Case, command, example_festival, example_show, given_twice, pars, planned, refusal, reported,
  with_case, with_example,
}

test "neither input can be overwritten" with scenarios {
  with_example(() => {
    expect run_command("show festival -o ./show") == refusal(2, "--out would overwrite show")
    expect run_command("show festival -o festival") == refusal(2, "--out would overwrite festival")
    expect read_file("show") == example_show
    expect read_file("festival") == example_festival
  })
}

test "a plan has to be there, and can't be overwritten" with scenarios {
  with_example(() => {
    expect run_command(planned) == refusal(2, "plan: no such file or folder")
    write_file("plan", "\{}")
    expect run_command("show festival --out {each("plan", "./plan")} --plan plan")
      == refusal(2, "--out would overwrite plan")
    expect read_file("plan") == "\{}" and read_file("scenes") == "old"
  })
}

test "a second plan is refused, so the first is neither dropped nor overwritten" with scenarios {
  barring = `{"barred": ["Par 1"]}`
  with_case(Case { lamps: pars([0, 200]), plan: barring }, () => {
    write_file("cameras", `{"least": [{"part": "Key", "level": 30}]}`)
    expect run_command("show festival --plan plan --plan cameras --out plan")
      == given_twice("--plan")
    expect read_file("plan") == barring
    expect run_command(planned)
      == reported(stand_ins: ["Key       on Par 2", "(barred)  Par 1 stays dark"], ranking: [
        "1. Cue 1 lost 4 points",
        "   4  Key  20% of the stage out of place",
      ])
  })
}

test "no scenes are saved if the report can't be printed" with scenarios {
  with_example(() => {
    process = start_command(command)
    process.close_output()
    expect process.wait_for_exit(1m) == 3
    expect read_file("scenes") == "old"
  })
}

test "scenes that can't be saved are a failure, though the report was printed" with scenarios {
  with_case(Case {}, () => {
    ended = run_command("show festival --out nowhere/scenes")
    expect ended.exit_code == 3 and ended.stdout == reported(stand_ins: ["Key  on Par"]).stdout
    expect ended.stderr.starts_with("recue: couldn't save the scenes: ")
    expect read_file("nowhere/scenes") is none and read_file("scenes") == "old"
  })
}

test "whatever fails, the scenes are the old ones or the new ones" with scenarios {
  with_example(() => check_all_or_nothing(command))
}

test "two runs at once act as if one ran after the other" with scenarios {
  with_example(() => {
    write_file("faster", example_show.replace(`"fade_ms": 5000`, `"fade_ms": 50`))
    check_concurrent(command, "faster festival --out scenes")
  })
}
