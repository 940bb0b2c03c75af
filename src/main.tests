// The example, through the real main. The command's other tests are in command/, by subject.
import server/scenarios { CommandResult, read_file, run_command, write_file }
import ./command/cases { command, planned, with_example }

const expected_report: Str = embed "../example/report.txt"
const expected_scenes: Str = embed "../example/scenes.json"

test "the example gives its report and its scenes" with scenarios {
  with_example(() => {
    expect run_command(command) == CommandResult { stdout: expected_report }
    expect read_file("scenes") == expected_scenes
    expect run_command("{command} --top 1").stdout.contains("Not shown: 3 cues")
  })
}

test "an empty plan changes nothing" with scenarios {
  with_example(() => {
    write_file("plan", each("\{}", `{"barred": []}`, `{"pins": []}`, `{"least": []}`))
    expect run_command(planned) == CommandResult { stdout: expected_report }
    expect read_file("scenes") == expected_scenes
  })
}
