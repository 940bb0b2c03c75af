// Command lines that are refused.
import server/scenarios { read_file, run_command, write_file }
import ./cases { command, given_twice, with_example }

test "a wrong command line is refused, and nothing is saved" with scenarios {
  with_example(() => {
    ended = run_command(each("show festival", "show -o scenes", "{command} --top -1"))
    expect ended.exit_code == 2 and ended.stdout == "" and read_file("scenes") == "old"
  })
}

test "--fill takes a whole number from 0 to 99" with scenarios {
  with_example(() => {
    ended = run_command("{command} --fill {each("-1", "100", "1.5", "all", "")}")
    expect ended.exit_code == 2 and ended.stdout == "" and read_file("scenes") == "old"
    expect run_command("{command} --fill {each(0, 99)}").exit_code == 0
  })
}

test "any option that's given twice is refused, however it's spelled" with scenarios {
  (options, name) = each(
    ("--out scenes --out scenes", "--out"),
    ("--out scenes -o other", "--out"),
    ("-o other --out=scenes", "--out"),
    ("-o scenes -oother", "--out"),
    ("--plan plan -o scenes --plan=plan", "--plan"),
    ("-o scenes --fill 0 --fill 0", "--fill"),
    ("-o scenes --top 10 --top 10", "--top"),
  )

  with_example(() => {
    write_file("plan", "\{}")
    expect run_command("show festival {options}") == given_twice(name)
    expect read_file("scenes") == "old" and read_file("other") is none
  })
}
