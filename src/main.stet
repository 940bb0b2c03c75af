// recue SHOW FESTIVAL --out SCENES
//
// The only module that touches files or the terminal.
import cli
import io
import system
import ./input { Invalid }
import ./report
import ./rig
import ./scene_file
import ./show_file
import ./transfer

// Transfers a band's lighting cues to a festival's lamps, and reports what was lost.
data Options {
  show: cli.File,      // the band's lamps, presets and cues
  festival: cli.File,  // the festival's lamps
  out: cli.File,       // where to save the scenes
  top: Size = 10,      // how many of the worst cues to explain
}

Options is cli.Cli {
  show as "SHOW", festival as "FESTIVAL", out as "-o --out SCENES", top as "--top N"
}

type Failure { exit_code: u8, message: Text }

const bad_input: u8 = 1
const bad_command: u8 = 2
const lost_output: u8 = 3

fn load<T: Owned>(file: cli.File, out: cli.File, parse: fn(Str) -> T fails Invalid) -> T {
  text = io.read_text(file.path()) catch e {
    fail Failure { exit_code: bad_command, message: "{e.unquoted()}" }
  }

  is_output = io.is_same_file(file.path(), out.path()) catch e {
    fail Failure { exit_code: bad_command, message: "{e.unquoted()}" }
  }

  if is_output {
    fail Failure { exit_code: bad_command, message: "--out would overwrite {file}" }
  }

  parse(text) catch e {
    fail Failure { exit_code: bad_input, message: "{file}: {e.message}" }
  }
}

fn run(options: Options) {
  // Nobody gets scenes without the report that goes with them.
  claim before io.save_or_print(_, _) { io.write_stdout returned _ }

  show = load(options.show, options.out, show_file.parse)
  festival = load(options.festival, options.out, rig.parse)
  done = transfer.transfer(show, festival)

  io.write_stdout(report.write(show, festival, done, options.top)) catch e {
    message = "no scenes were saved, because the report couldn't be printed: {e.unquoted()}"
    fail Failure { exit_code: lost_output, message }
  }

  io.save_or_print(options.out.path(), add => add(scene_file.encode(done.scenes))) catch e {
    fail Failure { exit_code: lost_output, message: "couldn't save the scenes: {e.unquoted()}" }
  }
}

fn main() -> u8 {
  options = cli.read<Options>("recue") catch e { return cli.report(e) }
  run(options) catch e {
    return io.report(e.exit_code, "recue: {system.unquoted_line(e.message)}")
  }

  0
}
