// recue SHOW FESTIVAL --out SCENES [--plan PLAN] [--fill N]
//
// The only module that touches files or the terminal.
import cli
import io
import system
import ./doubling { Fill }
import ./input { Invalid }
import ./plan { Plan }
import ./report
import ./rig { Rig }
import ./scene_file
import ./show { Show }
import ./show_file
import ./transfer { Transfer }

// Transfers a band's lighting cues to a festival's lamps, and reports what was lost.
data Options {
  show: cli.File,      // the band's lamps, presets and cues
  festival: cli.File,  // the festival's lamps
  out: cli.File,       // where to save the scenes
  plan: cli.File?,     // parts to pin on festival lamps, lamps to bar, and least levels
  fill: Fill?,         // let each spare double a part, if it loses at most N points
  top: Size = 10,      // how many of the worst cues to explain
}

Options is cli.Cli {
  show as "SHOW",
  festival as "FESTIVAL",
  out as "-o --out SCENES",
  plan as "--plan PLAN",
  fill as "--fill N",
  top as "--top N"
}

type Failure { exit_code: u8, message: Text }

const bad_input: u8 = 1
const bad_command: u8 = 2
const lost_output: u8 = 3

fn load<T: Owned>(file: cli.File, out: cli.File, parse: fn(Str) -> T fails Invalid) -> T {
  text = io.read_text(file.path()) catch e {
    fail Failure { exit_code: bad_command, message: "{e.unquoted()}" }
  }

  is_output = io.is_same_file(file.path(), out.path()) catch e {
    fail Failure { exit_code: bad_command, message: "{e.unquoted()}" }
  }

  if is_output {
    fail Failure { exit_code: bad_command, message: "--out would overwrite {file}" }
  }

  parse(text) catch e {
    fail Failure { exit_code: bad_input, message: "{file}: {e.message}" }
  }
}

spec fn is_apart(input: Path, out: Path) -> Bool {
  any io.is_same_file(first, second) returned is_same {
    first == input and second == out and not is_same
  }
}

// The only file that's ever written is the one that `run` saves the scenes in.
claim never uses files except [files.read, save]
claim never uses save except [run]

// A regular file is replaced whole or not at all, which is only tested.
fn save(out: Path, text: Str) {
  claim never uses files except [io.save_or_print]
  claim before io.save_or_print(path, _) { path == out }

  io.save_or_print(out, add => add(text))
}

// Whether the report and the scenes are both of the transfer of this show, rig and plan.
spec fn Options.gives(self, show: Show, rig: Rig, plan: Plan, printed: [u8], scenes: Str) -> Bool {
  transfer = Transfer.of(show, rig, plan, @fill)
  printed == report.write(show, rig, transfer, @top)
    and scenes == scene_file.encode(transfer.scenes)
}

fn run(options: Options) {
  // Nobody gets scenes without the report that goes with them.
  claim before io.save_or_print(_, _) { io.write_stdout returned _ }

  // Both are of one transfer, of the show, the rig and the plan in the files that the command line
  // names.
  claim before save(_, scenes) {
    any io.read_text(show_path, _) returned show_text {
      any io.read_text(rig_path, _) returned rig_text {
        any io.write_stdout(printed) returned _ {
          show_path == options.show.path()
            and rig_path == options.festival.path()
            and show_file.parse(show_text) returns show
            and Rig.parse(rig_text) returns rig
            and match options.plan {
              none => options.gives(show, rig, Plan {}, printed, scenes)
              some(file) => any io.read_text(plan_path, _) returned plan_text {
                plan_path == file.path()
                  and Plan.parse(plan_text, show, rig) returns plan
                  and options.gives(show, rig, plan, printed, scenes)
              }
            }
        }
      }
    }
  }

  // The scenes go to --out, and only once it has been found to be none of those files.
  claim before save(out, _) {
    out == options.out.path()
      and is_apart(options.show.path(), out)
      and is_apart(options.festival.path(), out)
      and if options.plan is some(file) { is_apart(file.path(), out) } else { true }
  }

  claim if succeeds { save returned _ }

  show = load(options.show, options.out, show_file.parse)
  rig = load(options.festival, options.out, Rig.parse)
  plan = match options.plan {
    some(file) => load(file, options.out, text => Plan.parse(text, show, rig))
    none => Plan {}
  }

  transfer = Transfer.of(show, rig, plan, options.fill)

  io.write_stdout(report.write(show, rig, transfer, options.top)) catch e {
    message = "no scenes were saved, because the report couldn't be printed: {e.unquoted()}"
    fail Failure { exit_code: lost_output, message }
  }

  save(options.out.path(), scene_file.encode(transfer.scenes)) catch e {
    fail Failure { exit_code: lost_output, message: "couldn't save the scenes: {e.unquoted()}" }
  }
}

fn main() -> u8 {
  options = cli.read<Options>("recue", reject_repeats: true) catch e { return cli.report(e) }
  run(options) catch e {
    return io.report(e.exit_code, "recue: {system.unquoted_line(e.message)}")
  }

  0
}
