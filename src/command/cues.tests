// Generated cues, followed from the show's file to the saved scenes and the printed warnings.
import server/scenarios { read_file, run_command }
import ../show { Milliseconds, Percent }
import ./cases { Case, Change, Cue, Lamp, command, with_case }

// What's none is left out of the file.
type DrawnCue {
  delay_ms: Milliseconds? = none,
  fade_ms: Milliseconds? = none,
  follow_ms: Milliseconds? = none,
  blackout: Bool? = none,
  level: Percent? = none,
  swirls: Bool? = none,
}

fn DrawnCue.cue(self, number: Int) -> Cue {
  var change = Change { lamps: ["Key"] }
  if @blackout != true { change.level = @level }
  if @swirls is some(swirls) {
    change.effect = if swirls { "swirl" } else { "off" }
  }

  DrawnCue { delay_ms, fade_ms, follow_ms, blackout, .. } = self
  Cue { number: "{number}", delay_ms, fade_ms, follow_ms, blackout, changes: [change] }
}

// The text of the cue's scene, in which the lamp is at this level.
fn DrawnCue.scene(self, number: Int, level: Int) -> Text {
  follow = if @follow_ms is some(ms) { ",\"follow_ms\":{ms}" } else { "" }
  heading = "\"number\":\"{number}\",\"name\":\"\",\"delay_ms\":{@delay_ms else 0},"
    + "\"fade_ms\":{@fade_ms else 0}{follow},\"blackout\":{@blackout else false}"
  values = "\"lamp\":\"Par\",\"dimmer\":{level},\"color\":\"gel\""
  "  \{\"cue\":\{{heading}},\"lamps\":[\n    \{{values}}\n  ]}"
}

// The numbers of the cues that the report warns of, in a show whose numbers count down.
fn warned_cues(report: Str) -> List<Int> {
  var numbers = List<Int>()
  for line in report.lines() {
    warning = line.strip_prefix("  Key on Par  can't run swirl in ") else continue
    for run in warning.trim_prefix("cues ").trim_prefix("cue ").split_text(", ") {
      ends = run.split_text(" to ").map(end => end.to_int() else panic("it's a cue's number"))
      for number in reverse ends[ends.size - 1]..ends[0] + 1 { numbers.push(number) }
    }
  }

  numbers
}

test "the saved scenes and the printed warnings say what the show's file does" (
  drawn: List<DrawnCue>,
) with scenarios {
  // The first cue lights the part, so that it gets a stand-in.
  opening = DrawnCue { level: 100 }

  var cues = List<Cue>(), scenes = List<Text>(), swirling = List<Int>(), level = 0, swirls = false
  for at, cue in [opening] + drawn {
    number = drawn.size - at
    level = if cue.blackout == true { 0 } else { cue.level else level }
    swirls = cue.swirls else swirls
    if swirls { swirling.push(number) }
    cues.push(cue.cue(number))
    scenes.push(cue.scene(number, level))
  }

  with_case(Case { cues, lamps: [Lamp { name: "Par", color: :gel("white") }] }, () => {
    ended = run_command("{command} --top 0")
    expect ended.exit_code == 0 and warned_cues(ended.stdout) == swirling
    expect read_file("scenes") == "[\n{scenes.join(",\n")}\n]\n"
  })
}
