// Words the report that the band's designer reads.
import printf
import unicode
import ./losses { Cause }
import ./ranking { CueLoss }
import ./rig { Rig }
import ./show { Look, Show }
import ./transfer { Transfer }
import ./warnings { Run }

fn indented_table(rows: [List<Text>], alignments: [unicode.Align] = []) -> List<Text> {
  unicode.format_table(rows, alignments).lines().map(line => "  {line}")
}

fn stand_ins(show: Show, rig: Rig, done: Transfer) -> List<Text> {
  var rows = List<List<Text>>()
  for at, lamp in show.lamps {
    is_used = done.tracks[at].any(look => look.brightness() > 0)
    rows.push([
      lamp.name,
      match done.stand_in(at) {
        some(stand_in) => "on {rig.lamps[stand_in].name}"
        none => if is_used { "has no stand-in" } else { "is never lit" }
      },
    ])
  }

  for at, role in done.roles {
    if role.band_lamp is none { rows.push(["(spare)", "{rig.lamps[at].name} stays dark"]) }
  }

  indented_table(rows)
}

fn run_text(show: Show, run: Run) -> Text {
  from = show.cues[run.first].heading.number
  if run.first == run.last { "{from}" } else { "{from} to {show.cues[run.last].heading.number}" }
}

// Describes cues, as in "cues 2 to 4, 7".
fn cue_ranges(show: Show, runs: [Run]) -> Text {
  noun = if runs is [only] and only.first == only.last { "cue" } else { "cues" }
  "{noun} {runs.map(run => run_text(show, run)).join(", ")}"
}

fn stilled_effects(show: Show, rig: Rig, done: Transfer) -> List<Text> {
  indented_table(warnings.find(done).map(warning => [
    "{show.lamps[warning.band_lamp].name} on {rig.lamps[warning.lamp].name}",
    "can't run {warning.effect} in {cue_ranges(show, warning.runs)}",
  ]))
}

fn describe(cause: Cause, look: Look) -> Text {
  match cause {
    :missing => "no stand-in"
    :displaced(percent) => "{percent}% of the stage out of place"
    :wrong_level(percent) => "burns at {percent}%"
    :wrong_color(shown) => "{look.color.name} becomes {shown}"
    :off_spot(degrees) => "{degrees}° off {look.spot.name}"
    :effect_lost => "no {look.effect_name()}"
    :effect_narrowed(percent) => "{look.effect_name()} narrowed to {percent}%"
  }
}

fn cue_details(show: Show, done: Transfer, rank: Int, lost: CueLoss) -> List<Text> {
  heading = show.cues[lost.cue].heading
  name = if heading.name.is_empty() { "" } else { " ({heading.name})" }
  rows = lost.lamps.map(lamp => {
    look = done.tracks[lamp.band_lamp][lost.cue]
    causes = lamp.losses.map(loss => describe(loss.cause, look)).join(", ")
    row: List<Text> = ["{lamp.points}", show.lamps[lamp.band_lamp].name, causes]
    row
  })

  title: List<Text> = ["  {rank}. Cue {heading.number}{name} lost {lost.points.with_noun("point")}"]
  title + indented_table(rows, [:right]).map(line => "   {line}")
}

fn worst_cues(show: Show, rig: Rig, done: Transfer, top: Size) -> List<Text> {
  ranked = ranking.rank(show, rig, done)
  var lines = List<Text>()
  for at, lost in ranked.first_items(top) { lines += cue_details(show, done, at + 1, lost) }
  if ranked.size > top {
    lines.push("  Not shown: {(ranked.size - top).with_noun("cue")} that lost something.")
  }

  lines
}

// Names come from other people's files, so they can't be allowed to control the terminal.
fn section(title: Str, lines: [Text]) -> Text {
  body = if lines.is_empty() {
    "  None."
  } else {
    lines.map(printf.replace_control_chars).join("\n")
  }

  "{title}\n{body}\n"
}

// `top` shortens only the ranking. Every effect on a fixed lamp is always listed.
pub fn write(show: Show, rig: Rig, done: Transfer, top: Size) -> Text {
  [
    section("Stand-ins", stand_ins(show, rig, done)),
    section("Moving effects on fixed lamps", stilled_effects(show, rig, done)),
    section("Cues that lost the most", worst_cues(show, rig, done, top)),
  ].join("\n")
}
