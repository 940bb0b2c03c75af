// Words the report that the band's designer reads.
import printf
import unicode
import ./doubling { Fill }
import ./head { enough_percent }
import ./losses { Cause }
import ./plan { Plan }
import ./points { Points, exceeds, one_point, rounded }
import ./ranking { CueLoss, PartLoss }
import ./rig { Rig }
import ./show { Look, Show }
import ./transfer { Transfer, Trouble }
import ./warnings { Run, Warning }

fn indented_table(rows: [List<Text>], alignments: [unicode.Align] = []) -> List<Text> {
  unicode.format_table(rows, alignments).lines().map(line => "  {line}")
}

fn stand_ins(show: Show, rig: Rig, transfer: Transfer) -> List<Text> {
  var rows = List<List<Text>>()
  for at, part in show.parts {
    is_used = transfer.tracks[at].any(look => look.brightness() > 0)
    doubles = transfer.doubles(at).map(double => "{rig.lamps[double].name}")
    doubling = if doubles.is_empty() { "" } else { ", doubled on {doubles.join(", ")}" }
    rows.push([
      part.name,
      match transfer.stand_in(at) {
        some(stand_in) => "on {rig.lamps[stand_in].name}{doubling}"
        none => if is_used { "has no stand-in" } else { "is never lit" }
      },
    ])
  }

  for at, role in transfer.roles {
    if role.duty is :spare { rows.push(["(spare)", "{rig.lamps[at].name} stays dark"]) }
    if role.duty is :barred { rows.push(["(barred)", "{rig.lamps[at].name} stays dark"]) }
  }

  indented_table(rows)
}

// What the file calls the cue at this position.
spec fn cue_number(show: Show, position: Int) -> [u8] {
  if show.cues.get(position) is some(cue) { cue.heading.number.bytes } else { [] }
}

spec fn run_words(show: Show, run: Run) -> [u8] {
  first = cue_number(show, run.first)
  if run.first == run.last { first } else { first + " to " + cue_number(show, run.last) }
}

// Whether the line names the warning's part and lamp, its effect, the trouble and its cues, and
// nothing else.
pub spec fn says(line: [u8], trouble: Trouble, warning: Warning, show: Show, rig: Rig) -> Bool {
  any gap: Size { says_with_gap(line, trouble, warning, show, rig, gap) }
}

spec fn says_with_gap(
  line: [u8],
  trouble: Trouble,
  warning: Warning,
  show: Show,
  rig: Rig,
  gap: Int,
) -> Bool {
  part = show.parts.get(warning.part) else return false
  lamp = rig.lamps.get(warning.lamp) else return false
  pair = "  ".bytes + part.name + " on " + lamp.name + "  "
  start = match trouble {
    :stilled => pair + " ".repeat(gap) + "can't run " + warning.effect + " in "
    :narrowed => pair + " ".repeat(gap) + warning.effect + " narrowed in "
  }

  cues = warning.runs.map(run => run_words(show, run)).join(", ")
  line == start + "cue " + cues or line == start + "cues " + cues
}

pub spec fn has_line(text: [u8], line: [u8]) -> Bool { text.contains("\n".bytes + line + "\n") }

fn run_text(show: Show, run: Run) -> Text {
  claim result == run_words(show, run)

  from = show.cues[run.first].heading.number
  if run.first == run.last { "{from}" } else { "{from} to {show.cues[run.last].heading.number}" }
}

// Describes cues, as in "cues 2 to 4, 7".
fn cue_ranges(show: Show, runs: [Run]) -> Text {
  spec cues = runs.map(run => run_words(show, run)).join(", ")
  claim result == "cue ".bytes + cues or result == "cues ".bytes + cues

  noun = if runs is [only] and only.first == only.last { "cue" } else { "cues" }
  "{noun} {runs.map(run => run_text(show, run)).join(", ")}"
}

fn part_on_lamp(show: Show, rig: Rig, warning: Warning) -> Text {
  "{show.parts[warning.part].name} on {rig.lamps[warning.lamp].name}"
}

fn printed_width(text: Str) -> Int { unicode.display_width(printable(text)) }

fn warning_line(show: Show, rig: Rig, trouble: Trouble, warning: Warning, pair_width: Int) -> Text {
  claim says(result, trouble, warning, show, rig)

  pair = part_on_lamp(show, rig, warning)
  gap = Size(pair_width - printed_width(pair))
  complaint: Text = match trouble {
    :stilled => "can't run {warning.effect}"
    :narrowed => "{warning.effect} narrowed"
  }

  "  {pair}  {" ".repeat(gap)}{complaint} in {cue_ranges(show, warning.runs)}"
}

// These columns are lined up here, since `format_table` has no claim that it keeps every cell.
pub fn warning_lines(show: Show, rig: Rig, trouble: Trouble, found: [Warning]) -> List<Text> {
  claim result.size == found.size
  claim every at, warning in found { says(result[at], trouble, warning, show, rig) }

  pair_width = found.map(warning => printed_width(part_on_lamp(show, rig, warning))).max() else 0
  found.map(warning => warning_line(show, rig, trouble, warning, pair_width))
}

fn describe(cause: Cause, look: Look) -> Text {
  match cause {
    :missing => "no stand-in"
    :displaced(percent) => "{percent}% of the stage out of place"
    :wrong_level(percent) => "burns at {percent}%"
    :wrong_color(shown) => "{look.color.name} becomes {shown}"
    :off_spot(degrees) => "{degrees}° off {look.spot.name}"
    :effect_lost => "no {look.effect_name()}"
    :effect_narrowed(percent) => "{look.effect_name()} narrowed to {percent}%"
  }
}

// Points are rounded only here, so a cue's lines needn't add up to its total exactly.
fn points_text(points: Points) -> Text {
  if exceeds(one_point, points) { "<1" } else { "{rounded(points, one_point)}" }
}

// A part that has doubles is named with the lamp whose losses these are.
fn part_label(show: Show, rig: Rig, has_doubles: [Bool], lost: PartLoss) -> Text {
  name = show.parts[lost.part].name
  if not has_doubles[lost.part] { return name }
  "{name} on {rig.lamps[lost.lamp else panic("a double plays the part")].name}"
}

fn cue_details(
  show: Show,
  rig: Rig,
  transfer: Transfer,
  has_doubles: [Bool],
  rank: Int,
  lost: CueLoss,
) -> List<Text> {
  heading = show.cues[lost.cue].heading
  name = if heading.name.is_empty() { "" } else { " ({heading.name})" }
  rows = lost.parts.map(part_loss => {
    look = transfer.tracks[part_loss.part][lost.cue]
    causes = part_loss.losses.map(loss => describe(loss.cause, look)).join(", ")
    row: List<Text> = [
      points_text(part_loss.points),
      part_label(show, rig, has_doubles, part_loss),
      causes,
    ]
    row
  })

  noun = if rounded(lost.points, one_point) <= 1 { "point" } else { "points" }
  total = "{points_text(lost.points)} {noun}"
  title: List<Text> = ["  {rank}. Cue {heading.number}{name} lost {total}"]
  title + indented_table(rows, [:right]).map(line => "   {line}")
}

fn worst_cues(show: Show, rig: Rig, transfer: Transfer, top: Size) -> List<Text> {
  ranked = ranking.rank(show, rig, transfer)
  has_doubles = List.filled_by(show.parts.size, at => not transfer.doubles(at).is_empty())
  var lines = List<Text>()
  for at, lost in ranked.first_items(top) {
    lines += cue_details(show, rig, transfer, has_doubles, at + 1, lost)
  }

  if ranked.size > top {
    lines.push("  Not shown: {(ranked.size - top).with_noun("cue")} that lost something.")
  }

  lines
}

// Names come from other people's files, so they can't be allowed to control the terminal. The
// direction marks that are common in Hebrew and Arabic are dropped, as `format_table` drops them.
pub fn printable(line: Str) -> Text {
  claim result == line or line.chars.remaining().any(c => c.is_unsafe_to_print())
  claim every byte in result.bytes { byte >= ' ' and byte != 127 }

  safe = printf.replace_control_chars(line)
  if safe == line { return safe }
  printf.replace_control_chars(
    line.replace("\u{200e}", "").replace("\u{200f}", "").replace("\u{61c}", "")
  )
}

fn section(title: Str, lines: [Text]) -> Text {
  claim every line in lines { has_line(result, printable(line)) }

  body = if lines.is_empty() { "  None." } else { lines.map(printable).join("\n") }
  "{title}\n{body}\n"
}

table trouble_title(trouble: Trouble) -> Text {
  :stilled  => "Moving effects on fixed lamps"
  :narrowed => "Effects narrowed below {enough_percent}%"
}

// Whether its section is printed even if it has no warnings.
table is_always_shown(trouble: Trouble) -> Bool {
  :stilled  => true
  :narrowed => false
}

pub fn write(show: Show, rig: Rig, transfer: Transfer, top: Size) -> Text {
  // Every warning has its line, since `top` shortens only the ranking. The proofs below also need
  // to know that both calls returned.
  claim every trouble: Trouble {
    warnings.find(transfer, trouble) returns _
      and warning_lines(show, rig, trouble, warnings.find(transfer, trouble)) returns _
      and every line in warning_lines(show, rig, trouble, warnings.find(transfer, trouble)) {
        has_line(result, printable(line))
      }
  }

  var sections: List<Text> = [section("Stand-ins", stand_ins(show, rig, transfer))]
  for trouble in Trouble.all {
    lines = warning_lines(show, rig, trouble, warnings.find(transfer, trouble))
    if is_always_shown(trouble) or not lines.is_empty() {
      sections.push(section(trouble_title(trouble), lines))
    }
  }

  sections.push(section("Cues that lost the most", worst_cues(show, rig, transfer, top)))
  sections.join("\n")
}

// A moving effect is never given to a fixed lamp without a report. Whichever cue it's in, a line
// of the report names the part, the lamp, the effect, and a run of cues that includes this one.
pub proof fn reports_every_stilled_effect(
  show: Show,
  rig: Rig,
  plan: Plan,
  fill: Fill?,
  top: Size,
  lamp: Size,
  cue: Size,
) {
  require lamp < rig.lamps.size and rig.lamps[lamp].beam is :fixed(_) and cue < show.cues.size
  require plan.fits(show, rig)
  require Transfer.of(show, rig, plan, fill) returns _

  transfer = Transfer.of(show, rig, plan, fill)
  claim if write(show, rig, transfer, top) returns report
      and transfer.roles[lamp].part() is some(part)
      and show.track(part)[cue].effect is some(effect) {
    any at, warning in warnings.find(transfer, :stilled) {
      line = warning_lines(show, rig, :stilled, warnings.find(transfer, :stilled))[at]
      warning.lamp == lamp
        and warning.part == part
        and warning.effect == effect.name
        and warnings.covers(warning.runs, cue)
        and says(line, :stilled, warning, show, rig)
        and has_line(report, printable(line))
    }
  }

  if transfer.roles[lamp].part() is some(part) {
    prove transfer.tracks[part][cue].effect is none
      or transfer.roles[lamp].cues_with(:stilled).has(cue)
  }
}

// If a scene leaves a lit effect under 75% of its size, a line of the report names the part, the
// lamp, the effect, and a run of cues that includes this one.
pub proof fn reports_every_narrowed_effect(
  show: Show,
  rig: Rig,
  plan: Plan,
  fill: Fill?,
  top: Size,
  lamp: Size,
  cue: Size,
) {
  require lamp < rig.lamps.size and cue < show.cues.size
  require plan.fits(show, rig)
  require Transfer.of(show, rig, plan, fill) returns _

  transfer = Transfer.of(show, rig, plan, fill)
  claim if write(show, rig, transfer, top) returns report
      and rig.lamps[lamp].beam is :moving(mover)
      and transfer.roles[lamp].part() is some(part)
      and show.track(part)[cue].effect is some(effect)
      and transfer.scenes[cue].lamps[lamp].dimmer > 0
      and transfer.scenes[cue].lamps[lamp].head is some(sent)
      and sent.effect is some(motion)
      and mover.percent_kept(effect, motion) < 75 {
    any at, warning in warnings.find(transfer, :narrowed) {
      line = warning_lines(show, rig, :narrowed, warnings.find(transfer, :narrowed))[at]
      warning.lamp == lamp
        and warning.part == part
        and warning.effect == effect.name
        and warnings.covers(warning.runs, cue)
        and says(line, :narrowed, warning, show, rig)
        and has_line(report, printable(line))
    }
  }

  if transfer.roles[lamp].part() is some(part) {
    values = transfer.scenes[cue].lamps[lamp]
    prove values.portray(plan.track(show, part)[cue])
    prove transfer.roles[lamp].cues_with(:narrowed).has(cue)
      == values.is_too_narrow(rig.lamps[lamp], plan.track(show, part)[cue])
  }
}
