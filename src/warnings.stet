// Gathers the moving effects that landed on fixed lamps or were narrowed, for the report to word.
import ./show { Look }
import ./transfer { Transfer, Trouble }

// Cues that follow each other, given by the positions of the first and the last.
pub data Run { first: Int, last: Int }

// An effect that gives a stand-in or a double trouble. The lamp and the part are positions.
pub data Warning { lamp: Int, part: Int, effect: Text, runs: List<Run> }

pub spec fn covers(runs: [Run], cue: Int) -> Bool {
  any run in runs { run.first <= cue <= run.last }
}

// Whether the look at this position runs the effect of this name.
pub spec fn runs_effect(looks: [Look], cue: Int, name: Str) -> Bool {
  0 <= cue < looks.size and looks[cue].effect is some(effect) and effect.name == name
}

fn runs_of(cues: [Int]) -> List<Run> {
  claim every cue: Int { covers(result, cue) == cues.has(cue) }
  claim every run in result { run.first <= run.last }

  var runs = List<Run>()
  for cue in cues {
    if edit runs.last() is some(run) and run.last + 1 == cue {
      run.last = cue
    } else {
      runs.push(Run { first: cue, last: cue })
    }
  }

  runs
}

// One warning for each effect that the lamp is given in these cues.
fn for_lamp(lamp: Int, part: Int, looks: [Look], cues: [Int]) -> List<Warning> {
  claim every cue in cues {
    any warning in result {
      runs_effect(looks, cue, warning.effect) and covers(warning.runs, cue)
    }
  }

  claim every warning in result {
    warning.lamp == lamp and warning.part == part and every cue: Int {
      if covers(warning.runs, cue) { cues.has(cue) and runs_effect(looks, cue, warning.effect) }
    }
  }

  groups = cues.group_by(cue => looks[cue].effect_name())
  prove every cue in cues { runs_effect(looks, cue, looks[cue].effect_name()) }

  groups.entry_list().map(group => {
    Warning { lamp, part, effect: group.key, runs: runs_of(group.value) }
  })
}

// Whether the warning is of this lamp, and of the effect that its part has in this cue.
pub spec fn Warning.is_about(self, transfer: Transfer, lamp: Int, cue: Int) -> Bool {
  @lamp == lamp
    and 0 <= lamp < transfer.roles.size
    and transfer.roles[lamp].part() is some(part)
    and @part == part
    and part < transfer.tracks.size
    and runs_effect(transfer.tracks[part], cue, @effect)
    and covers(@runs, cue)
}

pub fn find(transfer: Transfer, trouble: Trouble) -> List<Warning> {
  // No cue with this trouble is left out.
  claim every lamp, role in transfer.roles {
    every cue in role.cues_with(trouble) {
      role.part() is none or any warning in result { warning.is_about(transfer, lamp, cue) }
    }
  }

  // None is made up.
  claim every warning in result {
    every cue: Int {
      if covers(warning.runs, cue) {
        warning.is_about(transfer, warning.lamp, cue)
          and transfer.roles[warning.lamp].cues_with(trouble).has(cue)
      }
    }
  }

  var warnings = List<Warning>()
  for lamp, role in transfer.roles {
    part = role.part() else continue
    warnings += for_lamp(lamp, part, transfer.tracks[part], role.cues_with(trouble))
  }

  warnings
}

test "cues that follow each other make one run" {
  expect runs_of([0, 1, 2, 5, 7, 8])
    == [Run { first: 0, last: 2 }, Run { first: 5, last: 5 }, Run { first: 7, last: 8 }]
}
