// Chooses which parts the spares double, for --fill.
import ./duty { Duty }
import ./matching { positions }
import ./plan { Plan }
import ./pricing { Needs, savings_on }
import ./rig { Rig }
import ./show { Look, Show }

// The most that a spare may cost, if it's to double a part. A lamp that's no better than none costs
// 100 points, so it's never used.
pub type Fill = Int where 0 <= it <= 99

// Puts the spares to work, each as a double of the part for which it costs least.
pub fn add_doubles(
  edit duties: List<Duty>,
  show: Show,
  tracks: [List<Look>],
  rig: Rig,
  plan: Plan,
  fill: Fill,
) {
  require tracks.size == show.parts.size and duties.size == rig.lamps.size
  claim duties.size == (old duties).size

  // It only adds, and only to a part that has a stand-in and isn't pinned.
  claim every at, before in old duties {
    duties[at] == before
      or (before is :spare
        and duties[at] is :double(part)
        and part < show.parts.size
        and (old duties).has(:stand_in(part))
        and not plan.has_pin(part))
  }

  // The matching only gives a stand-in to a part that's lit.
  parts = positions(show.parts.size)
    .filter(part => duties.has(:stand_in(part)) and not plan.has_pin(part))
  needs = parts.map(part => Needs.of(show.parts[part].at, tracks[part]))
  columns = positions(parts.size)
  for at, lamp in rig.lamps {
    if duties[at] is not :spare { continue }

    savings = savings_on(lamp, needs, show, rig)
    cheapest = columns.min_by(column => needs[column].cost(savings[column])) else continue
    if needs[cheapest].cost(savings[cheapest]) <= 100 * fill {
      duties[at] = :double(parts[cheapest])
    }
  }
}
