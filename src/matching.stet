// Chooses each part's stand-in, in two rounds. Parts with effects win their moving lamps in the
// first, and the rest are matched in the second.
import ./duty { Duty }
import ./plan { Plan }
import ./pricing { Needs, savings_on }
import ./rig { Lamp, Rig }
import ./show { Look, Show }
import ./solver { best_pairs, has_no_repeats }

// While the moving lamps are being won, a part that has an effect counts only this share of what a
// fixed lamp saves, so that a show's one big sweep still earns it a moving lamp.
const fixed_lamp_discount = 0.7

// For each festival lamp, returns the part that wins it for an effect, if any.
fn won_for_effects(savings: [List<F64>], needs: [Needs], lamps: [Lamp]) -> List<Size?> {
  claim result.size == lamps.size and has_no_repeats(result)
  claim every winner in result {
    if winner is some(part) { part < needs.size }
  }

  if not needs.any(part => part.has_effect()) { return List.filled(lamps.size, none) }

  discounted = List.filled_by(lamps.size, at => List.filled_by(needs.size, part => {
    stills_effect = needs[part].has_effect() and lamps[at].beam is :fixed(_)
    if stills_effect { savings[at][part] * fixed_lamp_discount } else { savings[at][part] }
  }))

  pairs = best_pairs(discounted, needs.size)
  List.filled_by(lamps.size, at => {
    part = try pairs[at]
    if needs[part].has_effect() and lamps[at].beam is :moving(_) { part } else { none }
  })
}

// For each of `lamps`, returns the position in `needs` of the part that it stands in for, if any.
fn pair_up(savings: [List<F64>], needs: [Needs], lamps: [Lamp]) -> List<Size?> {
  claim result.size == lamps.size and has_no_repeats(result)
  claim every pair in result {
    if pair is some(part) { part < needs.size }
  }

  // The other lamps and parts are matched by their full savings.
  winners = won_for_effects(savings, needs, lamps)
  has_won = List.filled_by(needs.size, part => winners.has(part))
  open_savings = List.filled_by(lamps.size, at => List.filled_by(needs.size, part => {
    if winners[at] is none and not has_won[part] { savings[at][part] } else { 0.0 }
  }))

  others = best_pairs(open_savings, needs.size)
  List.filled_by(lamps.size, at => winners[at] else others[at])
}

// All the positions in a list of this size.
pub fn positions(size: Size) -> List<Size> { List.filled_by(size, at => Size(at)) }

// Returns each festival lamp's duty. `tracks` has the looks of each part.
pub fn choose_stand_ins(show: Show, tracks: [List<Look>], rig: Rig, plan: Plan) -> List<Duty> {
  require tracks.size == show.parts.size
  proved require plan.fits(show, rig)
  claim result.size == rig.lamps.size
  claim every duty in result {
    if duty.part() is some(part) { part < show.parts.size }
  }

  // It only gives a lamp that the plan leaves open to a part that it leaves open.
  claim every at in 0..rig.lamps.size {
    result[at] == plan.duty(at)
      or (plan.duty(at) is :spare and result[at] is :stand_in(part) and not plan.has_pin(part))
  }

  claim every later in 0..result.size {
    every earlier in 0..later {
      result[later] is not :stand_in(_) or result[earlier] != result[later]
    }
  }

  // What the plan names is left out altogether, so that it can't even tip a tie.
  var duties = List.filled_by(rig.lamps.size, at => plan.duty(at))
  open_lamps = positions(rig.lamps.size).filter(at => duties[at] is :spare)
  open_parts = positions(show.parts.size).filter(part => not plan.has_pin(part))

  prove every later in 0..open_parts.size {
    every earlier in 0..later { open_parts[earlier] < open_parts[later] }
  }

  lamps = open_lamps.map(at => rig.lamps[at])
  needs = open_parts.map(part => Needs.of(show.parts[part].at, tracks[part]))
  savings = lamps.map(lamp => savings_on(lamp, needs, show, rig))
  pairs = pair_up(solver.comparable(savings), needs, lamps)
  for row, pair in pairs {
    invariant every at in 0..rig.lamps.size {
      duties[at] == plan.duty(at) or any done in 0..row {
        open_lamps[done] == at
          and pairs[done] is some(column)
          and duties[at] == :stand_in(open_parts[column])
      }
    }

    if pair is some(column) { duties[open_lamps[row]] = :stand_in(open_parts[column]) }
  }

  duties
}
