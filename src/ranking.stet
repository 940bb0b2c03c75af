// Ranks the cues by how much they lost in the transfer.
import ./losses { Loss }
import ./points {
  Points, Scored, first_highest, is_above, is_first_highest, is_highest_first, margin, one_point,
  sort_highest_first,
}
import ./rig { Rig }
import ./show { Show }
import ./stage
import ./transfer { Transfer }

// `part` and `cue` are positions in the show. `lamp` is the position in the rig of the lamp that
// plays the part worst in the cue, if any plays it.
pub data PartLoss { part: Int, lamp: Int?, points: Points, losses: List<Loss> }
pub data CueLoss { cue: Int, points: Points, parts: List<PartLoss> }

PartLoss is Scored {
  fn score(self) -> Points { @points }
}

CueLoss is Scored {
  fn score(self) -> Points { @points }
}

// One cue of the show, beside the scene that it became.
type Comparison { show: read Show, rig: read Rig, transfer: read Transfer, cue: Int }

// Whether this is the part's stand-in or one of its doubles, or is none and the part has neither.
spec fn is_lamp_of(transfer: Transfer, part: Int, lamp: Int?) -> Bool {
  match lamp {
    some(at) => transfer.plays(at, part)
    none => every at: Int { not transfer.plays(at, part) }
  }
}

// Whether the part is lit, and `lamp` is none or can't run its effect.
spec fn Comparison.is_harmed(self, part: Int, lamp: Int?) -> Bool {
  looks = @transfer.tracks.get(part) else return false
  look = looks.get(@cue) else return false
  if look.brightness() == 0 { return false }
  at = lamp else return true
  look.effect is not none and @rig.lamps.get(at)?.beam is some(:fixed(_))
}

// What the part loses if `lamp` plays it.
fn Comparison.losses_of(self, part: Int, lamp: Int?) -> List<Loss> {
  claim if @is_harmed(part, lamp) { result.size > 0 }
  claim every loss in result { loss.points >= margin }

  look = @transfer.tracks[part][@cue]
  at = lamp else return losses.without_stand_in(look)
  displacement =
    stage.displacement(@show.stage, @show.parts[part].at, @rig.stage, @rig.lamps[at].at)
  losses.on_lamp(look, @rig.lamps[at], @transfer.scenes[@cue].lamps[at], displacement)
}

fn Comparison.loss_on(self, part: Int, lamp: Int?) -> PartLoss {
  found = @losses_of(part, lamp)
  PartLoss { part, lamp, points: found.sum(loss => loss.points), losses: found }
}

// Whether `totals` has what the part loses on each of its lamps, in the rig's order.
spec fn Comparison.are_totals(self, totals: [Points], part: Int) -> Bool {
  lamps = @transfer.lamps_of(part)
  totals.size == lamps.size and every at, lamp in lamps {
    totals[at] == @losses_of(part, lamp).sum(loss => loss.points)
  }
}

// Whether these are the losses on the first of the lamps that play the part worst.
spec fn Comparison.is_worst(self, worst: PartLoss) -> Bool {
  is_lamp_of(@transfer, worst.part, worst.lamp)
    and worst.losses == @losses_of(worst.part, worst.lamp)
    and (worst.lamp is none or any totals: List<Points> {
      @are_totals(totals, worst.part) and any at, lamp in @transfer.lamps_of(worst.part) {
        worst.lamp == lamp and is_first_highest(totals, at)
      }
    })
}

// What the part loses on the lamp that plays it worst.
fn Comparison.worst_loss(self, part: Int, lamps: [Int]) -> PartLoss {
  proved require lamps == @transfer.lamps_of(part)
  claim result.part == part and @is_worst(result)
  claim result.points == result.losses.sum(loss => loss.points)
  claim every lamp: Int? {
    if is_lamp_of(@transfer, part, lamp) and result.losses.is_empty() {
      @losses_of(part, lamp).is_empty()
    }
  }

  claim every lamp: Int? {
    if is_lamp_of(@transfer, part, lamp) and @is_harmed(part, lamp) { result.losses.size > 0 }
  }

  if lamps.is_empty() { return @loss_on(part, none) }
  on_each = lamps.map(lamp => @loss_on(part, lamp))
  totals = on_each.map(part_loss => part_loss.points)
  prove @are_totals(totals, part)

  // Any loss is too large to tie with none.
  prove every part_loss in on_each {
    if part_loss.losses.is_empty() { part_loss.points == 0 } else { part_loss.points >= margin }
  }

  prove points.is_top_of_tie(totals, 0)
  on_each[first_highest(totals)]
}

// Whether each part lost something, and its points are the total of its losses.
spec fn adds_up(parts: [PartLoss]) -> Bool {
  every part_loss in parts {
    part_loss.losses.size > 0 and part_loss.points == part_loss.losses.sum(loss => loss.points)
  }
}

spec fn has_no_part_twice(parts: [PartLoss]) -> Bool {
  every later in 0..parts.size {
    every earlier in 0..later { parts[earlier].part != parts[later].part }
  }
}

// The parts that lost something, the worst first.
fn Comparison.part_losses(self, lamps_by_part: [List<Int>]) -> List<PartLoss> {
  proved require every part, lamps in lamps_by_part { lamps == @transfer.lamps_of(part) }
  claim every part_loss in result {
    0 <= part_loss.part < lamps_by_part.size and @is_worst(part_loss)
  }

  claim every part in 0..lamps_by_part.size {
    every lamp: Int? {
      if is_lamp_of(@transfer, part, lamp) {
        @losses_of(part, lamp).is_empty() or any part_loss in result { part_loss.part == part }
      }
    }
  }

  claim every part in 0..lamps_by_part.size {
    every lamp: Int? {
      if is_lamp_of(@transfer, part, lamp) and @is_harmed(part, lamp) { result.size > 0 }
    }
  }

  claim adds_up(result) and has_no_part_twice(result)
  claim is_highest_first(result.map(part_loss => part_loss.points))

  var parts = List<PartLoss>()
  for part, lamps in lamps_by_part {
    worst = @worst_loss(part, lamps)
    if not worst.losses.is_empty() { parts.push(worst) }
  }

  sort_highest_first(edit parts)
  parts
}

// Returns the cues that lost something, the worst first. Cues that tie stay in the show's order.
pub fn rank(show: Show, rig: Rig, transfer: Transfer) -> List<CueLoss> {
  claim is_highest_first(result.map(lost => lost.points))

  // Cues that tie are in the show's order, and no cue is there twice.
  claim every later in 0..result.size {
    every earlier in 0..later {
      result[earlier].cue != result[later].cue
        and (is_above(result.map(lost => lost.points), result[earlier].points, result[later].points)
          or result[earlier].cue < result[later].cue)
    }
  }

  // So the last digits of two totals never put the later cue first, whatever the other cues lost.
  claim every later in 0..result.size {
    every earlier in 0..later {
      result[earlier].cue < result[later].cue
        or 1_000_000 * (result[earlier].points - result[later].points) >= one_point
    }
  }

  // No part is left out that loses something, on its stand-in or on any double.
  claim every cue in 0..show.cues.size {
    every part in 0..show.parts.size {
      every lamp: Int? {
        if is_lamp_of(transfer, part, lamp) {
          Comparison { show, rig, transfer, cue }.losses_of(part, lamp).is_empty()
            or any lost in result {
              lost.cue == cue and any part_loss in lost.parts { part_loss.part == part }
            }
        }
      }
    }
  }

  // In particular, a cue is ranked if a lit part goes missing in it or loses its effect.
  claim every cue in 0..show.cues.size {
    every part in 0..show.parts.size {
      every lamp: Int? {
        comparison = Comparison { show, rig, transfer, cue }
        if is_lamp_of(transfer, part, lamp) and comparison.is_harmed(part, lamp) {
          any lost in result { lost.cue == cue }
        }
      }
    }
  }

  // A cue that's ranked lost something, and its points are the total of what its parts lost.
  claim every lost in result {
    0 <= lost.cue < show.cues.size
      and lost.parts.size > 0
      and adds_up(lost.parts)
      and lost.points == lost.parts.sum(part_loss => part_loss.points)
  }

  // Its parts are each there once, the worst first.
  claim every lost in result {
    has_no_part_twice(lost.parts)
      and is_highest_first(lost.parts.map(part_loss => part_loss.points))
  }

  // A part loses the points of just the lamp that plays it worst.
  claim every lost in result {
    every part_loss in lost.parts {
      0 <= part_loss.part < show.parts.size
        and Comparison { show, rig, transfer, cue: lost.cue }.is_worst(part_loss)
    }
  }

  lamps_by_part = List.filled_by(show.parts.size, part => transfer.lamps_of(part))
  var ranked = List<CueLoss>()
  for cue in 0..show.cues.size {
    invariant every lost in ranked { lost.cue < cue }
    invariant every later in 0..ranked.size {
      every earlier in 0..later { ranked[earlier].cue < ranked[later].cue }
    }

    parts = Comparison { show, rig, transfer, cue }.part_losses(lamps_by_part)
    if parts.is_empty() { continue }
    ranked.push(CueLoss { cue, points: parts.sum(part_loss => part_loss.points), parts })
  }

  sort_highest_first(edit ranked)
  ranked
}
