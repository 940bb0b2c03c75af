// Ranks the cues by how much they lost in the transfer.
import ./losses { Loss }
import ./points {
  Points, Ties, first_highest, height_is_by_ties, is_above, is_first_highest, margin, one_point,
}
import ./rig { Rig }
import ./show { Show }
import ./stage
import ./transfer { Transfer }

// `part` and `cue` are positions in the show. `player` is that of the festival lamp that plays
// the part worst in the cue, if any plays it.
pub data PartLoss { part: Int, player: Int?, points: Points, losses: List<Loss> }
pub data CueLoss { cue: Int, points: Points, parts: List<PartLoss> }

// Whether the part is lit in this cue, and `player` is none or can't run its effect.
spec fn is_harmed(rig: Rig, done: Transfer, part: Int, player: Int?, cue: Int) -> Bool {
  looks = done.tracks.get(part) else return false
  look = looks.get(cue) else return false
  if look.brightness() == 0 { return false }
  at = player else return true
  look.effect is not none and rig.lamps.get(at) is some(lamp) and lamp.beam is :fixed(_)
}

// What a part loses in a cue, if `player` plays it.
fn losses_of(
  show: Show,
  rig: Rig,
  done: Transfer,
  part: Int,
  player: Int?,
  cue: Int,
) -> List<Loss> {
  claim if is_harmed(rig, done, part, player, cue) { result.size > 0 }
  claim every loss in result { loss.points >= margin }

  look = done.tracks[part][cue]
  at = player else return losses.without_stand_in(look)
  lamp = rig.lamps[at]
  displacement = stage.displacement(show.stage, show.parts[part].at, rig.stage, lamp.at)
  losses.with_stand_in(look, lamp, done.scenes[cue].lamps[at], displacement)
}

// Whether this is the part's stand-in or one of its doubles, or is none and the part has neither.
spec fn is_player(done: Transfer, part: Int, player: Int?) -> Bool {
  match player {
    some(lamp) => done.plays(lamp, part)
    none => every lamp: Int { not done.plays(lamp, part) }
  }
}

// Whether `totals` has what the part loses in this cue on each of its lamps, in the rig's order.
spec fn are_totals(
  totals: [Points],
  show: Show,
  rig: Rig,
  done: Transfer,
  part: Int,
  cue: Int,
) -> Bool {
  players = done.players(part)
  totals.size == players.size and every at, player in players {
    totals[at] == losses_of(show, rig, done, part, player, cue).sum(loss => loss.points)
  }
}

// Whether these are the losses on the first of the lamps that play the part worst in this cue.
spec fn PartLoss.is_worst(self, show: Show, rig: Rig, done: Transfer, cue: Int) -> Bool {
  is_player(done, @part, @player)
    and @losses == losses_of(show, rig, done, @part, @player, cue)
    and (@player is none or any totals: List<Points> {
      are_totals(totals, show, rig, done, @part, cue) and any at, player in done.players(@part) {
        @player == player and is_first_highest(totals, at)
      }
    })
}

fn loss_on(show: Show, rig: Rig, done: Transfer, part: Int, player: Int?, cue: Int) -> PartLoss {
  found = losses_of(show, rig, done, part, player, cue)
  PartLoss { part, player, points: found.sum(loss => loss.points), losses: found }
}

// What the part loses in this cue on the lamp that plays it worst.
fn worst_loss(
  show: Show,
  rig: Rig,
  done: Transfer,
  part: Int,
  players: [Int],
  cue: Int,
) -> PartLoss {
  proved require players == done.players(part)
  claim result.part == part and result.is_worst(show, rig, done, cue)
  claim result.points == result.losses.sum(loss => loss.points)
  claim every player: Int? {
    if is_player(done, part, player) and result.losses.is_empty() {
      losses_of(show, rig, done, part, player, cue).is_empty()
    }
  }

  claim every player: Int? {
    if is_player(done, part, player) and is_harmed(rig, done, part, player, cue) {
      result.losses.size > 0
    }
  }

  if players.is_empty() { return loss_on(show, rig, done, part, none, cue) }
  on_each = players.map(player => loss_on(show, rig, done, part, player, cue))
  totals = on_each.map(lamp => lamp.points)
  prove are_totals(totals, show, rig, done, part, cue)

  // Any loss is too large to tie with none.
  prove every lamp in on_each {
    if lamp.losses.is_empty() { lamp.points == 0 } else { lamp.points >= margin }
  }

  prove points.is_top_of_tie(totals, 0)
  on_each[first_highest(totals)]
}

// The parts that lost something in this cue, the worst first. `casts` has each one's players.
fn part_losses(
  show: Show,
  rig: Rig,
  done: Transfer,
  casts: [List<Int>],
  cue: Int,
) -> List<PartLoss> {
  proved require every part, players in casts { players == done.players(part) }
  claim every entry in result {
    0 <= entry.part < casts.size and entry.is_worst(show, rig, done, cue)
  }

  claim every part in 0..casts.size {
    every player: Int? {
      if is_player(done, part, player) {
        losses_of(show, rig, done, part, player, cue).is_empty()
          or any entry in result { entry.part == part }
      }
    }
  }

  claim every part in 0..casts.size {
    every player: Int? {
      if is_player(done, part, player) and is_harmed(rig, done, part, player, cue) {
        result.size > 0
      }
    }
  }

  claim adds_up(result)

  var parts = List<PartLoss>()
  for part, players in casts {
    invariant every entry in parts { entry.part < part }
    invariant every later in 0..parts.size {
      every earlier in 0..later { parts[earlier].part < parts[later].part }
    }

    worst = worst_loss(show, rig, done, part, players, cue)
    if not worst.losses.is_empty() { parts.push(worst) }
  }

  ties = Ties.among(parts.map(entry => entry.points))
  parts.sort_by(entry => -ties.height(entry.points))
  proof height_is_by_ties(ties, parts.map(entry => entry.points))
  parts
}

// Whether each part lost something, has the total of its losses and is there once, the worst first.
spec fn adds_up(parts: [PartLoss]) -> Bool {
  (every entry in parts {
    entry.losses.size > 0 and entry.points == entry.losses.sum(loss => loss.points)
  })
    and every later in 0..parts.size {
      every earlier in 0..later {
        not is_above(parts.map(entry => entry.points), parts[later].points, parts[earlier].points)
          and parts[earlier].part != parts[later].part
      }
    }
}

// Returns the cues that lost something, the worst first. Cues that tie stay in the show's order.
pub fn rank(show: Show, rig: Rig, done: Transfer) -> List<CueLoss> {
  claim every later in 0..result.size {
    every earlier in 0..later {
      not is_above(result.map(lost => lost.points), result[later].points, result[earlier].points)
    }
  }

  // Cues that tie are in the show's order, and no cue is there twice.
  claim every later in 0..result.size {
    every earlier in 0..later {
      result[earlier].cue != result[later].cue
        and (is_above(result.map(lost => lost.points), result[earlier].points, result[later].points)
          or result[earlier].cue < result[later].cue)
    }
  }

  // So the last digits of two totals never put the later cue first, whatever the other cues lost.
  claim every later in 0..result.size {
    every earlier in 0..later {
      result[earlier].cue < result[later].cue
        or 1_000_000 * (result[earlier].points - result[later].points) >= one_point
    }
  }

  // No part is left out that loses something, on its stand-in or on any double.
  claim every cue in 0..show.cues.size {
    every part in 0..show.parts.size {
      every player: Int? {
        if is_player(done, part, player) {
          losses_of(show, rig, done, part, player, cue).is_empty() or any lost in result {
            lost.cue == cue and any entry in lost.parts { entry.part == part }
          }
        }
      }
    }
  }

  // In particular, a cue is ranked if a lit part goes missing in it or loses its effect.
  claim every cue in 0..show.cues.size {
    every part in 0..show.parts.size {
      every player: Int? {
        if is_player(done, part, player) and is_harmed(rig, done, part, player, cue) {
          any lost in result { lost.cue == cue }
        }
      }
    }
  }

  // A cue that's ranked lost something, and its points are the total of what its parts lost.
  claim every lost in result {
    0 <= lost.cue < show.cues.size
      and lost.parts.size > 0
      and adds_up(lost.parts)
      and lost.points == lost.parts.sum(entry => entry.points)
  }

  // A part loses the points of just the lamp that plays it worst.
  claim every lost in result {
    every entry in lost.parts {
      0 <= entry.part < show.parts.size and entry.is_worst(show, rig, done, lost.cue)
    }
  }

  casts = List.filled_by(show.parts.size, part => done.players(part))
  var ranked = List<CueLoss>()
  for cue in 0..show.cues.size {
    invariant every lost in ranked { lost.cue < cue }
    invariant every later in 0..ranked.size {
      every earlier in 0..later { ranked[earlier].cue < ranked[later].cue }
    }

    parts = part_losses(show, rig, done, casts, cue)
    if parts.is_empty() { continue }
    ranked.push(CueLoss { cue, points: parts.sum(entry => entry.points), parts })
  }

  ties = Ties.among(ranked.map(lost => lost.points))
  ranked.sort_by(lost => -ties.height(lost.points))
  proof height_is_by_ties(ties, ranked.map(lost => lost.points))
  ranked
}
