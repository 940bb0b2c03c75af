// Ranks the cues by how much they lost in the transfer.
import ./losses { Loss }
import ./points {
  Points, Ties, first_highest, height_is_by_ties, is_above, is_first_highest, margin, one_point,
}
import ./rig { Rig }
import ./show { Show }
import ./stage
import ./transfer { Transfer }

// `band_lamp` and `cue` are positions in the show. `player` is that of the festival lamp that plays
// the part worst in the cue, if any plays it.
pub data LampLoss { band_lamp: Int, player: Int?, points: Points, losses: List<Loss> }
pub data CueLoss { cue: Int, points: Points, lamps: List<LampLoss> }

// Whether the band's lamp is lit in this cue, and `player` is none or can't run its effect.
spec fn is_harmed(rig: Rig, done: Transfer, band_lamp: Int, player: Int?, cue: Int) -> Bool {
  looks = done.tracks.get(band_lamp) else return false
  look = looks.get(cue) else return false
  if look.brightness() == 0 { return false }
  at = player else return true
  look.effect is not none and rig.lamps.get(at) is some(lamp) and lamp.beam is :fixed(_)
}

// What one of the band's lamps loses in a cue, if `player` plays its part.
fn losses_of(
  show: Show,
  rig: Rig,
  done: Transfer,
  band_lamp: Int,
  player: Int?,
  cue: Int,
) -> List<Loss> {
  claim if is_harmed(rig, done, band_lamp, player, cue) { result.size > 0 }
  claim every loss in result { loss.points >= margin }

  look = done.tracks[band_lamp][cue]
  at = player else return losses.without_stand_in(look)
  lamp = rig.lamps[at]
  displacement = stage.displacement(show.stage, show.lamps[band_lamp].at, rig.stage, lamp.at)
  losses.with_stand_in(look, lamp, done.scenes[cue].lamps[at], displacement)
}

// Whether this is the part's stand-in or one of its doubles, or is none and the part has neither.
spec fn is_player(done: Transfer, band_lamp: Int, player: Int?) -> Bool {
  match player {
    some(lamp) => done.plays(lamp, band_lamp)
    none => every lamp: Int { not done.plays(lamp, band_lamp) }
  }
}

// Whether `totals` has what the part loses in this cue on each of its lamps, in the rig's order.
spec fn are_totals(
  totals: [Points],
  show: Show,
  rig: Rig,
  done: Transfer,
  band_lamp: Int,
  cue: Int,
) -> Bool {
  players = done.players(band_lamp)
  totals.size == players.size and every at, player in players {
    totals[at] == losses_of(show, rig, done, band_lamp, player, cue).sum(loss => loss.points)
  }
}

// Whether these are the losses on the first of the lamps that play the part worst in this cue.
spec fn LampLoss.is_worst(self, show: Show, rig: Rig, done: Transfer, cue: Int) -> Bool {
  is_player(done, @band_lamp, @player)
    and @losses == losses_of(show, rig, done, @band_lamp, @player, cue)
    and (@player is none or any totals: List<Points> {
      are_totals(totals, show, rig, done, @band_lamp, cue)
        and any at, player in done.players(@band_lamp) {
          @player == player and is_first_highest(totals, at)
        }
    })
}

fn loss_on(
  show: Show,
  rig: Rig,
  done: Transfer,
  band_lamp: Int,
  player: Int?,
  cue: Int,
) -> LampLoss {
  found = losses_of(show, rig, done, band_lamp, player, cue)
  LampLoss { band_lamp, player, points: found.sum(loss => loss.points), losses: found }
}

// What the part loses in this cue on the lamp that plays it worst.
fn worst_loss(
  show: Show,
  rig: Rig,
  done: Transfer,
  band_lamp: Int,
  players: [Int],
  cue: Int,
) -> LampLoss {
  proved require players == done.players(band_lamp)
  claim result.band_lamp == band_lamp and result.is_worst(show, rig, done, cue)
  claim result.points == result.losses.sum(loss => loss.points)
  claim every player: Int? {
    if is_player(done, band_lamp, player) and result.losses.is_empty() {
      losses_of(show, rig, done, band_lamp, player, cue).is_empty()
    }
  }

  claim every player: Int? {
    if is_player(done, band_lamp, player) and is_harmed(rig, done, band_lamp, player, cue) {
      result.losses.size > 0
    }
  }

  if players.is_empty() { return loss_on(show, rig, done, band_lamp, none, cue) }
  on_each = players.map(player => loss_on(show, rig, done, band_lamp, player, cue))
  totals = on_each.map(lamp => lamp.points)
  prove are_totals(totals, show, rig, done, band_lamp, cue)

  // Any loss is too large to tie with none.
  prove every lamp in on_each {
    if lamp.losses.is_empty() { lamp.points == 0 } else { lamp.points >= margin }
  }

  prove points.is_top_of_tie(totals, 0)
  on_each[first_highest(totals)]
}

// The lamps that lost something in this cue, the worst first. `casts` has each one's players.
fn lamp_losses(
  show: Show,
  rig: Rig,
  done: Transfer,
  casts: [List<Int>],
  cue: Int,
) -> List<LampLoss> {
  proved require every band_lamp, players in casts { players == done.players(band_lamp) }
  claim every lamp in result {
    0 <= lamp.band_lamp < casts.size and lamp.is_worst(show, rig, done, cue)
  }

  claim every band_lamp in 0..casts.size {
    every player: Int? {
      if is_player(done, band_lamp, player) {
        losses_of(show, rig, done, band_lamp, player, cue).is_empty()
          or any lamp in result { lamp.band_lamp == band_lamp }
      }
    }
  }

  claim every band_lamp in 0..casts.size {
    every player: Int? {
      if is_player(done, band_lamp, player) and is_harmed(rig, done, band_lamp, player, cue) {
        result.size > 0
      }
    }
  }

  claim adds_up(result)

  var lamps = List<LampLoss>()
  for band_lamp, players in casts {
    invariant every lamp in lamps { lamp.band_lamp < band_lamp }
    invariant every later in 0..lamps.size {
      every earlier in 0..later { lamps[earlier].band_lamp < lamps[later].band_lamp }
    }

    worst = worst_loss(show, rig, done, band_lamp, players, cue)
    if not worst.losses.is_empty() { lamps.push(worst) }
  }

  ties = Ties.among(lamps.map(lamp => lamp.points))
  lamps.sort_by(lamp => -ties.height(lamp.points))
  proof height_is_by_ties(ties, lamps.map(lamp => lamp.points))
  lamps
}

// Whether each lamp lost something, has the total of its losses and is there once, the worst first.
spec fn adds_up(lamps: [LampLoss]) -> Bool {
  (every lamp in lamps {
    lamp.losses.size > 0 and lamp.points == lamp.losses.sum(loss => loss.points)
  })
    and every later in 0..lamps.size {
      every earlier in 0..later {
        not is_above(lamps.map(lamp => lamp.points), lamps[later].points, lamps[earlier].points)
          and lamps[earlier].band_lamp != lamps[later].band_lamp
      }
    }
}

// Returns the cues that lost something, the worst first. Cues that tie stay in the show's order.
pub fn rank(show: Show, rig: Rig, done: Transfer) -> List<CueLoss> {
  claim every later in 0..result.size {
    every earlier in 0..later {
      not is_above(result.map(lost => lost.points), result[later].points, result[earlier].points)
    }
  }

  // Cues that tie are in the show's order, and no cue is there twice.
  claim every later in 0..result.size {
    every earlier in 0..later {
      result[earlier].cue != result[later].cue
        and (is_above(result.map(lost => lost.points), result[earlier].points, result[later].points)
          or result[earlier].cue < result[later].cue)
    }
  }

  // So the last digits of two totals never put the later cue first, whatever the other cues lost.
  claim every later in 0..result.size {
    every earlier in 0..later {
      result[earlier].cue < result[later].cue
        or 1_000_000 * (result[earlier].points - result[later].points) >= one_point
    }
  }

  // No part is left out that loses something, on its stand-in or on any double.
  claim every cue in 0..show.cues.size {
    every band_lamp in 0..show.lamps.size {
      every player: Int? {
        if is_player(done, band_lamp, player) {
          losses_of(show, rig, done, band_lamp, player, cue).is_empty() or any lost in result {
            lost.cue == cue and any lamp in lost.lamps { lamp.band_lamp == band_lamp }
          }
        }
      }
    }
  }

  // In particular, a cue is ranked if a lit lamp goes missing in it or loses its effect.
  claim every cue in 0..show.cues.size {
    every band_lamp in 0..show.lamps.size {
      every player: Int? {
        if is_player(done, band_lamp, player) and is_harmed(rig, done, band_lamp, player, cue) {
          any lost in result { lost.cue == cue }
        }
      }
    }
  }

  // A cue that's ranked lost something, and its points are the total of what its lamps lost.
  claim every lost in result {
    0 <= lost.cue < show.cues.size
      and lost.lamps.size > 0
      and adds_up(lost.lamps)
      and lost.points == lost.lamps.sum(lamp => lamp.points)
  }

  // A part loses the points of just the lamp that plays it worst.
  claim every lost in result {
    every lamp in lost.lamps {
      0 <= lamp.band_lamp < show.lamps.size and lamp.is_worst(show, rig, done, lost.cue)
    }
  }

  casts = List.filled_by(show.lamps.size, band_lamp => done.players(band_lamp))
  var ranked = List<CueLoss>()
  for cue in 0..show.cues.size {
    invariant every lost in ranked { lost.cue < cue }
    invariant every later in 0..ranked.size {
      every earlier in 0..later { ranked[earlier].cue < ranked[later].cue }
    }

    lamps = lamp_losses(show, rig, done, casts, cue)
    if lamps.is_empty() { continue }
    ranked.push(CueLoss { cue, points: lamps.sum(lamp => lamp.points), lamps })
  }

  ties = Ties.among(ranked.map(lost => lost.points))
  ranked.sort_by(lost => -ties.height(lost.points))
  proof height_is_by_ties(ties, ranked.map(lost => lost.points))
  ranked
}
