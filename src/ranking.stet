// Ranks the cues by how much they lost in the transfer.
import ./losses { Loss, Points }
import ./rig { Rig }
import ./show { Show }
import ./stage
import ./transfer { Transfer }

// `band_lamp` and `cue` are positions in the show.
pub data LampLoss { band_lamp: Int, points: Points, losses: List<Loss> }
pub data CueLoss { cue: Int, points: Points, lamps: List<LampLoss> }

// Whether the band's lamp is lit in this cue, and has no stand-in or one that can't run its effect.
spec fn is_harmed(rig: Rig, done: Transfer, band_lamp: Int, stand_in: Int?, cue: Int) -> Bool {
  looks = done.tracks.get(band_lamp) else return false
  look = looks.get(cue) else return false
  if look.brightness() == 0 { return false }
  at = stand_in else return true
  look.effect is not none and rig.lamps.get(at) is some(lamp) and lamp.beam is :fixed(_)
}

// What one of the band's lamps loses in a cue, if `stand_in` plays its part.
fn losses_of(
  show: Show,
  rig: Rig,
  done: Transfer,
  band_lamp: Int,
  stand_in: Int?,
  cue: Int,
) -> List<Loss> {
  claim if is_harmed(rig, done, band_lamp, stand_in, cue) { result.size > 0 }

  look = done.tracks[band_lamp][cue]
  at = stand_in else return losses.without_stand_in(look)
  lamp = rig.lamps[at]
  displacement = stage.displacement(show.stage, show.lamps[band_lamp].at, rig.stage, lamp.at)
  losses.with_stand_in(look, lamp, done.scenes[cue].lamps[at], displacement)
}

// The lamps that lost something in this cue, the worst first.
fn lamp_losses(
  show: Show,
  rig: Rig,
  done: Transfer,
  stand_ins: [Int?],
  cue: Int,
) -> List<LampLoss> {
  claim every lamp in result {
    0 <= lamp.band_lamp < stand_ins.size
      and lamp.losses == losses_of(show, rig, done, lamp.band_lamp, stand_ins[lamp.band_lamp], cue)
  }

  claim every band_lamp, stand_in in stand_ins {
    losses_of(show, rig, done, band_lamp, stand_in, cue).is_empty()
      or any lamp in result { lamp.band_lamp == band_lamp }
  }

  claim every band_lamp, stand_in in stand_ins {
    if is_harmed(rig, done, band_lamp, stand_in, cue) { result.size > 0 }
  }

  claim adds_up(result)

  var lamps = List<LampLoss>()
  for band_lamp, stand_in in stand_ins {
    invariant every lamp in lamps { lamp.band_lamp < band_lamp }
    invariant every later in 0..lamps.size {
      every earlier in 0..later { lamps[earlier].band_lamp < lamps[later].band_lamp }
    }

    found = losses_of(show, rig, done, band_lamp, stand_in, cue)
    if found.is_empty() { continue }
    lamps.push(LampLoss { band_lamp, points: found.sum(loss => loss.points), losses: found })
  }

  lamps.sort_by(lamp => -lamp.points)
  lamps
}

// Whether each lamp lost something, has the total of its losses and is there once, the worst first.
spec fn adds_up(lamps: [LampLoss]) -> Bool {
  (every lamp in lamps {
    lamp.losses.size > 0 and lamp.points == lamp.losses.sum(loss => loss.points)
  })
    and every later in 0..lamps.size {
      every earlier in 0..later {
        lamps[earlier].points >= lamps[later].points
          and lamps[earlier].band_lamp != lamps[later].band_lamp
      }
    }
}

// Returns the cues that lost something, the worst first. Cues that tie stay in the show's order.
pub fn rank(show: Show, rig: Rig, done: Transfer) -> List<CueLoss> {
  claim every at in 1..result.size { result[at - 1].points >= result[at].points }

  // Cues that tie are in the show's order, and no cue is there twice.
  claim every later in 0..result.size {
    every earlier in 0..later {
      result[earlier].cue != result[later].cue
        and (result[earlier].points > result[later].points
          or result[earlier].cue < result[later].cue)
    }
  }

  // No loss is left out.
  claim every cue in 0..show.cues.size {
    every band_lamp in 0..show.lamps.size {
      losses_of(show, rig, done, band_lamp, done.stand_in(band_lamp), cue).is_empty()
        or any lost in result {
          lost.cue == cue and any lamp in lost.lamps { lamp.band_lamp == band_lamp }
        }
    }
  }

  // In particular, a cue is ranked if a lit lamp goes missing in it or loses its effect.
  claim every cue in 0..show.cues.size {
    every band_lamp in 0..show.lamps.size {
      if is_harmed(rig, done, band_lamp, done.stand_in(band_lamp), cue) {
        any lost in result { lost.cue == cue }
      }
    }
  }

  // A cue that's ranked lost something, and its points are the total of what its lamps lost.
  claim every lost in result {
    0 <= lost.cue < show.cues.size
      and lost.lamps.size > 0
      and adds_up(lost.lamps)
      and lost.points == lost.lamps.sum(lamp => lamp.points)
  }

  claim every lost in result {
    every lamp in lost.lamps {
      0 <= lamp.band_lamp < show.lamps.size
        and lamp.losses
          == losses_of(show, rig, done, lamp.band_lamp, done.stand_in(lamp.band_lamp), lost.cue)
    }
  }

  stand_ins = List.filled_by(show.lamps.size, band_lamp => done.stand_in(band_lamp))
  var ranked = List<CueLoss>()
  for cue in 0..show.cues.size {
    invariant every lost in ranked { lost.cue < cue }
    invariant every later in 0..ranked.size {
      every earlier in 0..later { ranked[earlier].cue < ranked[later].cue }
    }

    lamps = lamp_losses(show, rig, done, stand_ins, cue)
    if lamps.is_empty() { continue }
    ranked.push(CueLoss { cue, points: lamps.sum(lamp => lamp.points), lamps })
  }

  ranked.sort_by(loss => -loss.points)
  ranked
}
