// Ranks the cues by how much they lost in the transfer.
import ./losses { Loss }
import ./rig { Rig }
import ./show { Show }
import ./stage
import ./transfer { Transfer }

// `band_lamp` and `cue` are positions in the show.
pub data LampLoss { band_lamp: Int, points: Int, losses: List<Loss> }
pub data CueLoss { cue: Int, points: Int, lamps: List<LampLoss> }

// The lamps that lost something in this cue, the worst first.
fn lamp_losses(
  show: Show,
  rig: Rig,
  done: Transfer,
  stand_ins: [Int?],
  cue: Int,
) -> List<LampLoss> {
  var lamps = List<LampLoss>()
  for band_lamp, stand_in in stand_ins {
    look = done.tracks[band_lamp][cue]
    found = match stand_in {
      none => losses.without_stand_in(look)
      some(at) => {
        lamp = rig.lamps[at]
        displacement = stage.displacement(show.stage, show.lamps[band_lamp].at, rig.stage, lamp.at)
        losses.with_stand_in(look, lamp, done.scenes[cue].lamps[at], displacement)
      }
    }

    if found.is_empty() { continue }
    lamps.push(LampLoss { band_lamp, points: found.sum(loss => loss.points), losses: found })
  }

  lamps.sort_by(lamp => -lamp.points)
  lamps
}

// Returns the cues that lost something, the worst first. Cues that tie stay in the show's order.
pub fn rank(show: Show, rig: Rig, done: Transfer) -> List<CueLoss> {
  claim every at in 1..result.size { result[at - 1].points >= result[at].points }

  stand_ins = List.filled_by(show.lamps.size, band_lamp => done.stand_in(band_lamp))
  var ranked = List<CueLoss>()
  for cue in 0..show.cues.size {
    lamps = lamp_losses(show, rig, done, stand_ins, cue)
    if lamps.is_empty() { continue }
    ranked.push(CueLoss { cue, points: lamps.sum(lamp => lamp.points), lamps })
  }

  ranked.sort_by(loss => -loss.points)
  ranked
}
