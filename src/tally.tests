// README.md's table of points, written out plainly for the tests to count by.
import ./color
import ./playing { Values }
import ./rig { Lamp }
import ./show { Look }
import ./stage { degrees_between }

// `points` is what a loss costs in its cue. `size` says whether it's large enough to be listed.
pub data Entry { points: F64, size: F64 }

pub fn share(look: Look) -> F64 { F64(look.level * Int(look.color.rgb.peak())) / 25_500.0 }

// What a look loses on a lamp that's sent these values, with an entry for each row of the table.
pub fn entries(look: Look, lamp: Lamp, sent: Values, displacement: F64) -> List<Entry> {
  var beam = lamp.at.toward(look.spot.at), percent_kept = 100
  match lamp.beam {
    :fixed(focus) => {
      beam = lamp.at.toward(focus)
      if look.effect is not none { percent_kept = 0 }
    }
    :moving(head) => {
      moved = sent.head else panic("it moves")
      beam = head.beam(moved.pose())
      if look.effect is some(effect) {
        percent_kept = head.percent_kept(effect, moved.effect else panic("it runs the effect"))
      }
    }
  }

  target = lamp.at.toward(look.spot.at)
  miss = if look.spot.at == lamp.at { 180.0 } else { degrees_between(beam, target) }
  at_full: List<F64> = [
    100.0 * displacement * displacement,
    max(miss - 2.0, 0.0),
    0.05 * F64(color.difference(look.color.rgb, lamp.color.shown(sent.color))),
    0.3 * F64(100 - percent_kept),
  ]

  level = 50.0 * (F64(sent.dimmer) / F64(lamp.dimmer) - share(look)).abs()
  at_full.map(size => Entry { points: size * share(look), size })
    + [Entry { points: level, size: level }]
}

// The points that a lamp saves, added up cue by cue, with no caches. The ranking is tested against
// the same entries, so the two can't count different losses.
pub fn plain_saving(looks: [Look], lamp: Lamp, displacement: F64) -> F64 {
  var saved = 0.0
  for look in looks {
    if share(look) == 0.0 { continue }

    sent = playing.play(lamp, [look])[0]
    saved += 100.0 * share(look)
    for entry in entries(look, lamp, sent, displacement) { saved -= entry.points }
  }

  saved
}
