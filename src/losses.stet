// What a part loses in one cue.
import ./channel
import ./color { Rgb }
import ./playing { Values }
import ./points { Points, exceeds, margin, one_point }
import ./rig { Lamp }
import ./scoring
import ./show { Look }
import ./stage { Displacement, degrees_off }

pub type Cause =
  | missing
  | displaced(percent_of_stage: Int)
  | wrong_level(percent: Int)
  | wrong_color(shown: Rgb)
  | off_spot(degrees: Int)
  | effect_lost
  | effect_narrowed(percent_kept: Int)

pub data Loss { cause: Cause, points: Points }

// A loss of less than half a point is too small to see, and isn't counted.
fn noticed(points: Points) -> Points {
  if exceeds(one_point / 2, points) { 0 } else { points }
}

fn at_brightness(full_points: Points, look: Look) -> Points {
  claim result == 0 or result >= margin

  noticed(full_points).mul_div(look.brightness(), show.full_brightness, :ceiling)
    else panic("a share is no more than the whole")
}

fn whole(number: F64) -> Int { number.round().to_int() else panic("it's a small number") }

// The losses of a part that has no stand-in.
pub fn without_stand_in(look: Look) -> List<Loss> {
  claim result.is_empty() == (look.brightness() == 0)
  claim every loss in result { loss.cause is :missing and loss.points >= margin }

  if look.brightness() == 0 { return [] }
  [Loss { cause: :missing, points: at_brightness(scoring.no_stand_in, look) }]
}

// Compares the look with what a stand-in or a double does when it's sent `values`.
pub fn on_lamp(look: Look, lamp: Lamp, values: Values, displacement: Displacement) -> List<Loss> {
  claim if look.brightness() == 0 { result.is_empty() }
  claim every loss in result { loss.points >= margin }

  // However faint the part is, an effect that the lamp can't run counts.
  claim if look.brightness() > 0 and look.effect is not none and lamp.beam is :fixed(_) {
    any loss in result { loss.cause is :effect_lost }
  }

  if look.brightness() == 0 { return [] }

  var at_full = List<(Cause, Points)>()
  beam = match lamp.beam {
    :fixed(focus) => {
      if look.effect is not none { at_full.push((:effect_lost, scoring.lost_effect)) }
      lamp.at.toward(focus)
    }
    :moving(head) => {
      sent = values.head else panic("a moving lamp has a pose")
      if look.effect is some(effect) {
        kept = head.percent_kept(effect, sent.effect else panic("a moving lamp runs the effect"))
        at_full.push((:effect_narrowed(kept), scoring.narrowed_effect(kept)))
      }

      head.beam(sent.pose())
    }
  }

  miss = degrees_off(beam, lamp.at.toward(look.spot.at))
  at_full.push((:off_spot(whole(miss)), scoring.aim(miss)))
  shown = lamp.color.shown(values.color)
  at_full.push((:wrong_color(shown), scoring.hue(look.color.rgb, shown)))
  at_full.push((:displaced(displacement.percent()), scoring.place(displacement)))

  var losses = at_full.map(((cause, points)) => Loss { cause, points: at_brightness(points, look) })
  losses.push(Loss {
    cause: :wrong_level(channel.rescale(values.dimmer, lamp.dimmer, 100)),
    points: noticed(scoring.level(look.brightness(), lamp.dimmer)),
  })

  prove if look.effect is not none and lamp.beam is :fixed(_) {
    losses[0].cause is :effect_lost and losses[0].points == at_brightness(scoring.lost_effect, look)
  }

  prove at_brightness(scoring.lost_effect, look) > 0
  losses.retain(loss => loss.points > 0)
  losses
}
