import ./samples { Kind, Parts, as_float, on_truss, out_of_place }
import ./tally { plain_saving }

test "a lamp's saving is what it saves cue by cue, whichever parts it was tried for before" (
  parts: Parts,
  kind: Kind,
  x: i8,
) {
  lamp = kind.lamp(x)
  var candidate = Candidate { lamp }
  for (distance, requests) in parts {
    looks = requests.map(request => request.look())
    needs = Needs.of(on_truss(0), looks)
    displacement = out_of_place(distance)
    expected = plain_saving(looks, lamp, F64(distance).abs() / 100.0)
    saving = as_float(candidate.saving(needs, displacement))
    lost = as_float(candidate.points_lost(needs, scoring.place(displacement)))
    expect (saving - max(expected, 0.0)).abs() < 1e-6
    expect (100.0 * looks.sum(tally.share) - lost - expected).abs() < 1e-6
  }
}
