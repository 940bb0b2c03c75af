// Writes the scenes for the festival's desk.
import json
import ./transfer { Scene }

// It's a JSON list of scenes, with a line for each lamp so that a person can read it too.
pub fn encode(scenes: [Scene]) -> Text {
  var text = "["
  for at, scene in scenes {
    if at > 0 { text += "," }
    text += "\n  \{\"cue\":{json.encode(scene.cue)},\"lamps\":["
    text += scene.lamps.map(values => "\n    {json.encode(values)}").join(",")
    text += "\n  ]}"
  }

  text + "\n]\n"
}

test "the file reads back as the same scenes" (scenes: List<Scene>) {
  expect json.decode_strict<List<Scene>>(encode(scenes)) == scenes
}
