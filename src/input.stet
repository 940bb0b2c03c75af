// What the readers of the show, the festival's rig and the plan share.
import json { Json }
import scan

// A mistake in a file, worded for the person who wrote it.
pub data Invalid { message: Text }

// Unknown fields are refused, so that a misspelled setting isn't quietly inherited.
pub fn decode<T: Json + Owned>(text: Str) -> T {
  json.decode_strict<T>(text) catch e {
    message = e.public_message()
    if "{e.reason}".contains("line ") { fail Invalid { message } }  // It says where already.
    offset = e.offset else fail Invalid { message }
    fail Invalid { message: "line {scan.position(text, offset).line}: {message}" }
  }
}

pub spec fn are_distinct(names: [Text]) -> Bool {
  every later in 0..names.size {
    every earlier in 0..later { names[earlier] != names[later] }
  }
}

// The first name that has come before.
pub fn first_repeat(names: [Text]) -> Text? {
  claim (result is none) == are_distinct(names)

  var seen = Set<Text>()
  for at, name in names {
    invariant every other: Text { seen.has(other) == names[..at].has(other) }

    if seen.has(name) { return name }
    seen.add(name)
  }

  none
}

// `kind` says what the names belong to, in the plural.
pub fn refuse_repeats(kind: Str, names: [Text]) {
  claim succeeds == are_distinct(names)

  if first_repeat(names) is some(name) {
    fail Invalid { message: "two {kind} are called \"{name}\"" }
  }
}
