// What the band has decided about the festival's lamps, and the file that says so.
import json { Json }
import ./duty { Duty }
import ./input { Invalid }
import ./rig { Rig }

// Lamps are given by their positions in the rig.
pub data Plan { barred: List<Size> = [] }

// A lamp that the plan doesn't name is spare, and so is open to the matching.
pub fn Plan.duty(self, lamp: Int) -> Duty {
  if @barred.any(at => at == lamp) { :barred } else { :spare }
}

data PlanFile is Json { barred: List<Text> = [] }

fn find_lamp(rig: Rig, name: Str) -> Size {
  at = rig.lamps.find_where(lamp => lamp.name == name)
  at else fail Invalid { message: "no festival lamp is called \"{name}\"" }
}

fn refuse_twice(names: [Text], kind: Str, verb: Str) {
  claim succeeds == input.are_distinct(names)

  if input.first_repeat(names) is some(name) {
    fail Invalid { message: "the {kind} \"{name}\" is {verb} twice" }
  }
}

pub fn parse(text: Str, rig: Rig) -> Plan {
  file = input.decode<PlanFile>(text)
  refuse_twice(file.barred, "festival lamp", "named")
  Plan { barred: file.barred.map(name => find_lamp(rig, name)) }
}
