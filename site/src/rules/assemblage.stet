// All that's saved: the vessels in the catalog's order, and how their plates are set up.
import json { Json }
import ./vessel { PlateNumber, Vessel }

pub table Scale | reduction: Int {
  full          | 1
  half          | 2
  third         | 3
  quarter       | 4
  fifth         | 5
  sixth         | 6
  eighth        | 8
  tenth         | 10
  twentieth     | 20
  fiftieth      | 50
}

pub fn Scale.label(self) -> Text { "1:{@reduction}" }

// The sizes are in millimeters.
pub table Paper | label: Str  | width: Int | height: Int {
  a4            | "A4"        | 210        | 297
  letter        | "US Letter" | 215        | 279
}

pub data Settings {
  title: Text = "",
  scale: Scale = :quarter,
  paper: Paper = :a4,
  // A pottery report is often one chapter, whose plates follow on from another's.
  first_plate: PlateNumber = 1,
}

pub type Assemblage { pub settings: Settings, pub readonly vessels: List<Vessel> }
  // No vessel is listed twice.
  // allow(slow-guard): A report has some hundreds of vessels at most.
  claim every later in 0..@vessels.size {
    every earlier in 0..later { @vessels[earlier].id != @vessels[later].id }
  }

pub Assemblage is Json

pub fn Assemblage.new() -> Assemblage { Assemblage { settings: Settings {}, vessels: [] } }

pub fn Assemblage.position_of(self, id: Int) -> Size? {
  @vessels.find_where(vessel => vessel.id == id)
}

// Adds the vessel at the end under an id of its own, and returns that.
pub fn Assemblage.add(edit self, vessel: Vessel) -> Int {
  claim @vessels == old @vessels + [Vessel { ..vessel, id: result }]

  id = (@vessels.map(other => other.id).max() else 0) + 1
  @vessels.push(Vessel { ..vessel, id })
  id
}

// Replaces the vessel that has the same id, if it's still here.
pub fn Assemblage.update(edit self, vessel: Vessel) {
  @vessels[@position_of(vessel.id) else return] = vessel
}

pub fn Assemblage.remove(edit self, id: Int) { _ = @vessels.remove(@position_of(id) else return) }

pub fn Assemblage.move(edit self, id: Int, position: Size) {
  claim is_permutation(@vessels, old @vessels)

  vessel = @vessels.remove(@position_of(id) else return)
  @vessels.insert(min(position, @vessels.size), vessel)
}
