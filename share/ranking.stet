// What a visit would do, and which comes first. The server and the phone both rank by this. It's
// generic because share/ can't name the server's types for a house and a wall.
import ./findings { Findings }

// `completes` has the half-told walls whose other face is in this house, and `worry` is their sum.
pub data Visit<House: Copy, Wall: Copy + Owned> {
  house: House,
  completes: List<Wall>,
  worry: Int,
  faces_left: Int,
  is_begun: Bool,
}

pub fn no_faces<House: Copy, Wall: Copy + Owned>(take house: House) -> Visit<House, Wall> {
  Visit { house, completes: [], worry: 0, faces_left: 0, is_begun: false }
}

// Counts a face that's seen from this house. `worry` is its wall's, and `other` is the wall's other
// face.
pub fn Visit.add_face(edit self, wall: Wall, worry: Int, face: Findings?, other: Findings?) {
  if face is not none {
    @is_begun = true
    return
  }

  @faces_left += 1
  if other is some(found) and found.has_damage() {
    @completes.push(wall)
    @worry += worry
  }
}

// Leaves out the houses that have no face left. `number` gives a house's number.
pub fn by_usefulness<House: Copy, Wall: Copy + Owned>(
  visits: [Visit<House, Wall>],
  number: fn(House) -> Int,
) -> List<Visit<House, Wall>> {
  visits
    .filter(it => it.faces_left > 0)
    .sorted_by(it => (-it.worry, -it.completes.size, -it.faces_left, number(it.house)))
}
