// What the two faces show together that neither shows alone.
import ../../share/findings { Findings, Place }

// One face's findings, and what it looks onto.
pub data Account { label: Text, found: Findings }

pub fn compare(near: Account, far: Account) -> List<Text> {
  (one, other) = (near.found, far.found)
  var remarks = List<Text>()
  if one.cracks != :clear and other.cracks != :clear {
    remarks.push(
      if are_back_to_back(one.crack_place, other.crack_place) {
        "The cracks are back to back, so they may run right through the wall."
      } else {
        "Both faces are cracked, but in different parts of the wall."
      }
    )
  }

  if one.damp != :clear and other.damp != :clear {
    remarks.push(
      if are_back_to_back(one.damp_place, other.damp_place) {
        "The damp is back to back, so the bricks between may be wet through."
      } else {
        "Both faces are damp, but in different parts of the wall."
      }
    )
  }

  if one.lean != :clear and other.lean != :clear { remarks.push(compare_leans(near, far)) }
  remarks
}

fn compare_leans(near: Account, far: Account) -> Text {
  match (near.found.tilt, far.found.tilt) {
    (:toward, :away) => "Both sides agree that the wall leans toward {near.label}."
    (:away, :toward) => "Both sides agree that the wall leans toward {far.label}."
    (:toward, :toward) => "It leans out on both sides, so the wall may be splitting."
    (:away, :away) => "Each side says that it leans toward the other. Check it with a plumb line."
  }
}

// The two surveyors face each other through the wall, so one's left is the other's right.
table are_back_to_back(near: Place, far: Place) -> Bool {
  :all_along | _          => true
  _          | :all_along => true
  :left      | :right     => true
  :right     | :left      => true
  :middle    | :middle    => true
  _          | _          => false
}
