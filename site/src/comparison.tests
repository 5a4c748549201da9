import ../../share/findings { Tilt, no_damage }

fn remarks(near: Findings, far: Findings) -> Text {
  compare(Account { label: "Cissé", found: near }, Account { label: "Touré", found: far }).join(" ")
}

fn leaning(tilt: Tilt) -> Findings { Findings { ..no_damage, lean: :slight, tilt } }

test "one side's left is the other's right" {
  near = Findings {
    ..no_damage,
    cracks: :slight,
    crack_place: :left,
    damp: :slight,
    damp_place: :right,
  }

  expect remarks(near, Findings { ..near, crack_place: :right })
    == "The cracks are back to back, so they may run right through the wall. Both faces are damp, but in different parts of the wall."
  expect remarks(near, Findings { ..near, damp_place: each(:left, :all_along) })
    == "Both faces are cracked, but in different parts of the wall. The damp is back to back, so the bricks between may be wet through."
  expect remarks(near, no_damage) == ""
}

test "two leans show which way the wall is going" {
  expect remarks(leaning(:toward), leaning(:away)).ends_with("toward Cissé.")
  expect remarks(leaning(:away), leaning(:toward)).ends_with("toward Touré.")
  expect remarks(leaning(:toward), leaning(:toward)).ends_with("splitting.")
  expect remarks(leaning(:away), leaning(:away)).ends_with("plumb line.")
}
