// The houses and reports of the sample quarter.
import ../share/findings { Findings, Grade, Place, Tilt, no_damage }
import ../share/plots { Compass, Plot }
import ./rows { Landmark, Name, Note }

// `front` is the side that has a lane wall.
pub data SampleHouse { household: Name, plot: Plot, front: Compass, landmark: Landmark }

// These are numbered from 1.
pub fn sample_houses() -> List<SampleHouse> {
  [
    house("Cissé", (4, 3, 8, 6), :north, "Blue door, by the neem tree"),
    house("Touré", (8, 2, 12, 6), :north, "Two storeys, with a porch"),
    house("Maïga", (12, 3, 15, 9), :east, "Beside the Koranic school"),
    house("Kontao", (3, 6, 7, 9), :south, "Fishing nets on the roof"),
    house("Traoré", (7, 6, 12, 9), :south, "The tailor's house"),
    house("Djénépo", (16, 2, 20, 5), :west, "On the way to the river"),
    house("Nientao", (20, 3, 24, 9), :east, "Carved shutters"),
    house("Bocoum", (16, 5, 20, 9), :south, "Opposite the well"),
    house("Yaro", (4, 10, 8, 14), :north, "Corner of the market lane"),
    house("Tapo", (8, 10, 12, 13), :north, "Green gate"),
    house("Sidibé", (8, 13, 13, 16), :south, "Goat pen in front"),
    house("Diallo", (12, 10, 16, 13), :north, "The bread oven"),
    house("Sow", (17, 10, 20, 15), :west, "Behind the well"),
    house("Koïta", (20, 10, 23, 14), :north, "Last before the pond"),
  ]
}

fn house(
  household: Name,
  edges: (Int, Int, Int, Int),
  front: Compass,
  landmark: Landmark,
) -> SampleHouse {
  (left, top, right, bottom) = edges
  SampleHouse { household, plot: Plot { left, top, right, bottom }, front, landmark }
}

pub type Facing = neighbor(number: Int) | front_inside | front_outside

pub data SampleReport { surveyor: Text, house: Int, facing: Facing, findings: Findings, note: Note }

pub fn sample_reports() -> List<SampleReport> {
  (aminata, oumar, kadidia) = ("Aminata Dembélé", "Oumar Sanogo", "Kadidia Guindo")
  [
    saw(aminata, 1, :neighbor(2), cracks(:serious, :left), "It opened after the August rains."),
    saw(aminata, 1, :neighbor(4), no_damage),
    saw(aminata, 1, :front_inside, no_damage),
    saw(aminata, 1, :front_outside, no_damage),
    saw(
      oumar,
      2,
      :neighbor(1),
      Findings { ..cracks(:serious, :right), damp: :slight },
      "The family has stuffed it with cloth.",
    ),
    saw(oumar, 2, :neighbor(3), damp(:serious, :middle), "Below a broken roof spout."),
    saw(oumar, 2, :neighbor(5), no_damage),
    saw(oumar, 2, :front_inside, no_damage),
    saw(oumar, 2, :front_outside, no_damage),
    saw(kadidia, 3, :neighbor(2), damp(:slight, :middle)),
    saw(
      kadidia,
      3,
      :neighbor(5),
      Findings { ..lean(:serious, :away), cracks: :severe },
      "Children sleep along this wall.",
    ),
    saw(kadidia, 3, :front_inside, no_damage),
    saw(
      kadidia,
      3,
      :front_outside,
      damp(:serious, :all_along),
      "The lane's drain runs against it.",
    ),
    saw(aminata, 4, :neighbor(1), no_damage),
    saw(aminata, 4, :neighbor(5), damp(:serious, :left), "Their washroom may be behind it."),
    saw(aminata, 4, :front_inside, no_damage),
    saw(aminata, 4, :front_outside, no_damage),
    saw(oumar, 6, :neighbor(7), cracks(:slight, :right)),
    saw(oumar, 6, :neighbor(8), lean(:slight, :toward)),
    saw(oumar, 6, :front_inside, no_damage),
    saw(oumar, 6, :front_outside, no_damage),
    saw(kadidia, 8, :neighbor(6), lean(:slight, :away)),
    saw(kadidia, 8, :neighbor(7), cracks(:serious, :middle)),
    saw(aminata, 9, :neighbor(10), no_damage, "Sacks of millet hid one corner."),
    saw(oumar, 9, :neighbor(10), cracks(:serious, :right), "It shows once the sacks are moved."),
    saw(aminata, 9, :neighbor(11), no_damage),
    saw(aminata, 9, :front_inside, no_damage),
    saw(aminata, 9, :front_outside, cracks(:slight, :all_along)),
    saw(kadidia, 10, :neighbor(9), no_damage),
    saw(kadidia, 10, :neighbor(11), no_damage),
    saw(kadidia, 10, :neighbor(12), cracks(:slight, :left), "It's warm from the oven next door."),
    saw(kadidia, 10, :front_inside, no_damage),
    saw(kadidia, 10, :front_outside, no_damage),
  ]
}

fn saw(
  surveyor: Str,
  number: Int,
  facing: Facing,
  found: Findings,
  note: Note = "",
) -> SampleReport {
  SampleReport { surveyor, house: number, facing, findings: found, note }
}

fn cracks(grade: Grade, place: Place) -> Findings {
  Findings { ..no_damage, cracks: grade, crack_place: place }
}

fn damp(grade: Grade, place: Place) -> Findings {
  Findings { ..no_damage, damp: grade, damp_place: place }
}

fn lean(grade: Grade, tilt: Tilt) -> Findings { Findings { ..no_damage, lean: grade, tilt } }
