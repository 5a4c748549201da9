// Which reports count for a face, and so what a wall is called. Nothing here knows of the store.
import ../share/findings { Findings, no_damage }
import ../share/verdicts { Verdict }

// A report as it stood at one revision.
pub data Sighting { report_id: Text, revision: Int, findings: Findings }

// A head mason's choice between duplicates. `among` is all that they had in front of them.
pub data Choice { report_id: Text, among: List<Sighting>, mason_id: Text }

// All that's been said about one face of a wall in one year.
pub data Face { sightings: List<Sighting>, choice: Choice? = none }

// A choice lapses as soon as the reports differ from those that it was made among. So a surveyor
// never has to touch it, and it can't hide news.
pub fn Face.chosen(self) -> Sighting? {
  choice = try @choice
  if choice.among != @sightings { return none }
  @sightings.first_where(it => it.report_id == choice.report_id)
}

pub fn Face.awaits_choice(self) -> Bool { @sightings.size > 1 and @chosen() is none }

pub fn Face.counted(self) -> List<Sighting> {
  if @chosen() is some(sighting) { [sighting] } else { @sightings }
}

// Returns the worst that any counted report found, or none if the face hasn't been inspected.
pub fn Face.findings(self) -> Findings? {
  claim (result is none) == @sightings.is_empty()
  claim if result is some(found) { found.has_damage() == @shows_damage() }

  if @sightings.is_empty() { return none }
  worst_of(@counted())
}

fn worst_of(sightings: [Sighting]) -> Findings {
  claim result.has_damage() == any it in sightings { it.findings.has_damage() }

  var worst = no_damage
  for done, sighting in sightings {
    invariant worst.has_damage() == any it in sightings[..done] { it.findings.has_damage() }

    worst.worsen(sighting.findings)
  }

  worst
}

spec fn Face.shows_damage(self) -> Bool {
  any it in @counted() { it.findings.has_damage() }
}

// Says that no report shows damage, unless a head mason saw that very report and chose another.
spec fn Face.hides_nothing(self) -> Bool {
  every it in @sightings {
    if it.findings.has_damage() {
      @choice is some(choice) and choice.among.has(it) and @chosen() != it
    }
  }
}

pub fn judge(near: Face, far: Face) -> Verdict {
  spec are_inspected = not near.sightings.is_empty() and not far.sightings.is_empty()
  claim (result is :sound) == (are_inspected and not near.shows_damage() and not far.shows_damage())
  claim (result is :both_sides) == (near.shows_damage() and far.shows_damage())
  claim result.has_damage() == (near.shows_damage() or far.shows_damage())

  // The harm to rule out is that someone saw damage, and the wall was passed over unnoticed.
  claim if not result.has_damage() { near.hides_nothing() and far.hides_nothing() }

  Verdict(near.findings(), far.findings())
}

// ## Repairs

// A head mason's record that a wall was repaired. `covers` is the damage that they knew of.
pub data Repair { covers: List<Sighting>, done_at: Moment }

pub fn damage(near: Face, far: Face) -> List<Sighting> {
  (near.counted() + far.counted()).filter(it => it.findings.has_damage())
}

// Returns none if there was no repair, or if there's been news of damage since.
pub fn repaired_at(repair: Repair?, known: [Sighting]) -> Moment? {
  done = try repair
  if known.all(it => done.covers.has(it)) { done.done_at } else { none }
}
