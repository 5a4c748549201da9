// Which reports count for a face, and so what a wall is called. Nothing here knows of the store.
import ../share/findings { Findings, Grade, no_damage }
import ../share/verdicts { Verdict, needs_warning }

// A report as it stood at one revision.
pub data Sighting { report_id: Text, revision: Int, findings: Findings }

// A head mason's choice between duplicates. `among` is all that they had in front of them.
pub data Choice { report_id: Text, among: List<Sighting>, mason_id: Text }

// All that's been said about one face of a wall in one year.
pub data Face { sightings: List<Sighting>, choice: Choice? = none }

// ## The rules, as NOTES.md gives them
// These are only for claims. They call none of the code below, so that a slip there is noticed.

// A choice stands if it picked one of the face's reports, and was made among just those.
pub spec fn Face.is_settled(self) -> Bool {
  @choice is some(choice)
    and choice.among == @sightings
    and any it in @sightings { it.report_id == choice.report_id }
}

// Says that it's the report that a head mason last kept, as it read then.
pub spec fn Face.was_kept(self, sighting: Sighting) -> Bool {
  @choice is some(choice) and choice.among.has(sighting) and choice.report_id == sighting.report_id
}

// What was kept always counts on an inspected face, and so do all its reports unless a choice
// stands.
pub spec fn Face.counts(self, sighting: Sighting) -> Bool {
  (not @sightings.is_empty() and @was_kept(sighting))
    or (@sightings.has(sighting) and not @is_settled())
}

pub spec fn Face.shows_damage(self) -> Bool {
  any it: Sighting { @counts(it) and it.findings.has_damage() }
}

// The worst grade that a counting report gives to one kind of damage.
spec fn Face.worst(self, kind: fn(Findings) -> Grade) -> Grade {
  if any it: Sighting { @counts(it) and kind(it.findings) == :severe } { return :severe }
  if any it: Sighting { @counts(it) and kind(it.findings) == :serious } { return :serious }
  if any it: Sighting { @counts(it) and kind(it.findings) == :slight } { return :slight }
  :clear
}

pub spec fn Face.is_shown_as(self, shown: Findings?) -> Bool {
  found = shown else return @sightings.is_empty()
  not @sightings.is_empty()
    and found.cracks == @worst(it => it.cracks)
    and found.damp == @worst(it => it.damp)
    and found.lean == @worst(it => it.lean)
}

pub spec fn is_verdict_of(verdict: Verdict, near: Face, far: Face) -> Bool {
  are_both_seen = not near.sightings.is_empty() and not far.sightings.is_empty()
  is_one_seen = near.sightings.is_empty() != far.sightings.is_empty()
  is_damaged = near.shows_damage() or far.shows_damage()
  match verdict {
    :sound => are_both_seen and not is_damaged
    :both_sides => near.shows_damage() and far.shows_damage()
    :one_side => are_both_seen and near.shows_damage() != far.shows_damage()
    :half_told => is_one_seen and is_damaged
    :half_seen => is_one_seen and not is_damaged
    :unseen => near.sightings.is_empty() and far.sightings.is_empty()
  }
}

// Says that a head mason had this very report in front of them, and chose another.
pub spec fn Face.was_passed_over(self, sighting: Sighting) -> Bool {
  @choice is some(choice) and choice.among.has(sighting) and choice.report_id != sighting.report_id
}

spec fn Face.hides_nothing(self) -> Bool {
  every it in @sightings {
    if it.findings.has_damage() { @was_passed_over(it) and not @counts(it) }
  }
}

// ## Verdicts

// A choice lapses as soon as the reports differ from those that it was made among. So a surveyor
// never has to touch it, and it can't hide news.
pub fn Face.chosen(self) -> Sighting? {
  claim (result is not none) == @is_settled()
  claim if result is some(kept) { @sightings.has(kept) and @counts(kept) }

  choice = try @choice
  if choice.among != @sightings { return none }
  @sightings.first_where(it => it.report_id == choice.report_id)
}

pub fn Face.awaits_choice(self) -> Bool {
  claim result == (@sightings.size >= 2 and not @is_settled())

  @sightings.size > 1 and @chosen() is none
}

// Returns the report that was kept, as it read then. A saved choice has just one.
pub fn Choice.kept(self) -> List<Sighting> { @among.filter(it => it.report_id == @report_id) }

fn Face.counted(self) -> List<Sighting> {
  claim every it: Sighting { result.has(it) == @counts(it) }

  if @sightings.is_empty() { return [] }
  kept = @choice?.kept() else []
  if @chosen() is none { @sightings + kept } else { kept }
}

// Returns the worst that any counted report found, or none if the face hasn't been inspected.
pub fn Face.findings(self) -> Findings? {
  claim @is_shown_as(result)
  claim if result is some(found) { found.has_damage() == @shows_damage() }

  // The harm to rule out is that a face looks better than someone found it, and no head mason
  // knows.
  claim every it in @sightings {
    @was_passed_over(it) or (result is some(found) and found.is_as_bad_as(it.findings))
  }

  // Nor does it look better than what a head mason kept, whatever has been corrected since.
  claim every it: Sighting {
    if @was_kept(it) and result is some(found) { found.is_as_bad_as(it.findings) }
  }

  if @sightings.is_empty() { return none }
  worst_of(@counted())
}

fn worst_of(sightings: [Sighting]) -> Findings {
  claim is_worst_of(result, sightings)

  var worst = no_damage
  for done, sighting in sightings {
    // It's the worst of the reports so far.
    invariant is_worst_of(worst, sightings[..done])

    worst.worsen(sighting.findings)
  }

  worst
}

// Says that none of them found worse, and that one of them found each damage, in that same place.
spec fn is_worst_of(worst: Findings, sightings: [Sighting]) -> Bool {
  (every it in sightings { worst.is_as_bad_as(it.findings) })
    and (worst.cracks == :clear or any it in sightings {
      it.findings.cracks == worst.cracks and it.findings.crack_place == worst.crack_place
    })
    and (worst.damp == :clear or any it in sightings {
      it.findings.damp == worst.damp and it.findings.damp_place == worst.damp_place
    })
    and (worst.lean == :clear or any it in sightings {
      it.findings.lean == worst.lean and it.findings.tilt == worst.tilt
    })
}

pub fn judge(near: Face, far: Face) -> Verdict {
  claim is_verdict_of(result, near, far)

  spec are_inspected = not near.sightings.is_empty() and not far.sightings.is_empty()
  claim (result is :sound) == (are_inspected and not near.shows_damage() and not far.shows_damage())
  claim (result is :both_sides) == (near.shows_damage() and far.shows_damage())
  claim result.has_damage() == (near.shows_damage() or far.shows_damage())

  // The harm to rule out is that someone saw damage, and the wall was passed over unnoticed.
  claim if not result.has_damage() { near.hides_nothing() and far.hides_nothing() }

  Verdict(near.findings(), far.findings())
}

// ## Repairs

// A head mason's record that a wall was repaired. `covers` is the damage that they knew of. `id`
// tells it from any later repair of that wall, and is "" in those saved before repairs had ids.
pub data Repair { covers: List<Sighting>, done_at: Moment, id: Text = "" }

// Says that the repair knew of every report of damage that counts on this face.
spec fn Repair.answers(self, face: Face) -> Bool {
  every it: Sighting {
    if face.counts(it) and it.findings.has_damage() { @covers.has(it) }
  }
}

pub spec fn is_repair_date_of(shown: Moment?, repair: Repair?, near: Face, far: Face) -> Bool {
  is_damaged = near.shows_damage() or far.shows_damage()
  if repair is some(done) and is_damaged and done.answers(near) and done.answers(far) {
    shown == done.done_at
  } else {
    shown is none
  }
}

pub spec fn is_waiting(repair: Repair?, near: Face, far: Face) -> Bool {
  (near.shows_damage() or far.shows_damage()) and is_repair_date_of(none, repair, near, far)
}

pub fn damage(near: Face, far: Face) -> List<Sighting> {
  claim every it: Sighting {
    result.has(it) == (it.findings.has_damage() and (near.counts(it) or far.counts(it)))
  }

  (near.counted() + far.counted()).filter(it => it.findings.has_damage())
}

// Returns none if there was no repair, if there's been news of damage since, or if no damage is
// left for it to be a repair of.
pub fn repaired_at(repair: Repair?, near: Face, far: Face) -> Moment? {
  claim is_repair_date_of(result, repair, near, far)
  claim if result is not none { near.shows_damage() or far.shows_damage() }

  done = try repair
  found = damage(near, far)
  if not found.is_empty() and found.all(it => done.covers.has(it)) { done.done_at } else { none }
}

// The harm to rule out is that a wall passes for repaired, or drops out of the warning, while it
// has damage that no head mason has dealt with.
pub proof fn news_puts_a_wall_back(near: Face, far: Face, repair: Repair?, report: Sighting) {
  require any face in [near, far] {
    (face.sightings.has(report) and not face.was_passed_over(report))
      or (face.was_kept(report) and not face.sightings.is_empty())
  }

  require not (repair is some(done) and done.covers.has(report))

  spec date = repaired_at(repair, near, far)
  claim if report.findings.has_damage() { judge(near, far).has_damage() and date is none }
  claim if report.findings.is_severe() { needs_warning(near.findings(), far.findings(), date) }
}
