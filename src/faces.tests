const clean = Sighting { report_id: "clean", revision: 1, findings: no_damage }

const cracked = Sighting {
  report_id: "cracked",
  revision: 1,
  findings: Findings { ..no_damage, cracks: :serious, crack_place: :left, damp: :slight },
}

const wet = Sighting {
  report_id: "wet",
  revision: 1,
  findings: Findings {
    cracks: :slight,
    damp: :severe,
    damp_place: :right,
    lean: :slight,
    tilt: :away,
  },
}

fn face(sightings: [Sighting]) -> Face { Face { sightings } }

test "every pairing of two faces has its verdict, whichever comes first" {
  (unseen, good, bad) = (face([]), face([clean]), face([cracked]))
  for (one, other, verdict) in [
    (good, good, Verdict.sound),
    (good, unseen, Verdict.half_seen),
    (unseen, unseen, Verdict.unseen),
    (bad, unseen, Verdict.half_told),
    (bad, good, Verdict.one_side),
    (bad, bad, Verdict.both_sides),
  ] {
    expect judge(one, other) == verdict and judge(other, one) == verdict
  }
}

test "until a choice is made, the worst of each kind counts" {
  disputed = face([cracked, wet, clean])
  expect disputed.awaits_choice()
  expect disputed.findings() == Findings { ..wet.findings, cracks: :serious, crack_place: :left }
}

test "a choice stands only among the reports that it was made among" {
  choice = Choice { report_id: "clean", among: [clean, cracked], mason_id: "mason" }
  settled = Face { sightings: [clean, cracked], choice }
  expect not settled.awaits_choice() and settled.findings() == no_damage

  added = Face { sightings: [clean, cracked, wet], choice }
  corrected = Face { sightings: [clean, Sighting { ..cracked, revision: 2 }], choice }
  expect added.awaits_choice() and corrected.awaits_choice()
  expect corrected.findings() == cracked.findings
}

test "an old choice of a slight report doesn't hide a later severe one" {
  slight = Sighting { ..cracked, findings: Findings { ..no_damage, damp: :slight } }
  choice = Choice { report_id: slight.report_id, among: [clean, slight], mason_id: "mason" }
  expect Face { sightings: [clean, slight], choice }.findings() == slight.findings

  corrected = Sighting { ..clean, revision: 2, findings: wet.findings }
  expect Face { sightings: [clean, slight, wet], choice }.findings() == wet.findings
  expect Face { sightings: [corrected, slight], choice }.findings() == wet.findings
}

test "what was kept still counts once it's corrected, and a repair has to cover it" {
  choice = Choice { report_id: "wet", among: [clean, wet], mason_id: "mason" }
  corrected = Sighting { ..wet, revision: 2, findings: cracked.findings }
  reopened = Face { sightings: [clean, corrected], choice }
  expect reopened.awaits_choice()
  expect reopened.findings() == Findings { ..wet.findings, cracks: :serious, crack_place: :left }

  repair = Repair { covers: [corrected, wet], done_at: Moment.epoch() }
  expect repaired_at(repair, reopened, face([])) is not none
  expect repaired_at(Repair { ..repair, covers: [each(corrected, wet)] }, reopened, face([]))
    is none
}

test "a repair lasts until damage is added, corrected, no longer set aside or gone" {
  repair = Repair { covers: [cracked], done_at: Moment.epoch() }
  choice = Choice { report_id: "cracked", among: [cracked, wet], mason_id: "mason" }
  settled = Face { sightings: [cracked, wet], choice }
  for (changed, is_repaired) in [
    (face([cracked]), true),
    (face([cracked, clean]), true),
    (settled, true),
    (face([]), false),
    (face([clean]), false),
    (face([cracked, wet]), false),
    (face([Sighting { ..cracked, revision: 2 }]), false),
    (Face { ..settled, choice: Choice { ..choice, report_id: "wet" } }, false),
    (Face { ..settled, sightings: [cracked, wet, clean] }, false),
  ] {
    expect (repaired_at(repair, changed, face([])) is not none) == is_repaired
    expect (repaired_at(repair, face([]), changed) is not none) == is_repaired
  }
}
