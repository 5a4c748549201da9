// A wall's faces as they count for repairs, where one that has no report may still carry damage.
import json { Json }
import ./findings { Findings, describe }
import ./verdicts { Verdict, wall_worry }

// `carried_from` is the year of the findings, if that's an earlier one.
pub data DueFace is Json { findings: Findings?, carried_from: Int? }

pub data Due { near: DueFace, far: DueFace }

pub fn Due.verdict(self) -> Verdict { Verdict(@near.findings, @far.findings) }

pub fn Due.worry(self) -> Int { wall_worry(@near.findings, @far.findings) }

pub fn DueFace.describe(self) -> Text {
  year = @carried_from else return describe(@findings)
  "{describe(@findings)} (carried from {year})"
}
