// The marks that say the same thing in the same way on every screen.
import locale
import ../../share/due { DueFace }
import ../../share/findings { Findings, describe }
import ../../share/verdicts { Verdict }

pub view VerdictBadge(verdict: Verdict) {
  <span class="badge verdict verdict-{verdict.name}">{verdict.title}</span>
}

pub view RepairedBadge(at: Moment?) {
  if at is some(moment) {
    <span class="badge success">"Repaired on {locale.moment_date(moment)}"</span>
  }
}

pub view UnsentBadge(refusal: Text?) {
  if refusal is some(reason) {
    <span class="badge danger">"Not accepted"</span><span class="refusal">{reason}</span>
  } else {
    <span class="badge warning">"Waiting to send"</span>
  }
}

// Labels a wall's name with the years that these faces are carried from, if any are.
pub view CarriedLabel(faces: List<DueFace>) {
  years = Set.of(faces.filter_map(it => it.carried_from).sorted()).into_list()

  if not years.is_empty() {
    <span>" (carried from {years.map(year => "{year}").join(" and ")})"</span>
  }
}

pub view FindingsList(face: Findings?) {
  damage = face?.damage() else []

  <ul class="findings">
    for (grade, phrase) in damage key phrase {
      <li class="status" class.warning={grade is :serious} class.danger={grade is :severe}>
        {phrase}
      </li>
    }
    if damage.is_empty() {
      <li class={if face is none { "muted" } else { "status success" }}>
        {describe(face)}
      </li>
    }
  </ul>
}
