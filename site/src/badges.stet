// The marks that say the same thing in the same way on every screen.
import locale
import ../../share/findings { Carried, Findings, describe }
import ../../share/verdicts { Verdict }

pub view VerdictBadge(verdict: Verdict) {
  <span class="badge verdict verdict-{verdict.name}">{verdict.title}</span>
}

pub view RepairedBadge(at: Moment?) {
  if at is some(moment) {
    <span class="badge success">"Repaired on {locale.moment_date(moment)}"</span>
  }
}

// Labels a wall's name with the years of its carried damage, if it has any.
pub view CarriedLabel(carried: List<Carried>) {
  years = Set.of(carried.map(it => it.year).sorted()).into_list()

  if not years.is_empty() {
    <span class="carried-from">" (carried from {years.map(year => "{year}").join(" and ")})"</span>
  }
}

pub view FindingsList(face: Findings?) {
  damage = face?.damage() else []

  <ul class="findings">
    for (grade, phrase) in damage key phrase {
      <li class="status" class.warning={grade is :serious} class.danger={grade is :severe}>
        {phrase}
      </li>
    }
    if damage.is_empty() {
      <li class={if face is none { "muted" } else { "status success" }}>
        {describe(face)}
      </li>
    }
  </ul>
}
