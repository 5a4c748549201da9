// The marks that say the same thing in the same way on every screen.
import ../../share/verdicts { Verdict }

pub view VerdictBadge(verdict: Verdict) {
  <span class="badge verdict verdict-{verdict.name}">{verdict.title}</span>
}
