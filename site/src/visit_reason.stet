// Why a house is worth visiting.
import ../../share/findings { describe }
import ../../src/visits { Visit }

pub view VisitReason(visit: Visit) {
  count = visit.completes.size

  if count == 0 {
    <p class="reason muted">"No report is waiting on this house."</p>
  } else {
    <p class="reason">
      <b>"Completes {count.with_noun("half-told report", "half-told reports")}"</b>
      " · worry {visit.worry}"
    </p>
    <ul class="told">
      for wall in visit.completes {
        told = if wall.near.findings is none { wall.far } else { wall.near }
        <li>
          <a href="/quarters/{wall.quarter_id}/walls/{wall.id}">"From {told.label}"</a>
          ": {describe(told.findings)}"
        </li>
      }
    </ul>
  }
}
