// What she's told as things leave the outbox. The question before a discard is here too, since it
// silences that report's message.
import widgets/dialog
import widgets/toasts
import ./outbox
import ./unsent { Discard, UnsentReport }

// The id of the report that she's being asked whether to discard.
var in_question: Text? = none

pub fn confirm_discard(report: UnsentReport) -> Bool {
  @in_question = report.sent.id
  is_confirmed = await dialog.confirm(
    "Discard this report?",
    detail: "Its answers and photos will be lost.",
    accept: "Discard it",
    is_destructive: true,
  )

  @in_question = none
  is_confirmed
}

pub fn tell_saved(take saved: List<UnsentReport>) {
  // The message would still be showing when she had discarded it.
  saved.retain(it => it.sent.id != @in_question)
  message: Text = match saved {
    [] => return
    [report] if report.sent.version == outbox.last_version() => "Your report is saved."

    // She'd take the short words to be about the one that she has saved since.
    [report] => "Your report at {report.place.name()}, is saved."
    else => "{saved.size} reports are saved."
  }

  toasts.show(message, kind: :success)
}

pub fn tell_it_stays(discard: Discard) {
  toasts.show(
    "What you discarded at {discard.place.name()} had already reached the server, and it stays.",
    kind: :warning,
    duration: 0s,
  )
}
