// Sends what's waiting, on whatever screen, whenever there's a signal. The server takes each thing
// only once, so whatever is in doubt is just sent again, even by two tabs at a time.
import widgets/toasts
import ./outbox
import ./phone_copy
import ./photo_files
import ./post
import ./signal
import ./unsent { Discard, UnsentPhoto, UnsentReport }
import ./unsent_card

live may_send = signal.is_found and not Server.session_ended

task keep_sending {
  restart on @may_send, outbox.all

  while @may_send and outbox.all.has_work() {
    send_reports()
    await sleep(15s)
  }
}

// The server has these. Each stays in the outbox until the phone's copy of its quarter has it too,
// or she'd be sent back to that house if the signal went in between.
var arrived = List<UnsentReport>()

action send_reports() {
  skip if running

  var tried = copy @arrived
  while @may_send {
    // A discard goes first, since a newer report may be for the same face.
    if outbox.all.discards.first() is some(discard) {
      if not await send_discard(copy discard) { return }
      continue
    }

    report = copy outbox.all.waiting().first_where(it => not tried.has(it)) else break
    tried.push(report)
    await send_report(report)
  }

  for quarter_id in Set.of(@arrived.map(it => it.place.quarter_id)) {
    if @may_send and await phone_copy.fetch(quarter_id) { settle_arrived(quarter_id) }
  }
}

// Returns false if it has to be sent again.
fn send_discard(discard: Discard) -> Bool {
  answer = await post.discard(discard.id)
  if answer is :later { return false }
  if answer != :taken("true") {
    toasts.show(
      "What you discarded at {discard.place.name()} had already reached the server, and it stays.",
      kind: :warning,
      duration: 0s,
    )
  }

  // Until the sheet and the copy have the news, only the discard keeps its report off them.
  Server.refresh()
  if not await phone_copy.catch_up(discard.place.quarter_id) { return false }
  outbox.settle_discard(discard.id)
  true
}

fn send_report(report: UnsentReport) {
  match await post.report(report.sent) {
    :taken(_) => @arrived.push(report)
    :refused(reason) => _ = outbox.settle_report(report.sent, reason)
    :later => {}
  }
}

fn settle_arrived(quarter_id: Str) {
  Server.refresh()
  var settled = List<UnsentReport>()
  for report in @arrived {
    if report.place.quarter_id == quarter_id and outbox.settle_report(report.sent, none) {
      settled.push(report)
    }
  }

  @arrived.retain(it => it.place.quarter_id != quarter_id)

  // The message would still be showing when she had discarded it.
  settled.retain(it => it.sent.id != unsent_card.in_question)
  message: Text = match settled {
    [] => return
    [report] if report.sent.version == outbox.last_version() => "Your report is saved."

    // She'd take the short words to be about the one that she has saved since.
    [report] => "Your report at {report.place.name()}, is saved."
    else => "{settled.size} reports are saved."
  }

  toasts.show(message, kind: :success)
}

// ## Photos

live next_photo = outbox.all.next_photo()
live next_sent = @next_photo?.sent  // This stays the same if its report is moved.

// Starting again cuts off the upload. That makes way for a new report, and for a fresh try after an
// outage, which may have left the last one hanging.
task send_photos {
  restart on @next_sent, signal.long_outages

  while @next_photo is some(photo) {
    await until @may_send
    await send_photo(photo)
    await sleep(15s)
  }
}

fn send_photo(photo: UnsentPhoto) {
  found = await photo_files.get(photo.sent.id) catch _ { return }
  file = found else return outbox.settle_photo(photo.sent, "This phone's browser has cleared it.")
  match await post.photo(photo.sent, file) {
    :taken(_) => {
      Server.refresh()
      if await phone_copy.catch_up(photo.place.quarter_id) { outbox.settle_photo(photo.sent, none) }
    }
    :refused(reason) => outbox.settle_photo(photo.sent, reason)
    :later => {}
  }
}
