// Sends what's waiting, on whatever screen, whenever there's a signal. The server takes each thing
// only once, so whatever is in doubt is just sent again, even by two tabs at a time.
//
// Nothing leaves the outbox until the phone's copy has it too, or it would seem undone if the
// signal went in between. Reports wait for one fetch of the whole quarter, since after a round she
// needs everyone's news to know where to go next. Photos and discards wait only for her own
// changes, since each holds up what's behind it, and a whole fetch can take minutes.
import ./outbox
import ./outbox_messages
import ./phone_copy
import ./photo_files
import ./post
import ./signal
import ./unsent { Discard, UnsentPhoto, UnsentReport }

live may_send = signal.is_found and not Server.session_ended

// ## Reports and discards

// The server has these, but the copy may not yet.
var arrived = List<UnsentReport>()

task keep_sending {
  restart on @may_send, outbox.all

  while @may_send and outbox.all.has_work() {
    do_work()
    await sleep(15s)
  }
}

// This is an action, so that a change to the outbox doesn't cut it off.
action do_work() {
  skip if running

  if await send_each() { await settle_arrived() }
}

// Tries each report once. Returns false if a discard is in doubt, which holds up the rest.
fn send_each() -> Bool {
  var tried = copy @arrived
  while @may_send {
    match outbox.all.next_work(tried) else break {
      :discard(discard) => if not await send_discard(discard) { return false }
      :report(report) => {
        tried.push(report)
        await send_report(report)
      }
    }
  }

  true
}

// Returns false if it has to be sent again.
fn send_discard(discard: Discard) -> Bool {
  match await post.discard(discard.id) {
    :gone => {}
    :stays => outbox_messages.tell_it_stays(discard)
    :later => return false
  }

  if not await show_own_changes(discard.place.quarter_id) { return false }
  outbox.settle_discard(discard.id)
  true
}

fn send_report(report: UnsentReport) {
  match await post.report(report.sent) {
    :taken(_) => @arrived.push(report)
    :refused(reason) => _ = outbox.settle_report(report.sent, reason)
    :later => {}
  }
}

fn settle_arrived() {
  for quarter_id in Set.of(@arrived.map(it => it.place.quarter_id)) {
    if @may_send and await phone_copy.fetch(quarter_id) {
      Server.refresh()
      outbox_messages.tell_saved(let_go(quarter_id))
    }
  }
}

// Takes that quarter's arrived reports out of the outbox. Returns those that she hasn't changed or
// discarded since they were sent.
fn let_go(quarter_id: Str) -> List<UnsentReport> {
  var settled = List<UnsentReport>()
  for report in @arrived {
    if report.place.quarter_id == quarter_id and outbox.settle_report(report.sent, none) {
      settled.push(report)
    }
  }

  @arrived.retain(it => it.place.quarter_id != quarter_id)
  settled
}

// Brings the screen and the copy up to date. Returns false if the server couldn't be reached.
fn show_own_changes(quarter_id: Text) -> Bool {
  Server.refresh()
  await phone_copy.catch_up(quarter_id)
}

// ## Photos

live next_photo = outbox.all.next_photo()
live next_sent = @next_photo?.sent  // This stays the same if its report is moved.

// Starting again cuts off the upload. That makes way for a new report, and for a fresh try after an
// outage, which may have left the last one hanging.
task send_photos {
  restart on @next_sent, signal.long_outages

  while @next_photo is some(photo) {
    await until @may_send
    await send_photo(photo)
    await sleep(15s)
  }
}

fn send_photo(photo: UnsentPhoto) {
  found = await photo_files.get(photo.sent.id) catch _ { return }
  file = found else return outbox.settle_photo(photo.sent, "This phone's browser has cleared it.")
  match await post.photo(photo.sent, file) {
    :taken(_) => if await show_own_changes(photo.place.quarter_id) {
      outbox.settle_photo(photo.sent, none)
    }
    :refused(reason) => outbox.settle_photo(photo.sent, reason)
    :later => {}
  }
}
