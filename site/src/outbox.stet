// Keeps what's unsent on the phone. The area `:unsent` is the account's own, and outlasts a
// sign-out. Each thing has its own key, so that two tabs can't save over each other's.
import calls { CallError }
import json { Json }
import storage
import ../../src/arrivals { SentReport }
import ./unsent { Unsent, UnsentReport, Whereabouts }

const report_prefix = "outbox/report/"

pub var all = read()

live other_tabs = storage.watch("outbox/", on.outside_change: @all = read())

fn read() -> Unsent {
  Unsent { reports: read_each<UnsentReport>(report_prefix).sorted_by(it => it.number) }
}

// One that can't be read was saved by a newer release, and is left for that.
fn read_each<T: Json + Copy + Owned>(prefix: Str) -> List<T> {
  Storage.keys(:unsent)
    .filter(key => key.starts_with(prefix))
    .filter_map(key => json.try_decode<T>(try Storage.get(:unsent, key)))
}

// Returns false if the phone couldn't keep it.
fn write(prefix: Str, id: Str, text: Str?) -> Bool {
  is_kept = Storage.set(:unsent, "{prefix}{id}", text)
  @all = read()
  is_kept
}

pub fn not_kept() -> CallError {
  calls.unreachable("This phone couldn't keep that, so it isn't saved. Its storage may be full.")
}

fn put_report(report: UnsentReport) -> Bool {
  write(report_prefix, report.sent.id, json.encode(report))
}

pub fn add_report(sent: SentReport, place: Whereabouts) -> Bool {
  put_report(UnsentReport { sent, place, number: read().next_number() })
}

// Notes the server's answer, unless she has changed the report since it was sent. If that can't be
// noted, the report is only sent again.
pub fn settle_report(sent: SentReport, refusal: Text?) {
  report = read().reports.first_where(it => it.sent == sent) else return
  _ = if refusal is none {
    write(report_prefix, sent.id, none)
  } else {
    put_report(UnsentReport { ..report, refusal })
  }
}
