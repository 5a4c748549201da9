// This phone's copy of each quarter that has been opened on it. A sign-out erases them.
import json { Json }
import storage
import time
import ../../src/copies { QuarterCopy }
import ../../src/errands { ShownErrand }
import ./outbox
import ./signal

pub data KeptQuarter is Json { fetched_at: Moment, contents: QuarterCopy }

// Who was going where only counts on its own day.
pub fn KeptQuarter.errands_at(self, now: Moment) -> List<ShownErrand> {
  if time.date(now) > time.date(@fetched_at) { [] } else { copy @contents.errands }
}

live stored = storage.records<KeptQuarter>("quarters", shows_notice: false)

pub live all = @stored.all
pub live me = @all.map((_, it) => it.contents.me).first()
pub live is_loading = @stored.is_loading
pub live has_failed = @stored.has_failed or @stored.is_unavailable

// Fetches are numbered, so that a slow answer doesn't replace a newer one.
var fetches = 0
var stored_fetch = Map<Text, Int>()  // by quarter id

// Returns false if the server couldn't be reached.
pub fn fetch(quarter_id: Text) -> Bool {
  @fetches += 1
  number = @fetches
  contents = await Server.copies.of_quarter(quarter_id) catch e {
    if signal.is_outage(e) { signal.lose() }
    if e.kind is :not_found { @stored.remove(quarter_id) }
    return not signal.is_outage(e)
  }

  if number < (@stored_fetch.get(quarter_id) else 0) { return true }
  @stored_fetch[quarter_id] = number
  outbox.follow_moves(@all.get(quarter_id)?.contents, contents)
  @stored.set(quarter_id, KeptQuarter { fetched_at: Clock.now(), contents })
  true
}

var wanted = List<Text>()

// Has the copy fetched soon.
pub fn refresh(quarter_id: Str) {
  if not @wanted.has(quarter_id) { @wanted.push(quarter_id) }
}

task fetch_wanted {
  run while signal.is_found and not Server.session_ended

  loop {
    await until not @wanted.is_empty()
    began = Clock.monotonic()
    _ = await fetch(@wanted.remove(0))

    // A large quarter or a slow line gets a longer rest, so that this never hogs either end.
    await sleep(max((Clock.monotonic() - began) * 10, 1s))
  }
}
