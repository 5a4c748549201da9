// This phone's copy of each quarter that has been opened on it. A sign-out erases them.
import json { Json }
import storage
import time
import ../../src/copies { OwnChanges, QuarterCopy }
import ../../src/errands { ShownErrand }
import ./copy_patch
import ./outbox
import ./signal

// `changed_at` is when her own changes were last put in, if that's been done since it was fetched.
pub data StoredQuarter is Json {
  fetched_at: Moment,
  contents: QuarterCopy,
  changed_at: Moment? = none,
}

// Who was going where only counts on its own day.
pub fn StoredQuarter.errands_at(self, now: Moment) -> List<ShownErrand> {
  if time.date(now) > time.date(@changed_at else @fetched_at) { [] } else { copy @contents.errands }
}

live stored = storage.records<StoredQuarter>("quarters", shows_notice: false)

pub live all = @stored.all
pub live me = @all.map((_, it) => it.contents.me).first()
pub live is_loading = @stored.is_loading
pub live has_failed = @stored.has_failed or @stored.is_unavailable

// ## Fetching a whole copy

var fetches = 0
var stored_fetch = Map<Text, Int>()  // by quarter id

// Where things stood when a fetch began.
data Fetch { quarter_id: Text, number: Int, last_touch: Int }

// Returns false if the server couldn't be reached.
pub fn fetch(quarter_id: Text) -> Bool {
  @fetches += 1
  begun = Fetch { quarter_id, number: @fetches, last_touch: last_touch(quarter_id) }
  contents = await Server.copies.of_quarter(quarter_id) catch e {
    if e.kind is :not_found { @stored.remove(quarter_id) }
    return not signal.lose_on_outage(e)
  }

  match overtaken_by(begun, contents) {
    none => {
      @stored_fetch[quarter_id] = begun.number
      store(quarter_id, StoredQuarter { fetched_at: Clock.now(), contents })
    }
    some(:later_fetch) => {}
    some(:own_change) => refresh(quarter_id)  // The copy still lacks everyone else's news.
  }

  true
}

type Newer = later_fetch | own_change

// A slow answer mustn't replace anything newer that has reached the copy since it was asked for.
// It may lack a change from before that, but only if the server has gone back to a backup.
fn overtaken_by(begun: Fetch, answer: QuarterCopy) -> Newer? {
  if (@stored_fetch.get(begun.quarter_id) else 0) > begun.number { return :later_fetch }
  if last_touch(begun.quarter_id) > max(begun.last_touch, answer.last_touch) { return :own_change }
  none
}

fn last_touch(quarter_id: Str) -> Int { @all.get(quarter_id)?.contents.last_touch else 0 }

fn store(quarter_id: Str, take quarter: StoredQuarter) {
  outbox.follow_moves(@all.get(quarter_id)?.contents, quarter.contents)
  @stored.set(quarter_id, quarter)
}

// ## Her own changes

// Draws nothing. The server answers a mutation along with every query that's on the screen, so her
// change is in the copy as soon as anything shows it.
pub view FollowOwnChanges(quarter_id: Text, since: Int) {
  live changes = Server.copies.own_changes(quarter_id, since)

  task store_changes {
    restart on @changes

    if @changes is some(some(found)) { put_in(quarter_id, found) }
  }
}

// Does the same for what the outbox has sent. Returns false if the server couldn't be reached.
pub fn catch_up(quarter_id: Text) -> Bool {
  if not @all.has(quarter_id) { return await fetch(quarter_id) }
  changes = await Server.copies.own_changes(quarter_id, last_touch(quarter_id)) catch e {
    return not signal.lose_on_outage(e)
  }

  if changes is some(found) { put_in(quarter_id, found) }
  true
}

fn put_in(quarter_id: Str, changes: OwnChanges) {
  was = @all.get(quarter_id) else return
  contents = copy_patch.with_changes(was.contents, changes) else return
  store(quarter_id, StoredQuarter { fetched_at: was.fetched_at, contents, changed_at: Clock.now() })
}

// ## Fetching in the background

var wanted = List<Text>()

// Has the copy fetched soon.
pub fn refresh(quarter_id: Str) {
  if not @wanted.has(quarter_id) { @wanted.push(quarter_id) }
}

task fetch_wanted {
  run while signal.is_found and not Server.session_ended

  loop {
    await until not @wanted.is_empty()
    began = Clock.monotonic()
    _ = await fetch(@wanted.remove(0))

    // A large quarter or a slow line gets a longer rest, so that this never hogs either end.
    await sleep(max((Clock.monotonic() - began) * 10, 1s))
  }
}
