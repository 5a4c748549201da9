// Whether the server is answering. A phone's own word for that isn't enough, since it counts a
// signal that's too weak to carry anything.
import calls { CallError }
import notices
import tab
import ../../src/account

type Signal = unknown | found | lost

var signal = Signal.unknown

pub live is_found = @signal is :found
pub live is_lost = @signal is :lost

// The phone's time, which is kept up to date while there's no signal.
pub var checked_at = Clock.now()

// How many times the signal has come back after half a minute or more.
pub var long_outages = 0

task count_outages {
  loop {
    await until @is_lost
    lost_at = Clock.monotonic()
    await until @is_found
    if Clock.monotonic() - lost_at >= 30s { @long_outages += 1 }
  }
}

task hear_phone {
  run while not tab.online

  @signal = :lost
}

live warnings = notices.all.filter(it => it.kind is :out_of_date)

// The screens say "No signal" in place of these, which could cover a form's buttons.
task hear_queries {
  restart on @warnings

  for warning in @warnings {
    @signal = :lost
    warning.choose(:dismiss)
  }
}

task give_up_waiting {
  run while @signal is :unknown

  await sleep(5s)
  @signal = :lost
}

task listen {
  run while not @is_found
  restart on tab.online

  loop {
    @checked_at = Clock.now()
    if @is_lost {
      await sleep(if tab.online { 2s } else { 20s })
    }

    if await is_answered() { break }
    @signal = :lost
  }

  if @is_lost { Server.refresh() }
  @signal = :found
}

fn is_answered() -> Bool {
  _ = await Server.account.me() catch e { return not is_outage(e) }
  true
}

pub fn is_outage(error: CallError) -> Bool { error.kind is :unreachable | :uncertain }

// For a call that got no answer.
pub fn lose() { @signal = :lost }

// For a call that failed. Returns true if that was for want of an answer.
pub fn lose_on_outage(error: CallError) -> Bool {
  if is_outage(error) { lose() }
  is_outage(error)
}

// Refuses a change at once, where the call itself would keep her waiting for half a minute.
pub fn check(subject: Str = "This") {
  if @is_lost {
    fail calls.unreachable("{subject} needs a connection, and there's no signal.")
  }
}
