// The frames around the screens that need an account. They await nothing, so that they're still
// drawn with no signal.
import avatar { Avatar }
import drafts
import icons { Icon }
import router
import tab
import widgets/dialog
import widgets/menus
import ../../src/account { Me }
import ../../src/duplicates
import ../../src/quarters { ShownQuarter }
import ./layout { Layout }
import ./no_signal { NeedsConnection, VisitsLinks }
import ./outbox
import ./phone_copy
import ./refusal { Refusal }
import ./signal

pub view TownShell(children: view()) in Layout {
  live me = Server.account.me()

  task live { await Server.follow_changes() }

  if refusal.of(@me.failure) is some(error) {
    <Refusal error={error}/>
    return
  }

  <div class="shell">
    <header>
      <a class="brand" href="/"><Icon name={icons.brick_wall}/>"Both Sides of the Wall"</a>
      if (@me else phone_copy.me) is some(known) { <AccountMenu me={known}/> }
    </header>
    <main class="flow">
      if router.segments() == ["unsent"] {
        children()
        <VisitsLinks/>
      } else {
        if signal.is_lost { <NeedsConnection/> }
        children()
      }
      <drafts.UnsavedDrafts/>
    </main>
  </div>
}

pub view QuarterShell(quarter_id: Text, children: view()) at "/quarters/{quarter_id}" in Layout {
  live me = Server.account.me()
  live quarter = Server.quarters.one(quarter_id)
  live waiting = Server.duplicates.count_waiting(quarter_id)
  live shown_me = @me else phone_copy.me
  live shown_quarter = @quarter else phone_copy.all.get(quarter_id)?.contents.quarter

  task live { await Server.follow_changes() }

  task refresh_copy {
    run while tab.visible and signal.is_found

    loop {
      phone_copy.refresh(quarter_id)
      await sleep(2m)
    }
  }

  if refusal.of(@quarter.failure) is some(error) {
    <Refusal error={error}/>
    return
  }

  if phone_copy.all.get(quarter_id)?.contents.last_touch is some(since) {
    <phone_copy.FollowOwnChanges quarter_id={quarter_id} since={since}/>
  }
  <div class="shell">
    if (@shown_me, @shown_quarter) is (some(known), some(shown)) {
      <QuarterBar me={known} quarter={shown} waiting={@waiting else 0}/>
    }
    <main class="flow">
      if signal.is_lost and not is_open("visits") { <NeedsConnection/> }
      if phone_copy.has_failed {
        <p class="alert warning">
          "This phone couldn't keep a copy of the quarter, so it may not open without a signal."
        </p>
      }
      children()
      <drafts.UnsavedDrafts/>
    </main>
  </div>
}

view QuarterBar(me: Me, quarter: ShownQuarter, waiting: Int) {
  <header>
    <a class="brand" href="/" title="All quarters">
      <Icon name={icons.brick_wall}/>
      <span class="quarter-name">{quarter.details.name}</span>
      "{quarter.details.replastering.year}"
    </a>
    <nav>
      <a href="/quarters/{quarter.id}" aria-current={if is_open("") { "page" }}>
        <Icon name={icons.map}/>"Overview"
      </a>
      <Section quarter_id={quarter.id} name="visits">
        <Icon name={icons.footprints}/>"Visits"
      </Section>
      <Section quarter_id={quarter.id} name="repairs">
        <Icon name={icons.hammer}/>"Repairs"
      </Section>
      <Section quarter_id={quarter.id} name="duplicates">
        <Icon name={icons.scale}/>
        "Duplicates"
        if waiting > 0 { <span class="count">"{waiting}"</span> }
      </Section>
      <Section quarter_id={quarter.id} name="register">
        <Icon name={icons.book_open}/>"Register"
      </Section>
    </nav>
    <AccountMenu me={me}/>
  </header>
}

view Section(quarter_id: Str, name: Str, children: view()) {
  <a href="/quarters/{quarter_id}/{name}" aria-current={if is_open(name) { "page" }}>
    children()
  </a>
}

// A section's name follows the quarter's id in the address.
fn is_open(section: Str) -> Bool { (router.segments().get(2) else "") == section }

view AccountMenu(me: Me) {
  action sign_out() {
    skip if running

    if outbox.all.is_empty()
        or await dialog.confirm(
          "Sign out with something unsent?",
          detail: "{outbox.all.summary()}. It all stays on this phone, and what's waiting goes when you next sign in here.",
          accept: "Sign out anyway",
        ) {
      Server.sign_out("/")
    }
  }

  <div class="row end">
    <menus.Menu class="ghost" aria-label="Menu for {me.name}">
      view label() {
        <Avatar name={me.name}/><span class="wide-only user-name">{me.name}</span>
      }
      <menus.MenuLink href="/">"All quarters"</menus.MenuLink>
      if me.is_head_mason { <menus.MenuLink href="/people">"The team"</menus.MenuLink> }
      <menus.MenuLink href="/account">"Your account"</menus.MenuLink>
      <menus.MenuItem on.click={sign_out()}>"Sign out"</menus.MenuItem>
    </menus.Menu>
  </div>
}
