// The frames around the screens that need an account.
import avatar { Avatar }
import drafts
import icons { Icon }
import router
import widgets/menus
import ../../src/account { Me }
import ../../src/duplicates
import ../../src/quarters
import ./layout { Layout }

pub view TownShell(children: view()) in Layout {
  live me = await Server.account.me()

  task live { await Server.follow_changes() }

  <div class="shell">
    <header>
      <a class="brand" href="/"><Icon name={icons.brick_wall}/>"Both Sides of the Wall"</a>
      <AccountMenu me={@me}/>
    </header>
    <main class="flow">children()</main>
  </div>
}

pub view QuarterShell(quarter_id: Text, children: view()) at "/quarters/{quarter_id}" in Layout {
  live me = await Server.account.me()
  live quarter = await Server.quarters.one(quarter_id)
  live waiting = await Server.duplicates.count_waiting(quarter_id)

  task live { await Server.follow_changes() }

  <div class="shell">
    <header>
      <a class="brand" href="/" title="All quarters">
        <Icon name={icons.brick_wall}/>
        <span class="quarter-name">{@quarter.details.name}</span>
        "{@quarter.details.replastering.year}"
      </a>
      <nav>
        <a href="/quarters/{quarter_id}" aria-current={if is_open("") { "page" }}>
          <Icon name={icons.map}/>"Overview"
        </a>
        <Section quarter_id={quarter_id} name="visits">
          <Icon name={icons.footprints}/>"Visits"
        </Section>
        <Section quarter_id={quarter_id} name="repairs">
          <Icon name={icons.hammer}/>"Repairs"
        </Section>
        <Section quarter_id={quarter_id} name="duplicates">
          <Icon name={icons.scale}/>
          "Duplicates"
          if @waiting > 0 { <span class="count">"{@waiting}"</span> }
        </Section>
        <Section quarter_id={quarter_id} name="register">
          <Icon name={icons.book_open}/>"Register"
        </Section>
      </nav>
      <AccountMenu me={@me}/>
    </header>
    <main class="flow">
      children()
      <drafts.UnsavedDrafts/>
    </main>
  </div>
}

view Section(quarter_id: Str, name: Str, children: view()) {
  <a href="/quarters/{quarter_id}/{name}" aria-current={if is_open(name) { "page" }}>
    children()
  </a>
}

// A section's name follows the quarter's id in the address.
fn is_open(section: Str) -> Bool { (router.segments().get(2) else "") == section }

view AccountMenu(me: Me) {
  <div class="row end">
    <menus.Menu class="ghost" aria-label="Menu for {me.name}">
      view label() {
        <Avatar name={me.name}/><span class="wide-only user-name">{me.name}</span>
      }
      <menus.MenuLink href="/">"All quarters"</menus.MenuLink>
      if me.is_head_mason { <menus.MenuLink href="/people">"The team"</menus.MenuLink> }
      <menus.MenuLink href="/account">"Your account"</menus.MenuLink>
      <menus.MenuItem on.click={Server.sign_out("/")}>"Sign out"</menus.MenuItem>
    </menus.Menu>
  </div>
}
