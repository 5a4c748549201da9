// What one person leaves on a phone, and what the next one finds there.
import test_tabs { BrowserTab, open_tab }
import server/scenarios { becomes_true, move_clock, wait }
import ../helpers/readings { photo_counts, reports_on }
import ../helpers/tabs { add_photo, inspect, unsent_note }
import ../helpers/team { head_mason, sign_in_by_form, surveyor }
import ../helpers/town { Row, add_row }
import ../main { play }

// Leaves Awa with no signal, and with a report and its photo waiting.
fn awas_round(row: Row) -> BrowserTab {
  _ = (surveyor("Awa"), surveyor("Sidi"))
  tab = open_tab(row.at("/visits/{row.house(1)}"))
  sign_in_by_form(tab, "awa", "a-password")
  wait(5s)
  tab.set_network(:offline)
  inspect(tab, 2, ["Cracks: Severe"])
  add_photo(tab, "1 report and 1 photo unsent")
  tab
}

fn sign_out(tab: BrowserTab, name: Str) {
  tab.click("Menu for {name}")
  tab.click("Sign out")
}

// Sidi signs in, finds nothing of hers, sends nothing of hers, and signs out with no warning.
fn sidis_turn(tab: BrowserTab, row: Row) {
  sign_in_by_form(tab, "sidi", "a-password")
  wait(5m)
  tab.visit(row.at("/visits/{row.house(1)}"))
  expect tab.is_visible("0 of 1 face inspected") and unsent_note(tab) == ""
  tab.visit("/unsent")
  expect tab.is_visible("Nothing is unsent.")
    and reports_on(head_mason(), row.wall(1), :near).is_empty()
  sign_out(tab, "Sidi")
}

fn awa_returns(tab: BrowserTab, row: Row) {
  sign_in_by_form(tab, "awa", "a-password")
  mason = head_mason()
  expect becomes_true(1m, () => photo_counts(mason, row.wall(1), :near) == [1])
  expect reports_on(mason, row.wall(1), :near)[0].author == "Awa"
  expect becomes_true(5s, () => unsent_note(tab) == "")
}

test "signing out warns her, erases the copy, and keeps what's unsent for her alone"
    with scenarios, test_tabs {
  set_time_limit(3m)
  play(() => {
    row = add_row(head_mason())
    tab = awas_round(row)
    sign_out(tab, "Awa")
    expect tab.is_visible("Sign out with something unsent?")
    tab.click("Sign out anyway")
    for address in ["/", "/unsent", row.at("/visits"), row.at("/visits/{row.house(1)}")] {
      wait(5s)
      expect ["Sankoré", "1 A", "Severe"].all(it => not tab.screen().contains(it))
      tab.visit(address)
    }

    wait(5s)
    expect tab.is_visible("No signal") and not tab.screen().contains("1 A")
    tab.set_network(:ok)
    expect becomes_true(1m, () => tab.is_visible("Sign in"))
    sidis_turn(tab, row)
    awa_returns(tab, row)
  })
}

test "what's unsent outlasts a sign-in that has run out, whoever signs in next"
    with scenarios, test_tabs {
  set_time_limit(3m)
  play(() => {
    row = add_row(head_mason())
    tab = awas_round(row)
    move_clock(24h * 31)
    tab.set_network(:ok)
    if each(true, false) { tab.reload() }
    expect becomes_true(1m, () => tab.is_visible("Sign in"))
    if each(true, false) { sidis_turn(tab, row) }
    awa_returns(tab, row)
  })
}
