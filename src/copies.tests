import test_server
import test_tabs { css }
import server/scenarios { anonymous, becomes_true, wait }
import ./errands
import ./helpers/changes { cracked, move_to, report, take_back }
import ./helpers/deliveries { changed, deliver, from_phone }
import ./helpers/tabs { open_sheet, read_visits, set_out }
import ./helpers/team { head_mason, surveyor }
import ./helpers/town { add_house, add_row, add_street }
import ./houses
import ./main { play }
import ./sample

test "Visits and the sheets open with no signal, even after the browser was closed"
    with scenarios, test_tabs {
  play(() => {
    (row, awa) = (add_row(head_mason()), surveyor("Awa"))
    set_out(awa, row, "").close()
    wait(1h)
    tab = awa.open_tab(each("/", row.at("")))
    wait(5s)
    tab.click("Visits in Sankoré")
    expect read_visits(tab) == "2, 3, 4, 5, 6, 7, 1, 8"
    fetched = "No signal. This is the quarter as it was fetched on Mar 1, 2027, 9:00 AM."
    expect tab.texts(css(".no-signal")) == [fetched]

    tab.click("Survey 5 E")
    tab.reload()
    expect tab.texts(css("h2")) == ["Wall shared with 4 D", "Wall shared with 6 F"]
    expect tab.texts(css(".no-signal")) == [fetched]

    tab.click("Repairs")
    wait(5s)
    expect tab.is_visible("No signal. This screen needs a connection.")
    tab.click("Visits in Sankoré")
    expect tab.address() == row.at("/visits")

    tab.set_network(:ok)
    expect becomes_true(10s, () => tab.count(css(".no-signal")) == 0)
  })
}

test "a signal that carries nothing counts as none" with scenarios, test_tabs {
  play(() => {
    row = add_row(head_mason())
    tab = set_out(surveyor("Awa"), row)
    tab.set_network(:ok)
    wait(10s)
    tab.set_network(:lost_request(test_server.every_time), only: "/_calls/")
    if each(true, false) { tab.visit(row.at("/visits")) }
    expect read_visits(tab) == "2, 3, 4, 5, 6, 7, 1, 8"
    expect becomes_true(15s, () => tab.is_visible("No signal"))
  })
}

test "a screen that was showing says that it needs a connection" with scenarios, test_tabs {
  play(() => {
    tab = set_out(surveyor("Awa"), add_row(head_mason()), each("", "/repairs"))
    expect tab.is_visible("No signal. This screen needs a connection.")
    tab.click("Visits in Sankoré")
    expect tab.count(css(".visit")) == 8
  })
}

test "the copy shows the sample's visits and sheets just as the server does"
    with scenarios, test_tabs {
  set_time_limit(3m)
  play(() => {
    mason = head_mason()
    quarter_id = mason.send(Server.sample.load())
    ids = mason.send(Server.houses.list(quarter_id)).map(it => it.id)
    mason.send(Server.errands.announce(ids[4], :going))
    tab = mason.open_tab("/quarters/{quarter_id}")
    wait(2s)
    read = [test_server.NetworkMode.ok, :offline].map(mode => {
      tab.set_network(mode)
      ([""] + ids.map(id => "/{id}")).map(screen => {
        tab.visit("/quarters/{quarter_id}/visits{screen}")
        tab.texts(css(".visit, h1, .faces > *"))
      })
    })

    expect read[0] == read[1] and read[0].all(it => it.size > 2)
  })
}

test "a house with no walls isn't in Visits, and its sheet says why" with scenarios, test_tabs {
  play(() => {
    mason = head_mason()
    row = add_row(mason)
    ninth = add_house(mason, row.quarter, 9, "I")
    tab = open_sheet(surveyor("Awa"), row, 1)
    tab.set_network(each(:ok, :offline))
    expect read_visits(tab) == "2, 3, 4, 5, 6, 7, 1, 8"
    tab.visit(row.at("/visits/{ninth}"))
    expect tab.is_visible("The head mason hasn't listed this house's walls yet.")
  })
}

test "the copy has the news that she last saw, but not yesterday's errands"
    with scenarios, test_tabs {
  play(() => {
    (row, awa, sidi) = (add_row(head_mason()), surveyor("Awa"), surveyor("Sidi"))
    tab = awa.open_tab(row.at(each("", "/visits", "/visits/{row.house(8)}")))
    wait(5s)
    sidi.send(Server.errands.announce(row.house(1), :going))
    _ = report(sidi, row.wall(7), :near, cracked(:serious))
    wait(5s)
    tab.set_network(:offline)
    expect read_visits(tab) == "8 (worry 4), 2, 3, 4, 5, 6, 1, 7"
    expect tab.is_visible("Sidi is going today")

    tab.close()
    wait(16h)
    next_day = awa.open_tab(row.at("/visits"))
    expect next_day.count(css(".visit")) == 8 and not next_day.is_visible("Sidi is going today")
  })
}

test "Visits and the sheets still turn away a visitor, and a house that isn't listed"
    with scenarios, test_tabs {
  play(() => {
    mason = head_mason()
    row = add_row(mason)
    for screen in ["/visits", "/visits/{row.house(1)}"] {
      tab = anonymous().open_tab(row.at(screen))
      expect tab.is_visible("Sign in") and not tab.is_visible("Overview")
    }

    expect mason.open_tab(row.at("/visits/none"))
      .is_visible("That house isn't listed. It may have been removed.")
  })
}

test "her own changes are the walls that she has changed since, in that quarter" with scenarios {
  play(() => {
    (mason, awa) = (head_mason(), surveyor("Awa"))
    (row, elsewhere) = (add_row(mason), add_street(mason, "Konofia"))
    ids = [1, 3, 7].map(wall => report(awa, row.wall(wall), :near, cracked(:slight)))
    since = awa.send(Server.copies.of_quarter(row.quarter)).last_touch
    _ = report(mason, row.wall(7), :far, cracked(:severe))
    _ = report(awa, elsewhere.cisse_toure, :near, cracked(:severe))
    expect awa.send(Server.copies.own_changes(row.quarter, since)) is none

    move_to(awa, ids[0], row.wall(2), :far)
    take_back(awa, ids[1], cracked(:slight))
    changes = awa.send(Server.copies.own_changes(row.quarter, since)) else panic("she made two")
    whole = awa.send(Server.copies.of_quarter(row.quarter))
    expect changes.walls == whole.walls[..3] and changes.houses == whole.houses[..4]
    expect changes.last_touch == whole.last_touch
  })
}

test "each report that a phone gets taken is one change of hers, even if its answers were saved"
    with scenarios {
  play(() => {
    (row, awa) = (add_row(head_mason()), surveyor("Awa"))
    first = from_phone(awa, row.wall(1), :near, cracked(:slight))
    same = from_phone(awa, row.wall(1), :near, cracked(:slight), "two")
    for since, sent in [copy first, same, changed(first, cracked(:severe))] {
      deliver(awa, sent)
      changes = awa.send(Server.copies.own_changes(row.quarter, since))
      expect changes?.last_touch == since + 1 and changes?.walls.size == 1
    }
  })
}
