// A day's round with no signal, through the page.
import test_server
import test_tabs { BrowserTab, css }
import server/scenarios { TestClient, becomes_true, kill, start, wait }
import ../../share/findings { Findings, no_damage }
import ../helpers/changes { amend, choose, cracked, damp, report }
import ../helpers/readings { read_repairs, read_reports, reports_on, visit_order, wall_of }
import ../helpers/tabs {
  inspect, label, open_house, open_sheet, read_visits, regain_signal, set_out, unsent_note,
}
import ../helpers/team { head_mason, surveyor }
import ../helpers/town { Row, add_row }
import ../main { play }
import ../rows { Side }
import ../walls

test "reports wait on the phone, and go by themselves from any screen, oldest first"
    with scenarios, test_tabs {
  play(() => {
    (mason, awa) = (head_mason(), surveyor("Awa"))
    row = add_row(mason)
    tab = set_out(awa, row)
    open_house(tab, row, 5)
    inspect(tab, 6, ["Cracks: Severe"])
    open_house(tab, row, 1)
    inspect(tab, 2, ["Damp: Slight"])
    expect tab.texts(css(".unsent .badge, .unsent li"))
      == ["Waiting to send", "Slight damp all along"]
    expect tab.is_visible("1 of 1 face inspected") and tab.is_visible("Not inspected")

    tab.click("2 reports unsent")
    expect tab.texts(css("h2")) == ["5 E", "1 A"]
    tab.visit(each("/", "/account", "/quarters/none", row.at("/repairs"), row.at("/visits")))
    wait(5s)
    expect unsent_note(tab) == "2 reports unsent" and read_repairs(mason, row).is_empty()

    regain_signal(tab)
    expect read_repairs(mason, row) == ["5 E / 6 F: 16", "1 A / 2 B: 1"]
    expect reports_on(awa, row.wall(5), :near)[0].id < reports_on(awa, row.wall(1), :near)[0].id
  })
}

test "a report that has gone is in the phone's copy, whichever screen it went from"
    with scenarios, test_tabs {
  play(() => {
    row = add_row(head_mason())
    tab = set_out(surveyor("Awa"), row)
    open_house(tab, row, 1)
    inspect(tab, 2, ["Cracks: Serious"])
    tab.visit("/account")
    regain_signal(tab)
    tab.set_network(:offline)
    open_house(tab, row, 1)
    expect tab.texts(css(".report li")) == ["Serious cracks in the middle"]
  })
}

type Trouble = replies_lost | all_lost | repeated | server_down

test "two tabs send a report once, through any trouble" with scenarios, test_tabs {
  set_time_limit(2m)
  play(() => {
    (row, awa) = (add_row(head_mason()), surveyor("Awa"))
    tab = set_out(awa, row)
    other = awa.open_tab("/unsent")
    open_house(tab, row, 1)
    inspect(tab, 2, ["Cracks: Serious"])
    expect other.is_visible("Waiting to send")

    trouble = each(Trouble.all)
    if trouble is :server_down { kill() }
    match trouble {
      :replies_lost => tab.set_network(:lost_reply(test_server.every_time))
      :all_lost => tab.set_network(:lost_request(test_server.every_time), only: "/_calls/")
      :repeated => tab.set_network(:repeat(30s))
      :server_down => tab.set_network(:ok)
    }

    wait(90s)
    if trouble is :server_down { start([]) }
    regain_signal(tab)
    expect reports_on(awa, row.wall(1), :near).size == 1
    expect becomes_true(30s, () => other.is_visible("Nothing is unsent."))
    expect not (tab.screen() + other.screen()).contains("may not have been saved")
  })
}

test "a phone that can't keep a report says so, or sends it if it can" with scenarios, test_tabs {
  play(() => {
    (row, awa) = (add_row(head_mason()), surveyor("Awa"))
    tab = set_out(awa, row)
    open_house(tab, row, 1)
    tab.resize(390, 1200)  // so that Stet's own warning about the draft covers no button
    tab.set_storage_full(true)
    inspect(tab, 2, ["Cracks: Serious"])
    expect tab.has_text(css("dialog"), "This phone couldn't keep that") and unsent_note(tab) == ""

    tab.set_network(:ok)
    wait(5s)
    tab.click("Save report")
    expect tab.texts(css(".report li")) == ["Serious cracks in the middle"]
    expect becomes_true(5s, () => tab.has_text(css("main"), "couldn't keep a copy of the quarter"))
  })
}

test "a phone that can't keep a report says so, if it finds only then that there's no signal"
    with scenarios, test_tabs {
  play(() => {
    row = add_row(head_mason())
    tab = surveyor("Awa").open_tab(row.at("/visits/{row.house(1)}"))
    tab.resize(390, 1200)
    tab.set_storage_full(true)
    kill()
    inspect(tab, 2, ["Cracks: Serious"])
    wait(40s)
    start([])
    expect becomes_true(1m, () => tab.has_text(css("dialog"), "This phone couldn't keep that"))
  })
}

test "with no signal, a report still has to answer every question" with scenarios, test_tabs {
  play(() => {
    row = add_row(head_mason())
    tab = set_out(surveyor("Awa"), row)
    open_house(tab, row, 1)
    for step in ["Inspect: Wall shared with 2 B", "Cracks: None", "Lean: None", "Save report"] {
      tab.click(step)
    }

    expect tab.texts(css(".field-error")) == ["Choose a grade for damp."]
    tab.click("Damp: None")
    tab.paste("Note", "n".repeat(501))
    tab.click("Save report")
    expect tab.texts(css(".field-error")) == ["Keep the note to 500 characters."]
    expect unsent_note(tab) == ""
  })
}

test "any other change says that it needs a connection" with scenarios, test_tabs {
  play(() => {
    (row, awa) = (add_row(head_mason()), surveyor("Awa"))
    _ = report(awa, row.wall(2), :near, cracked(:slight))
    tab = set_out(awa, row)
    tab.click("Visits")
    steps: List<Str> = each(
      ["I'm going: 2 B"],
      ["Survey 2 B", "Withdraw: Wall shared with 3 C"],
      ["Survey 2 B", "Correct: Wall shared with 3 C", "Cracks: Severe", "Save report"],
    )

    for step in steps { tab.click(step) }
    expect tab.is_visible("This needs a connection, and there's no signal.")
    expect unsent_note(tab) == ""
  })
}

// ## Where to go next

test "her Visits and the neighbor's sheet count her waiting reports, and no verdict does"
    with scenarios, test_tabs {
  play(() => {
    (row, awa) = (add_row(head_mason()), surveyor("Awa"))
    _ = report(awa, row.wall(1), :near, no_damage)
    tab = set_out(awa, row)
    open_house(tab, row, 2)
    inspect(tab, 1, [])
    inspect(tab, 3, ["Cracks: Severe", "Cracks: Left"])
    expect tab.texts(css(".verdict")) == ["One face to see", "Not inspected"]
    expect read_visits(tab) == "3 (worry 16), 4, 5, 6, 7, 8"
    tab.click("Survey 3 C")
    expect tab.texts(css(".hint"))
      == ["On the other side, as you face the wall: Severe cracks on the right"]
  })
}

test "her Visits has the same order before and after a round is sent" with scenarios, test_tabs {
  play(() => {
    (mason, awa) = (head_mason(), surveyor("Awa"))
    row = add_row(mason)
    _ = mason.send(Server.walls.add(row.house(8), :lane(:east)))
    tab = set_out(awa, row, "/visits/{row.house(8)}")
    tab.click("Inspect: Inside of the east wall")
    for step in ["Cracks: Slight", "Damp: None", "Lean: None", "Save report"] { tab.click(step) }
    open_house(tab, row, 2)
    inspect(tab, 3, ["Damp: Serious"])
    for house in [4, 6] {
      open_house(tab, row, house)
      inspect(tab, 5, ["Cracks: Slight", "Damp: Slight"])
    }

    order = "5 (worry 4), 3 (worry 4), 8 (worry 1), 7, 1, 2, 4, 6"
    expect read_visits(tab) == order
    regain_signal(tab)
    expect tab.is_visible("4 reports are saved.")
    expect read_visits(tab) == order and visit_order(awa, row.quarter) == order
  })
}

test "her waiting report counts beside another's, as it does once it has gone"
    with scenarios, test_tabs {
  play(() => {
    row = add_row(head_mason())
    sidis = Findings { ..cracked(:serious), crack_place: :left }
    _ = report(surveyor("Sidi"), row.wall(1), :near, sidis)
    tab = set_out(surveyor("Awa"), row, "/visits/{row.house(1)}")
    tab.click("Add my own report: Wall shared with 2 B")
    for step in ["Cracks: None", "Damp: Slight", "Lean: None", "Save report"] { tab.click(step) }
    for _ in 0..2 {
      expect read_visits(tab) == "2 (worry 5), 3, 4, 5, 6, 7, 8"
      tab.click("Survey 2 B")
      expect tab.texts(css(".hint")) == [
        "On the other side, as you face the wall: Serious cracks on the right. Slight damp all along",
      ]
      regain_signal(tab)
    }
  })
}

test "a waiting report reopens a choice in her Visits, as it will on the server"
    with scenarios, test_tabs {
  play(() => {
    (mason, awa, sidi) = (head_mason(), surveyor("Awa"), surveyor("Sidi"))
    row = add_row(mason)
    kept_id = report(sidi, row.wall(1), :near, cracked(:serious))
    _ = report(mason, row.wall(1), :near, Findings { ..no_damage, lean: :severe })
    choose(mason, row.quarter, kept_id)
    if each(true, false) { amend(sidi, kept_id, cracked(:serious), no_damage) }

    tab = set_out(awa, row)
    open_house(tab, row, 1)
    tab.click("Add my own report: Wall shared with 2 B")
    for step in ["Cracks: None", "Damp: Slight", "Lean: None", "Save report"] { tab.click(step) }
    expect read_visits(tab) == "2 (worry 21), 3, 4, 5, 6, 7, 8"
    regain_signal(tab)
    expect read_visits(tab) == "2 (worry 21), 3, 4, 5, 6, 7, 8"
  })
}

// ## Changing and discarding

test "she changes one waiting report and discards another, and the first arrives as a duplicate"
    with scenarios, test_tabs {
  play(() => {
    (row, awa, sidi) = (add_row(head_mason()), surveyor("Awa"), surveyor("Sidi"))
    tab = set_out(awa, row)
    open_house(tab, row, 1)
    inspect(tab, 2, ["Cracks: Slight"])
    for step in [label("Change", 1, 2), "Cracks: Serious", "Save report"] { tab.click(step) }
    open_house(tab, row, 2)
    inspect(tab, 3, [])
    for step in [label("Discard", 2, 3), "Discard it"] { tab.click(step) }
    expect unsent_note(tab) == "1 report unsent"

    for side in Side.all { _ = report(sidi, row.wall(1), side, no_damage) }
    expect wall_of(sidi, row, 1).verdict == :sound
    regain_signal(tab)
    wall = wall_of(sidi, row, 1)
    expect reports_on(sidi, row.wall(1), :near).size == 2 and wall.near.awaits_choice
    expect wall.verdict == :one_side and wall.worry == 4
    expect wall_of(sidi, row, 2).verdict == :unseen
  })
}

// Leaves her with no signal and a waiting report of slight cracks on 1/2, which the server may get.
fn send_in_doubt(awa: TestClient, row: Row, mode: test_server.NetworkMode) -> BrowserTab {
  tab = open_sheet(awa, row, 1)
  tab.set_network(mode)
  inspect(tab, 2, ["Cracks: Slight"])
  tab.set_network(:offline)
  tab.click("1 report unsent")
  tab
}

test "a change or a discard counts, even if the first try got through" with scenarios, test_tabs {
  set_time_limit(2m)
  play(() => {
    (row, awa) = (add_row(head_mason()), surveyor("Awa"))
    tab = send_in_doubt(awa, row, each(:lost_reply(1), :late_request(2m)))
    (steps, worry): (List<Text>, Int) = each(
      ([label("Change", 1, 2), "Cracks: Severe", "Save report"], 16),
      ([label("Discard", 1, 2), "Discard it"], 0),
    )

    for step in steps { tab.click(step) }
    tab.set_network(:ok)
    wait(3m)
    expect wall_of(awa, row, 1).worry == worry and tab.is_visible("Nothing is unsent.")
  })
}

test "a new report takes the place of a discarded one that had arrived" with scenarios, test_tabs {
  play(() => {
    (row, awa) = (add_row(head_mason()), surveyor("Awa"))
    tab = open_sheet(awa, row, 2)
    tab.set_network(:lost_reply(1), only: "arrivals/report")
    inspect(tab, 1, ["Cracks: Severe"])
    tab.set_network(:offline)
    expect read_reports(awa, row) == ["Awa on 1 A / 2 B from 2 B: 16"]
    for step in [label("Discard", 2, 1), "Discard it"] { tab.click(step) }
    inspect(tab, 1, ["Damp: Slight"])
    regain_signal(tab)
    expect read_reports(awa, row) == ["Awa on 1 A / 2 B from 2 B: 1"]
    expect wall_of(awa, row, 1).far.findings == damp(:slight)
  })
}

test "she's told if what she discarded had arrived, and has to stay" with scenarios, test_tabs {
  play(() => {
    (row, awa) = (add_row(head_mason()), surveyor("Awa"))
    tab = send_in_doubt(awa, row, :lost_reply(1))
    _ = report(surveyor("Sidi"), row.wall(1), :near, no_damage)
    for step in [label("Discard", 1, 2), "Discard it"] { tab.click(step) }
    tab.set_network(:ok)
    wait(1m)
    expect tab.has_text(css("body"), "had already reached the server, and it stays")
    expect reports_on(awa, row.wall(1), :near).size == 2
  })
}

test "a change isn't lost if the report goes while its form is open" with scenarios, test_tabs {
  play(() => {
    (row, awa) = (add_row(head_mason()), surveyor("Awa"))
    tab = set_out(awa, row)
    open_house(tab, row, 1)
    inspect(tab, 2, ["Cracks: Slight"])
    for step in [label("Change", 1, 2), "Cracks: Severe"] { tab.click(step) }
    regain_signal(tab)
    wait(10s)
    tab.click("Save report")
    expect tab.texts(css(".report li")) == ["Severe cracks in the middle"]
      and unsent_note(tab) == ""
  })
}
