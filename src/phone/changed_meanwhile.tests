// What becomes of a report when the quarter has changed while it waited on a phone.
import test_tabs { css }
import server/scenarios { becomes_true, wait }
import ../helpers/changes { amend, cracked, damp, mark_first, report }
import ../helpers/readings { read_repairs, reports_on, wall_of }
import ../helpers/tabs {
  inspect, label, open_house, read_visits, regain_signal, set_out, unsent_note,
}
import ../helpers/team { head_mason, surveyor }
import ../helpers/town { add_row, replaster_today }
import ../main { play }
import ../repairs
import ../sheets
import ../walls

test "a report that arrives after a repair puts the wall back, and shows both its days"
    with scenarios, test_tabs {
  play(() => {
    (mason, awa) = (head_mason(), surveyor("Awa"))
    row = add_row(mason)
    _ = report(surveyor("Sidi"), row.wall(1), :near, cracked(:serious))
    tab = set_out(awa, row)
    open_house(tab, row, 2)
    inspect(tab, 1, ["Cracks: Severe"])
    tab.close()
    wait(24h)
    mark_first(mason, row.quarter, true)
    wait(24h)

    later = awa.open_tab(row.at("/visits/{row.house(2)}"))
    regain_signal(later)
    expect later.is_visible("Written on Mar 1, 2027, and arrived on Mar 3, 2027")
    later.click("Repairs")
    expect later.is_visible("0 of 1 wall repaired")
    expect later.texts(css(".severe a, .verdict, .worry"))
      == ["1 A / 2 B", "Damaged on both sides", "Worry 20"]
  })
}

test "refused reports stay with their reasons, hold up nothing, and are hers to deal with"
    with scenarios, test_tabs {
  play(() => {
    (mason, awa) = (head_mason(), surveyor("Awa"))
    row = add_row(mason)
    tab = set_out(awa, row)
    for house in [1, 3, 5] {
      open_house(tab, row, house)
      inspect(tab, house + 1, ["Cracks: Serious"])
    }

    mason.send(Server.walls.remove(row.wall(1)))
    _ = report(awa, row.wall(3), :near, damp(:slight))
    regain_signal(tab, still_unsent: "2 reports unsent · 2 not accepted")
    wait(5m)
    expect read_repairs(mason, row) == ["5 E / 6 F: 4", "3 C / 4 D: 1"]
    tab.set_network(:offline)
    expect read_visits(tab) == "6 (worry 4), 4 (worry 1), 7, 2, 3, 5, 8"
    tab.set_network(:ok)

    tab.visit("/unsent")
    expect tab.texts(css(".unsent .badge, .refusal, .unsent li, .other")) == [
      "Not accepted",
      "That wall isn't listed. It may have been removed.",
      "Serious cracks in the middle",
      "Not accepted",
      "You already have a different report on this face.",
      "Serious cracks in the middle",
      "Your other report: Slight damp all along",
    ]

    expect not tab.is_visible(label("Begin a report for 2027", 1, 2))
    tab.click(label("Send as a correction", 3, 4))
    expect reports_on(awa, row.wall(3), :near).size == 1 and wall_of(awa, row, 3).worry == 4
    for step in [label("Discard", 1, 2), "Discard it"] { tab.click(step) }
    expect tab.is_visible("Nothing is unsent.")
  })
}

test "a report isn't sent as a correction of something that she hasn't seen"
    with scenarios, test_tabs {
  play(() => {
    (row, awa) = (add_row(head_mason()), surveyor("Awa"))
    tab = set_out(awa, row)
    open_house(tab, row, 1)
    inspect(tab, 2, ["Cracks: Serious"])
    id = report(awa, row.wall(1), :near, cracked(:slight))
    regain_signal(tab, still_unsent: "1 report unsent · 1 not accepted")
    tab.visit("/unsent")
    wait(5s)
    amend(awa, id, cracked(:slight), cracked(:severe))
    tab.click(label("Send as a correction", 1, 2))
    wait(5s)
    expect wall_of(awa, row, 1).worry == 16
    expect tab.texts(css(".other")) == ["Your other report: Severe cracks in the middle"]
  })
}

test "a report whose year has closed can begin the open year's" with scenarios, test_tabs {
  play(() => {
    (row, awa) = (add_row(head_mason()), surveyor("Awa"))
    tab = set_out(awa, row)
    open_house(tab, row, 1)
    inspect(tab, 2, ["Cracks: Severe"])

    mason = head_mason()
    _ = replaster_today(mason, row.quarter)
    masons = mason.open_tab(row.at(""))
    masons.click("Open the next survey")
    expect masons.has_text(css("dialog"), "still on surveyors' phones will be refused")
    masons.type("Next replastering day", "2028-04-08")
    masons.click("Close 2027 and begin")

    regain_signal(tab, still_unsent: "1 report unsent · 1 not accepted")
    tab.click("1 report unsent · 1 not accepted")
    expect tab.texts(css(".refusal"))
      == ["The survey of 2027 isn't open. This quarter is now surveyed for 2028."]
    sheet = mason.send(Server.sheets.of_wall(row.wall(1)))
    expect sheet.near.reports.is_empty() and sheet.earlier.is_empty()

    wait(2s)
    tab.click(label("Begin a report for 2028", 1, 2))
    expect tab.is_checked("Cracks: Severe") and read_repairs(mason, row).is_empty()
    tab.click("Save report")
    expect tab.is_visible("Nothing is unsent.") and read_repairs(mason, row) == ["1 A / 2 B: 16"]
    expect mason.send(Server.repairs.list(row.quarter))[0].due.near.carried_from is none
  })
}

test "a delayed copy from her phone changes nothing that she has done since"
    with scenarios, test_tabs {
  play(() => {
    (row, awa, is_withdrawn) = (add_row(head_mason()), surveyor("Awa"), each(true, false))
    tab = set_out(awa, row, "/visits/{row.house(1)}")
    inspect(tab, 2, ["Damp: Serious"])
    tab.set_network(:repeat(2m))
    expect becomes_true(1m, () => unsent_note(tab) == "")
    wait(10s)
    steps: List<Str> = if is_withdrawn {
      ["Withdraw: Wall shared with 2 B", "Withdraw it"]
    } else {
      ["Correct: Wall shared with 2 B", "Damp: Slight", "Save report"]
    }

    for step in steps { tab.click(step) }
    wait(3m)
    expect wall_of(awa, row, 1).worry == (if is_withdrawn { 0 } else { 1 })
      and unsent_note(tab) == ""
    if is_withdrawn {
      expect tab.is_visible("Not inspected")
      inspect(tab, 2, ["Damp: Serious"])
      expect wall_of(awa, row, 1).worry == 4
    }
  })
}
