import tasks
import test_tabs { css }
import server/scenarios { anonymous, becomes_true }
import ../share/findings { Findings, no_damage }
import ./duplicates
import ./helpers/changes { amend, cracked, damp, first_dispute, first_job, report, take_back }
import ./helpers/readings { first_wall, spreadsheet }
import ./helpers/team { head_mason, surveyor }
import ./helpers/town { add_row, add_street }
import ./main { play }
import ./rows { Side }

test "each damaged wall is listed once, with damage on both sides first" with scenarios, test_tabs {
  play(() => {
    (street, awa, sidi) = (add_street(head_mason()), surveyor("Awa"), surveyor("Sidi"))
    tab = awa.open_tab("/quarters/{street.quarter}/repairs")
    expect tab.is_visible("No damage has been reported in this year's survey.")
    _ = report(awa, street.cisse_toure, :near, cracked(:serious))
    _ = report(awa, street.cisse_toure, :far, no_damage)
    _ = report(awa, street.maiga_lane, :far, cracked(:severe))
    _ = report(awa, street.toure_maiga, :near, cracked(:slight))
    _ = report(awa, street.toure_maiga, :far, cracked(:slight))
    _ = report(sidi, street.toure_maiga, :far, cracked(:slight))

    tab.reload()
    expect tab.texts(css("h2")) == ["2 Touré / 3 Maïga", "3 Maïga / east lane", "1 Cissé / 2 Touré"]
    expect tab.texts(css(".severe a")) == ["3 Maïga / east lane"]
    expect tab.texts(css(".worry")) == ["Worry 2", "Worry 16", "Worry 4"]
    expect tab.texts(css(".verdict"))
      == ["Damaged on both sides", "Half-told", "Damaged on one side"]
    expect tab.texts(css(".repair:nth-child(2) .findings"))
      == ["Not inspected", "Severe cracks in the middle"]
    expect tab.texts(css(".face-summary .badge")) == ["Duplicates to settle"]

    expect awa.get("/repair-lists/{street.quarter}").body.lines()[1..] == [
      "2 Touré,Slight cracks in the middle,3 Maïga,Slight cracks in the middle,Damaged on both sides,2,,",
      "3 Maïga,Not inspected,east lane,Severe cracks in the middle,Half-told,16,,Severe",
      "1 Cissé,Serious cracks in the middle,2 Touré,No damage,Damaged on one side,4,,",
    ]
    expect anonymous().get("/repair-lists/{street.quarter}").status() == 401
  })
}

test "a repair doesn't make a wall sound, and new damage undoes it" with scenarios, test_tabs {
  play(() => {
    (mason, awa) = (head_mason(), surveyor("Awa"))
    street = add_street(mason)
    _ = report(awa, street.cisse_toure, :near, cracked(:serious))
    tab = mason.open_tab("/quarters/{street.quarter}/repairs")
    tab.click("Mark repaired: 1 Cissé / 2 Touré")
    expect tab.is_visible("1 of 1 wall repaired") and tab.is_visible("Repaired on Mar 1, 2027")
    tab.click("Not repaired: 1 Cissé / 2 Touré")
    expect tab.is_visible("0 of 1 wall repaired")
    tab.click("Mark repaired: 1 Cissé / 2 Touré")

    id = report(awa, street.cisse_toure, :far, no_damage)
    wall = first_wall(awa, street)
    expect wall.verdict == :one_side and wall.repaired_at is not none
    amend(awa, id, no_damage, cracked(:slight))
    expect becomes_true(15s, () => tab.is_visible("0 of 1 wall repaired"))
  })
}

test "only a head mason marks a repair, and only of damage that they've seen"
    with scenarios, test_tabs {
  play(() => {
    (mason, awa) = (head_mason(), surveyor("Awa"))
    street = add_street(mason)
    _ = report(awa, street.cisse_toure, :near, cracked(:slight))
    marking = Server.repairs.set_done(first_job(mason, street.quarter), true)
    expect awa.send(marking) fails e and e.kind is :forbidden
    expect not awa.open_tab("/quarters/{street.quarter}/repairs")
      .is_visible("Mark repaired: 1 Cissé / 2 Touré")
    _ = report(awa, street.cisse_toure, :far, cracked(:severe))
    expect mason.send(marking) fails e and e.message.starts_with("There's news about this wall.")
  })
}

test "a repaired wall is no longer urged, and the spreadsheet has its date"
    with scenarios, test_tabs {
  play(() => {
    mason = head_mason()
    street = add_street(mason)
    _ = report(mason, street.cisse_toure, :near, cracked(:severe))
    _ = report(mason, street.maiga_lane, :near, cracked(:severe))
    tab = mason.open_tab("/quarters/{street.quarter}/repairs")
    tab.click("Mark repaired: 1 Cissé / 2 Touré")
    expect tab.texts(css(".severe a")) == ["3 Maïga / east lane"]
    expect mason.get(tab.attribute("Spreadsheet", "href") else "").body
      .lines()[1]
      .ends_with(",16,2027-03-01,")
    tab.click("Overview")
    expect tab.texts(css(".list a")) == ["3 Maïga / east lane"]
  })
}

test "news of severe damage of any kind puts a repaired wall in the warning"
    with scenarios, test_tabs {
  play(() => {
    mason = head_mason()
    street = add_street(mason)
    _ = report(mason, street.cisse_toure, :near, cracked(:slight))
    mason.send(Server.repairs.set_done(first_job(mason, street.quarter), true))
    (side, news) = each(
      (Side.near, cracked(:severe)),
      (Side.near, damp(:severe)),
      (Side.far, Findings { ..no_damage, lean: :severe }),
    )

    _ = report(surveyor("Awa"), street.cisse_toure, side, news)
    tab = mason.open_tab("/quarters/{street.quarter}/repairs")
    expect tab.texts(css(".severe a")) == ["1 Cissé / 2 Touré"]
    expect tab.is_visible("0 of 1 wall repaired")
  })
}

test "a severe report counts, even if it lands during a choice and a repair" with scenarios {
  play(() => {
    (mason, awa, sidi) = (head_mason(), surveyor("Awa"), surveyor("Sidi"))
    street = add_street(mason)
    slight_id = report(mason, street.cisse_toure, :near, cracked(:slight))
    _ = report(awa, street.cisse_toure, :near, no_damage)
    decisions = [
      Server.duplicates.choose(first_dispute(mason, street.quarter), slight_id),
      Server.repairs.set_done(first_job(mason, street.quarter), true),
    ]

    simulate(only: [], () => {
      _ = tasks.map_index(3, i => {
        if decisions.get(i) is some(decision) {
          mason.send(decision) catch e { expect e.code == "changed_elsewhere" }
        } else {
          _ = report(sidi, street.cisse_toure, :near, cracked(:severe))
        }
      })

      wall = first_wall(mason, street)
      expect wall.worry == 16 and wall.near.awaits_choice and wall.repaired_at is none
    })
  })
}

test "a repair's date goes when the damage is withdrawn" with scenarios, test_tabs {
  play(() => {
    (mason, awa, sidi) = (head_mason(), surveyor("Awa"), surveyor("Sidi"))
    row = add_row(mason)
    id = report(awa, row.wall(1), :near, cracked(:severe))
    tab = mason.open_tab(row.at("/repairs"))
    tab.click("Mark repaired: 1 A / 2 B")
    take_back(awa, id, cracked(:severe))

    for verdict in ["Not inspected", "Sound"] {
      for screen in ["", "/repairs", "/visits/{row.house(1)}", "/walls/{row.wall(1)}"] {
        tab.visit(row.at(screen))
        expect not tab.screen().contains("Repaired on")
      }

      expect tab.texts(css(".summary .badge")) == [verdict]
      for side in Side.all { _ = report(sidi, row.wall(1), side, no_damage) }
    }
  })
}

test "the overview and the spreadsheet warn of a severe wall that hairlines push down the list"
    with scenarios, test_tabs {
  play(() => {
    mason = head_mason()
    row = add_row(mason)
    for number in 4..=7 {
      for side in Side.all { _ = report(mason, row.wall(number), side, cracked(:slight)) }
    }

    _ = report(mason, row.wall(1), :near, Findings { ..no_damage, lean: :severe })
    tab = mason.open_tab(row.at(""))
    expect tab.texts(css(".severe a")) == ["1 A / 2 B"]
    expect tab.texts(css(".list a")) == ["4 D / 5 E", "5 E / 6 F", "6 F / 7 G", "7 G / 8 H"]
    sheet = spreadsheet(mason, row.quarter)
    expect sheet.map(cells => cells[7]) == ["Warning", "", "", "", "", "Severe"]
    expect sheet[5][1..]
      == ["Severe lean toward this side", "2 B", "Not inspected", "Half-told", "16", "", "Severe"]

    for step in ["Repairs", "Mark repaired: 1 A / 2 B", "Overview"] { tab.click(step) }
    expect tab.is_visible("Repair first") and tab.count(css(".severe")) == 0
    expect spreadsheet(mason, row.quarter)[5][5..] == ["16", "2027-03-01", ""]
  })
}
