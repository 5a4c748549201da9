// Moving a report, through the page.
import calls
import test_tabs { BrowserTab, css }
import server/scenarios { becomes_true, wait }
import ../../share/findings { no_damage }
import ../helpers/changes { amend, choose, cracked, damp, move_to, picture, report }
import ../helpers/readings { photo_counts, read_repairs, read_reports, reports_on }
import ../helpers/tabs {
  add_photo, inspect, open_house, open_sheet, pick_move, read_visits, regain_signal, set_out,
  unsent_note,
}
import ../helpers/team { head_mason, surveyor }
import ../helpers/town { add_house, add_row, add_street, close_year_today, name_of }
import ../main { play }
import ../photos
import ../rows { Side }
import ../sheets
import ../walls

fn refusal_in(tab: BrowserTab) -> Text { tab.texts(css("dialog .form-error")).join("") }

test "she moves a report with its note and photo, and every screen follows"
    with scenarios, test_tabs {
  set_time_limit(2m)
  play(() => {
    (row, awa) = (add_row(head_mason()), surveyor("Awa"))
    tab = open_sheet(awa, row, 2)
    tab.click("Inspect: Wall shared with 1 A")
    tab.type("Note", "Behind the bed.")
    for step in ["Cracks: Severe", "Cracks: Left", "Damp: None", "Lean: None", "Save report"] {
      tab.click(step)
    }

    add_photo(tab, "Photo 1")
    tab.click("Move: Wall shared with 1 A")
    expect tab.value("House") == row.house(2) and tab.is_disabled("To: Wall shared with 1 A")
    tab.click("To: Wall shared with 3 C")
    expect tab.texts(css(".route"))
      == ["From: 2 B, Wall shared with 1 A", "To: 2 B, Wall shared with 3 C"]
    expect read_repairs(awa, row) == ["1 A / 2 B: 16"]

    tab.click("Move report")
    expect tab.is_visible("Your report is moved to 2 B, Wall shared with 3 C.")
    expect tab.texts(css(".verdict, .report li, .report q"))
      == ["Not inspected", "Half-told", "Severe cracks on the left", "Behind the bed."]
    tab.click("Photo 1")
    expect awa.get(tab.attribute(css("dialog img"), "src") else "").status() == 200
    tab.click("Close")

    tab.click("Repairs")
    expect tab.texts(css(".severe a, .repair h2, .verdict, .worry"))
      == ["2 B / 3 C", "2 B / 3 C", "Half-told", "Worry 16"]
    wait(2s)
    tab.set_network(each(:ok, :offline))
    expect read_visits(tab) == "3 (worry 16), 4, 5, 6, 7, 1, 2, 8"
    tab.click("Survey 3 C")
    expect tab.texts(css(".hint"))
      == ["On the other side, as you face the wall: Severe cracks on the right"]
  })
}

test "she picks another house, and one of its faces as its sheet names them"
    with scenarios, test_tabs {
  play(() => {
    (mason, awa) = (head_mason(), surveyor("Awa"))
    (street, _) = (add_street(mason), add_street(mason, "Konofia"))
    _ = report(awa, street.cisse_toure, :near, cracked(:slight))
    _ = report(mason, street.maiga_lane, :near, no_damage)
    tab = awa.open_tab("/quarters/{street.quarter}/visits/{street.cisse}")
    tab.click("Move: Wall shared with 2 Touré")
    tab.type("House", "3 Maïga")
    tab.click("To: Inside of the east wall")
    if each(true, false) { tab.press("escape") } else { tab.reload() }
    tab.click("Move: Wall shared with 2 Touré")
    expect tab.value("House") == street.cisse and tab.count(css("dialog input:checked")) == 0
    expect tab.texts(css("dialog option")) == ["1 Cissé", "2 Touré", "3 Maïga"]
    tab.type("House", "2 Touré")
    tab.click("To: Wall shared with 1 Cissé")

    // Her first pick mustn't be confirmed under another house's name.
    tab.type("House", "3 Maïga")
    tab.click("Move report")
    expect refusal_in(tab) == "Choose a face to move it to."
    expect tab.texts(css(".targets label"))
      == ["Wall shared with 2 Touré", "Inside of the east wall", "Outside of the east wall"]

    tab.click("To: Inside of the east wall")
    expect tab.has_text(css("dialog"), "Yours will be a duplicate")
    tab.click("To: Outside of the east wall")
    expect not tab.has_text(css("dialog"), "Yours will be a duplicate")
    tab.click("Move report")
    expect tab.is_visible("0 of 1 face inspected")
    expect awa.send(Server.sheets.of_wall(street.maiga_lane)).far.face.findings == cracked(:slight)
  })
}

test "only her own reports have the button, and neither moves onto the other, or with no signal"
    with scenarios, test_tabs {
  play(() => {
    (mason, awa) = (head_mason(), surveyor("Awa"))
    row = add_row(mason)
    _ = report(awa, row.wall(1), :far, cracked(:slight))
    _ = report(awa, row.wall(2), :near, damp(:serious))
    for other in [surveyor("Sidi"), copy mason] {
      expect open_sheet(other, row, 2).count(css(".report button")) == 0
    }

    tab = open_sheet(awa, row, 2)
    for (neighbor, new_neighbor) in [(1, 3), (3, 1)] {
      pick_move(tab, neighbor, 2, new_neighbor)
      tab.click("Move report")
      expect refusal_in(tab) == "You already have a report on that face."
      tab.click("Cancel")
    }

    tab.set_network(:offline)
    tab.click("Move: Wall shared with 1 A")
    expect tab.is_visible("Moving needs a connection, and there's no signal.")
    tab.set_network(:ok)
    wait(1m)
    expect read_reports(awa, row)
      == ["Awa on 1 A / 2 B from 2 B: 1", "Awa on 2 B / 3 C from 2 B: 4"]
  })
}

test "she's told at once that a duplicate can't be moved, even if it was set aside"
    with scenarios, test_tabs {
  play(() => {
    (mason, awa) = (head_mason(), surveyor("Awa"))
    row = add_row(mason)
    sidis = report(surveyor("Sidi"), row.wall(5), :far, cracked(:serious))
    _ = report(awa, row.wall(5), :far, cracked(:slight))
    if each(false, true) { choose(mason, row.quarter, sidis) }

    before = awa.send(Server.sheets.of_wall(row.wall(5)))
    tab = open_sheet(awa, row, 6)
    tab.click("Move: Wall shared with 5 E")
    expect tab.is_visible(
      "Someone else has also reported on “Wall shared with 5 E”, so your report can't be moved. Only a head mason chooses between duplicates."
    )
    expect not tab.is_visible("Move report")
    expect awa.send(Server.sheets.of_wall(row.wall(5))) == before
  })
}

table Mishap   | reason: Str {
  wall_removed | "That wall isn't listed. It may have been removed."
  year_closed  | "The survey of 2027 isn't open. This quarter is now surveyed for 2028."
  duplicated   | "Someone else has also reported on “Wall shared with 2 B”, so your report can't be moved. Only a head mason chooses between duplicates."
  corrected    | "This report has been corrected or moved meanwhile. Cancel, and look at it again."
  signal_lost  | "Moving needs a connection, and there's no signal."
}

test "she's told why, if something stops the move while its form is open"
    with scenarios, test_tabs {
  play(() => {
    (mason, awa, mishap) = (head_mason(), surveyor("Awa"), each(Mishap.all))
    row = add_row(mason)
    id = report(awa, row.wall(1), :near, cracked(:serious))
    tab = open_sheet(awa, row, 1)
    pick_move(tab, 2, 5, 6)
    match mishap {
      :wall_removed => mason.send(Server.walls.remove(row.wall(5)))
      :year_closed => close_year_today(mason, row.quarter)
      :duplicated => _ = report(mason, row.wall(1), :near, no_damage)
      :corrected => amend(awa, id, cracked(:serious), damp(:serious))
      :signal_lost => tab.set_network(:offline)
    }

    wait(10s)
    tab.click("Move report")
    expect refusal_in(tab) == mishap.reason and read_repairs(mason, row) == ["1 A / 2 B: 4"]
  })
}

test "nothing is moved to a face while her report on it is waiting to send"
    with scenarios, test_tabs {
  play(() => {
    (row, awa) = (add_row(head_mason()), surveyor("Awa"))
    _ = report(awa, row.wall(1), :far, cracked(:slight))
    tab = open_sheet(awa, row, 2)
    tab.set_network(:late_request(15s), only: "arrivals/report")
    inspect(tab, 3, ["Damp: Serious"])
    expect tab.is_visible("Waiting to send") and not tab.is_visible("Move: Wall shared with 3 C")
    pick_move(tab, 1, 2, 3)
    tab.click("Move report")
    expect refusal_in(tab) == "You already have a report on that face, which is waiting to send."
    expect becomes_true(1m, () => unsent_note(tab) == "")
    expect read_reports(awa, row)
      == ["Awa on 1 A / 2 B from 2 B: 1", "Awa on 2 B / 3 C from 2 B: 4"]
  })
}

test "a waiting report can be moved once the phone knows that it has arrived"
    with scenarios, test_tabs {
  play(() => {
    (row, awa) = (add_row(head_mason()), surveyor("Awa"))
    tab = open_sheet(awa, row, 2)
    tab.set_network(:late_reply(15s), only: "arrivals/report")
    inspect(tab, 3, ["Damp: Serious"])
    wait(5s)
    expect tab.is_visible("Waiting to send") and not tab.is_visible("Move: Wall shared with 3 C")
    expect becomes_true(1m, () => unsent_note(tab) == "")
    pick_move(tab, 3, 3, 2)
    tab.click("Move report")
    expect read_reports(awa, row) == ["Awa on 2 B / 3 C from 3 C: 4"]
  })
}

test "a report isn't moved while another of hers is waiting on its face" with scenarios, test_tabs {
  play(() => {
    (row, awa) = (add_row(head_mason()), surveyor("Awa"))
    tab = open_sheet(awa, row, 2)
    tab.set_network(:late_request(15s), only: "arrivals/report")
    inspect(tab, 3, ["Damp: Serious"])
    _ = report(awa, row.wall(2), :near, cracked(:slight))
    wait(5s)
    tab.click("Move: Wall shared with 3 C")
    expect tab.is_visible("Your report is waiting to send. It can be moved once it has arrived.")
    expect becomes_true(1m, () => unsent_note(tab) == "1 report unsent · 1 not accepted")
  })
}

test "delayed copies of a report and its first move don't undo its second"
    with scenarios, test_tabs {
  play(() => {
    (row, awa) = (add_row(head_mason()), surveyor("Awa"))
    tab = open_sheet(awa, row, 2)
    tab.set_network(:repeat(2m), only: "arrivals/report")
    inspect(tab, 1, ["Cracks: Serious"])
    expect becomes_true(10s, () => unsent_note(tab) == "")
    pick_move(tab, 1, 2, 3)
    tab.set_network(each(:repeat(2m), :lost_reply(1)), only: "reports/move")
    tab.click("Move report")
    expect becomes_true(30s, () => not tab.is_visible("Move report"))
    pick_move(tab, 3, 3, 4)
    tab.click("Move report")
    wait(5m)
    expect read_reports(awa, row) == ["Awa on 3 C / 4 D from 3 C: 4"] and unsent_note(tab) == ""
  })
}

test "the form fits a phone, even with the longest names" with scenarios, test_tabs {
  play(() => {
    mason = head_mason()
    street = add_street(mason)
    house_id = add_house(mason, street.quarter, 4, "M".repeat(60))
    _ = mason.send(Server.walls.add(street.maiga, :house(house_id)))
    _ = report(mason, street.maiga_lane, :near, no_damage)
    tab = mason.open_tab("/quarters/{street.quarter}/visits/{street.maiga}")
    tab.resize(360, 740)
    tab.click("Move: Inside of the east wall")
    tab.click("To: Wall shared with 4 {"M".repeat(60)}")
    expect not tab.overflows_horizontally(css("dialog"))
  })
}

// ## Photos that are waiting

test "waiting photos go with a moved report, and count toward its four" with scenarios, test_tabs {
  set_time_limit(3m)
  play(() => {
    (row, awa) = (add_row(head_mason()), surveyor("Awa"))
    tab = set_out(awa, row, "/visits/{row.house(1)}")

    // The first names the report by the phone's id, and the second by the server's.
    inspect(tab, 2, ["Cracks: Severe"])
    add_photo(tab, "1 report and 1 photo unsent")
    tab.set_network(:ok)
    tab.set_network(:late_request(3m), only: "arrivals/photo")
    expect becomes_true(1m, () => unsent_note(tab) == "1 photo unsent")
    add_photo(tab, "2 photos unsent")
    id = copy reports_on(awa, row.wall(1), :near)[0].id
    for _ in 0..2 { awa.send(Server.photos.add(id, picture())) }

    (is_from_this_phone, side) = each((true, Side.near), (false, Side.far))
    (house, neighbor) = if side is :near { (3, 4) } else { (4, 3) }
    if is_from_this_phone {
      pick_move(tab, 2, house, neighbor)
      tab.click("Move report")
    } else {
      move_to(awa, id, row.wall(3), side)
    }

    expect becomes_true(10s, () => tab.count(css(".unsent-photo")) == 0)
    tab.set_network(:offline)
    tab.visit("/unsent")
    expect tab.texts(css("h2, h2 + p"))
      == [name_of(house), "Wall shared with {name_of(neighbor)} · 2027"]
    tab.click(name_of(house))
    expect tab.count(css(".unsent-photo")) == 2
    add_photo(tab, "A report can have up to 4 photos. Remove one first.")

    // The face that it left starts afresh.
    open_house(tab, row, 1)
    inspect(tab, 2, [])
    regain_signal(tab)
    wait(4m)
    wall = awa.send(Server.sheets.of_wall(row.wall(3)))
    expect (wall.near.reports + wall.far.reports).map(it => it.photo_ids.size) == [4]
    expect photo_counts(awa, row.wall(1), :near) == [0]
  })
}
