import test_tabs { css }
import server/scenarios { anonymous, wait }
import ../share/findings { no_damage }
import ./duplicates
import ./helpers/changes { amend, choose, cracked, first_dispute, first_job, report, take_back }
import ./helpers/readings { first_wall }
import ./helpers/team { head_mason, surveyor }
import ./helpers/town { add_quarter, add_street, day }
import ./main { play }
import ./repairs
import ./sheets
import ./walls

test "a head mason adds a quarter, moves its day and removes it" with scenarios, test_tabs {
  play(() => {
    tab = head_mason().open_tab("/")
    tab.click("Add a quarter")
    tab.type("Name", "Sankoré")
    for (typed, refusal) in [
      ("2027-02-28", "That day has already passed."),
      ("2029-01-01", "Choose a day this year or next."),
    ] {
      tab.type("Replastering day", typed)
      tab.click("Add quarter")
      expect tab.is_visible(refusal)
    }

    tab.type("Replastering day", "2027-04-10")
    tab.click("Add quarter")
    expect tab.is_visible("Replastering in 40 days, on April 10, 2027")

    tab.click("Manage")
    tab.click("Change the name or day")
    tab.type("Replastering day", "2028-03-01")
    tab.click("Save")
    expect tab.is_visible("This is the survey of 2027, so choose a day in that year.")
    tab.type("Replastering day", "2027-03-01")
    tab.click("Save")
    expect tab.is_visible("Replastering is today")

    tab.click("Manage")
    tab.click("Remove this quarter")
    tab.click("Remove")
    expect tab.address() == "/" and tab.count(css(".card")) == 0
  })
}

test "two quarters can't have the same name" with scenarios {
  play(() => {
    mason = head_mason()
    _ = add_quarter(mason)
    expect add_quarter(mason, " SANKORÉ") fails e and e.message.contains("already a quarter")
  })
}

test "a surveyor can only read the quarters, and a visitor can't do that"
    with scenarios, test_tabs {
  play(() => {
    (id, awa) = (add_quarter(head_mason()), surveyor("Awa"))
    details = awa.send(Server.quarters.one(id)).details
    expect add_quarter(awa, "Konofia") fails e and e.kind is :forbidden
    expect awa.send(Server.quarters.update(id, Edit.of(details, details))) fails e
      and e.kind is :forbidden
    expect awa.send(Server.quarters.remove(id, Seen.of(details))) fails e and e.kind is :forbidden
    expect anonymous().send(Server.quarters.list()) fails e and e.kind is :signed_out

    tab = awa.open_tab("/")
    expect not tab.is_visible("Add a quarter")
    tab.click("Sankoré")
    expect tab.is_visible("Overview") and not tab.is_visible("Manage")
  })
}

test "a new year starts every face afresh, and keeps the old one as it was"
    with scenarios, test_tabs {
  play(() => {
    (mason, awa) = (head_mason(), surveyor("Awa"))
    street = add_street(mason)
    report_id = report(awa, street.cisse_toure, :near, cracked(:serious))
    marking = Server.repairs.set_done(first_job(mason, street.quarter), true)
    details = mason.send(Server.quarters.one(street.quarter)).details
    expect mason.send(
      Server.quarters.open_next_survey(street.quarter, Seen.of(details), day("2028-04-08"))
    ) fails e and e.message == "The survey of 2027 stays open until its replastering day."

    sooner = QuarterDetails { ..details, replastering: day("2027-03-01") }
    _ = mason.send(Server.quarters.update(street.quarter, Edit.of(details, sooner)))
    wait(24h)
    opening = Server.quarters.open_next_survey(street.quarter, Seen.of(sooner), day("2028-04-08"))
    expect awa.send(opening) fails e and e.kind is :forbidden
    expect not awa.open_tab("/quarters/{street.quarter}").is_visible("Open the next survey")

    tab = mason.open_tab("/quarters/{street.quarter}")
    expect tab.is_visible("Replastering was on March 1, 2027")
    tab.click("Open the next survey")
    tab.type("Next replastering day", "2027-12-31")
    tab.click("Close 2027 and begin")
    expect tab.is_visible("Choose a day in a year after 2027.")
    tab.type("Next replastering day", "2028-04-08")
    tab.click("Close 2027 and begin")
    expect first_wall(awa, street).verdict == :unseen

    // These all come from screens that still show 2027.
    closed = "The survey of 2027 isn't open. This quarter is now surveyed for 2028."
    expect report(awa, street.cisse_toure, :far, no_damage) fails e and e.message == closed
    expect amend(awa, report_id, cracked(:serious), no_damage) fails e and e.message == closed
    expect take_back(awa, report_id, cracked(:serious)) fails e and e.message == closed
    expect mason.send(marking) fails e and e.message == closed
    expect mason.send(opening) fails e and e.code == "changed_elsewhere"

    tab.visit("/quarters/{street.quarter}/walls/{street.cisse_toure}")
    expect tab.texts(css(".list b, .list small, .list .badge")) == [
      "2027",
      "From 1 Cissé: Serious cracks in the middle",
      "From 2 Touré: Not inspected",
      "Half-told",
    ]
  })
}

test "a wall's history keeps its choice and its repair, which don't carry over" with scenarios {
  play(() => {
    (mason, awa) = (head_mason(), surveyor("Awa"))
    street = add_street(mason)
    kept_id = report(mason, street.cisse_toure, :near, cracked(:slight))
    other_id = report(awa, street.cisse_toure, :near, cracked(:severe))
    choose(mason, street.quarter, kept_id)
    mason.send(Server.repairs.set_done(first_job(mason, street.quarter), true))
    late_calls = [
      Server.duplicates.choose(first_dispute(mason, street.quarter), other_id),
      Server.repairs.set_done(first_job(mason, street.quarter), false),
    ]

    as_left = first_wall(mason, street)
    expect as_left.worry == 1 and as_left.repaired_at is not none

    details = mason.send(Server.quarters.one(street.quarter)).details
    today = QuarterDetails { ..details, replastering: day("2027-03-01") }
    _ = mason.send(Server.quarters.update(street.quarter, Edit.of(details, today)))
    mason.send(Server.quarters.open_next_survey(street.quarter, Seen.of(today), day("2028-04-08")))
    for call in late_calls {
      expect mason.send(call) fails e and e.message.starts_with("The survey of 2027 isn't open.")
    }

    // The history is still there if the wall is removed by mistake, and listed again.
    mason.send(Server.walls.remove(street.cisse_toure))
    sheet = mason.send(
      Server.sheets.of_wall(mason.send(Server.walls.add(street.toure, :house(street.cisse))))
    )
    expect sheet.earlier == [as_left]
    expect sheet.near.wall.verdict == :unseen and sheet.near.wall.repaired_at is none
  })
}

test "the first screen counts each quarter's walls, and folds archived ones away"
    with scenarios, test_tabs {
  play(() => {
    (mason, awa) = (head_mason(), surveyor("Awa"))
    (street, _) = (add_street(mason), add_street(mason, "Konofia"))
    _ = report(awa, street.cisse_toure, :near, cracked(:serious))
    expect awa.send(Server.quarters.set_archived(street.quarter, true)) fails e
      and e.kind is :forbidden
    tab = mason.open_tab("/")
    expect tab.texts(css(".tallies li"))
      == ["Half-told (1)", "Not inspected (2)", "Not inspected (3)"]

    for step in ["Sankoré", "Manage", "Archive this quarter"] { tab.click(step) }
    expect tab.is_visible("Konofia") and not tab.is_visible("Sankoré")
    for step in ["Archived (1)", "Sankoré", "Manage", "Take out of the archive"] { tab.click(step) }
    expect tab.is_visible("Sankoré") and not tab.is_visible("Archived (1)")
  })
}

test "opening a survey whose replastering is today doesn't offer to close that one too"
    with scenarios, test_tabs {
  play(() => {
    id = add_quarter(head_mason())
    wait(24h * 366)
    tab = head_mason().open_tab("/quarters/{id}")
    tab.click("Open the next survey")
    tab.type("Next replastering day", "2028-03-01")
    tab.click("Close 2027 and begin")
    expect tab.is_visible("Replastering is today") and not tab.is_visible("Close 2028 and begin")
  })
}

test "the form to close a year goes with that year, whoever closes it and for whichever day"
    with scenarios, test_tabs {
  play(() => {
    id = add_quarter(head_mason())
    wait(24h * 366)
    mason = head_mason()
    tab = mason.open_tab("/quarters/{id}")
    tab.click("Open the next survey")

    // These are the first and the last days that are allowed, and those around a change of year.
    next = each("2028-03-01", "2028-03-02", "2028-12-31", "2029-01-01", "2029-12-31")
    if each(true, false) {
      seen = Seen.of(mason.send(Server.quarters.one(id)).details)
      mason.send(Server.quarters.open_next_survey(id, seen, day(next)))
    } else {
      tab.type("Next replastering day", next)
      tab.click("Close 2027 and begin")
    }

    wait(15s)
    expect mason.send(Server.quarters.one(id)).details.replastering == day(next)
    expect tab.count(css("dialog")) == 0
  })
}
