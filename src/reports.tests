import tasks
import test_tabs { css }
import server/scenarios { anonymous, kill, start, wait }
import ../share/findings { no_damage }
import ./helpers/changes {
  amend, choose, cracked, face_of, first_job, mark_first, press_of, report, take_back,
}
import ./helpers/readings { first_wall, reports_on }
import ./helpers/tabs { begin_report }
import ./helpers/team { head_mason, surveyor }
import ./helpers/town { add_row, add_street }
import ./main { play }
import ./repairs
import ./rows { Side }
import ./walls

test "a wall is sound only while both its faces are reported free of damage" with scenarios {
  play(() => {
    (street, awa, sidi) = (add_street(head_mason()), surveyor("Awa"), surveyor("Sidi"))
    _ = report(awa, street.cisse_toure, :near, no_damage)
    _ = report(sidi, street.cisse_toure, :near, no_damage)
    expect first_wall(awa, street).verdict == :half_seen
    id = report(sidi, street.cisse_toure, :far, no_damage)
    expect first_wall(awa, street).verdict == :sound
    amend(sidi, id, no_damage, cracked(:slight))
    expect first_wall(awa, street).verdict == :one_side
    take_back(sidi, id, cracked(:slight))
    expect first_wall(awa, street).verdict == :half_seen
  })
}

test "nobody corrects or withdraws another's report, not even the head mason" with scenarios {
  play(() => {
    mason = head_mason()
    street = add_street(mason)
    id = report(surveyor("Awa"), street.cisse_toure, :near, cracked(:severe))
    for other in [surveyor("Sidi"), copy mason] {
      expect amend(other, id, cracked(:severe), no_damage) fails e and e.kind is :forbidden
      expect take_back(other, id, cracked(:severe)) fails e and e.kind is :forbidden
    }

    expect report(anonymous(), street.cisse_toure, :far, no_damage) fails e
      and e.kind is :signed_out
    expect first_wall(mason, street).near.findings == cracked(:severe)
  })
}

test "two reports on a face at once are both kept, and neither can be withdrawn" with scenarios {
  play(() => {
    (street, team) = (add_street(head_mason()), [surveyor("Awa"), surveyor("Sidi")])
    found = [cracked(:serious), no_damage]
    simulate(only: [], () => {
      ids = tasks.map_index(2, i => report(team[i], street.cisse_toure, :near, found[i]))
      expect take_back(team[0], ids[0], found[0]) fails e
        and e.message.contains("only the head mason")
      face = first_wall(team[0], street).near
      expect face.awaits_choice and face.findings == cracked(:serious)
    })
  })
}

test "a phone that's behind can't file again, or undo its owner's correction" with scenarios {
  play(() => {
    (street, awa) = (add_street(head_mason()), surveyor("Awa"))
    id = report(awa, street.cisse_toure, :near, no_damage)
    expect report(awa, street.cisse_toure, :near, no_damage) == id
    amend(awa, id, no_damage, cracked(:severe))
    expect report(awa, street.cisse_toure, :near, no_damage) fails e
      and e.message.contains("already reported")
    expect amend(awa, id, no_damage, cracked(:slight)) fails e and e.code == "changed_elsewhere"
    expect take_back(awa, id, no_damage) fails e and e.code == "changed_elsewhere"
  })
}

test "a report is saved once, through a crash, a retry and a restart" with scenarios {
  play(() => {
    street = add_street(head_mason())
    awa = surveyor("Awa")
    same_call = awa.with_header("idempotency-key", "first-report")
    filing = Server.reports.file(face_of(street.cisse_toure, :near), Observation {
      findings: cracked(:severe),
    })

    _ = simulate(() => same_call.post_call(filing))
    _ = same_call.send(filing)
    kill()
    start([])
    face = first_wall(awa, street).near
    expect face.findings == cracked(:severe) and not face.awaits_choice
  })
}

test "a wall that has a report stays, and one that's gone takes none" with scenarios {
  play(() => {
    mason = head_mason()
    street = add_street(mason)
    _ = report(mason, street.cisse_toure, each(:near, :far), no_damage)
    expect mason.send(Server.walls.remove(street.cisse_toure)) fails e
      and e.message.contains("has a report")
    mason.send(Server.walls.remove(street.maiga_lane))
    expect report(mason, street.maiga_lane, :near, no_damage) fails e and e.kind is :not_found
  })
}

// ## Through the page

test "a surveyor answers every question, corrects the report and withdraws it"
    with scenarios, test_tabs {
  play(() => {
    (street, awa) = (add_street(head_mason()), surveyor("Awa"))
    tab = awa.open_tab("/quarters/{street.quarter}")
    tab.click(css(".house-number", text: "2"))
    begin_report(tab, "1 Cissé", ["Cracks: Serious", "Cracks: Left", "Damp: None", "Save report"])
    expect tab.count(css(".field-error")) == 1 and first_wall(awa, street).verdict == :unseen

    for answer in ["Lean: Slight", "Away from me", "Save report"] { tab.click(answer) }
    expect tab.texts(css(".report li"))
      == ["Serious cracks on the left", "Slight lean away from this side"]
    expect tab.is_visible("1 of 2 faces inspected") and tab.is_visible("Half-told")
    expect first_wall(awa, street).near.findings is none

    tab.click("Correct: Wall shared with 1 Cissé")
    tab.type("Note", "It was only a shadow.")
    for answer in ["Cracks: None", "Lean: None", "Save report"] { tab.click(answer) }
    expect tab.texts(css(".report li")) == ["No damage"] and tab.is_visible("It was only a shadow.")

    tab.click("Withdraw: Wall shared with 1 Cissé")
    tab.click("Withdraw it")
    expect tab.is_visible("0 of 2 faces inspected")
  })
}

test "a report is filed once, whatever the network does" with scenarios, test_tabs {
  play(() => {
    street = add_street(head_mason())
    tab = surveyor("Awa").open_tab("/quarters/{street.quarter}/visits/{street.toure}")
    begin_report(tab, "1 Cissé", ["Cracks: None", "Damp: Severe", "Lean: None"])
    tab.set_network(each(:lost_request(1), :lost_reply(1), :repeat(5s)))
    tab.click("Save report")
    wait(45s)
    expect tab.texts(css(".report li")) == ["Severe damp all along"]
      and not tab.is_visible("Save report")
  })
}

test "answers that couldn't be sent go by themselves after a reload" with scenarios, test_tabs {
  play(() => {
    street = add_street(head_mason())
    tab = surveyor("Awa").open_tab("/quarters/{street.quarter}/visits/{street.toure}")
    tab.set_network(:offline)
    begin_report(tab, "1 Cissé", ["Cracks: None", "Damp: Severe", "Lean: None", "Save report"])
    wait(1m)
    tab.set_network(:ok)
    tab.reload()
    expect tab.texts(css(".report li")) == ["Severe damp all along"]
  })
}

test "a correction that couldn't be sent is still there after a reload" with scenarios, test_tabs {
  play(() => {
    (street, awa) = (add_street(head_mason()), surveyor("Awa"))
    _ = report(awa, street.cisse_toure, :far, cracked(:slight))
    tab = awa.open_tab("/quarters/{street.quarter}/visits/{street.toure}")
    tab.set_network(:offline)
    for step in ["Correct: Wall shared with 1 Cissé", "Cracks: Severe", "Save report"] {
      tab.click(step)
    }

    wait(1m)
    tab.set_network(:ok)
    tab.reload()
    for step in ["Correct: Wall shared with 1 Cissé", "Save report"] { tab.click(step) }
    expect tab.texts(css(".report li")) == ["Severe cracks in the middle"]
  })
}

test "a report that arrives while the form is open isn't overwritten" with scenarios, test_tabs {
  play(() => {
    (street, sidi) = (add_street(head_mason()), surveyor("Sidi"))
    tab = surveyor("Awa").open_tab("/quarters/{street.quarter}/visits/{street.toure}")
    begin_report(tab, "1 Cissé", ["Cracks: None", "Damp: None", "Lean: None"])
    _ = report(sidi, street.cisse_toure, :far, cracked(:severe))
    wait(15s)
    tab.click("Save report")
    expect tab.texts(css(".report li")) == ["Severe cracks in the middle", "No damage"]
    expect tab.count("Correct: Wall shared with 1 Cissé") == 1
    expect not tab.is_visible("Withdraw: Wall shared with 1 Cissé")
  })
}

test "both faces of a lane wall are on its house's sheet" with scenarios, test_tabs {
  play(() => {
    mason = head_mason()
    tab = mason.open_tab("/quarters/{add_street(mason).quarter}/register")
    tab.click("3 Maïga")
    expect tab.texts(css("h2"))
      == ["Wall shared with 2 Touré", "Inside of the east wall", "Outside of the east wall"]
  })
}

// ## A repair that fails

test "its author says that a wall is still damaged, and that answers just one repair"
    with scenarios, test_tabs {
  play(() => {
    (mason, awa, sidi) = (head_mason(), surveyor("Awa"), surveyor("Sidi"))
    row = add_row(mason)
    (sheet, button) = (row.at("/visits/{row.house(1)}"), "Still damaged: Wall shared with 2 B")
    _ = report(awa, row.wall(1), :near, cracked(:severe))
    tab = awa.open_tab(sheet)
    expect not tab.is_visible(button)
    mark_first(mason, row.quarter, true)
    for other in [sidi.open_tab(sheet), mason.open_tab(sheet)] {
      expect other.is_visible("Repaired on Mar 1, 2027") and not other.is_visible(button)
    }

    press = Server.reports.still_damaged(press_of(awa, row.wall(1)))
    for other in [copy sidi, copy mason] {
      expect other.send(press) fails e and e.kind is :forbidden
    }

    tab.reload()
    expect tab.is_visible("Repaired on Mar 1, 2027")
    tab.click(button)
    expect not tab.is_visible("Repaired on Mar 1, 2027") and not tab.is_visible(button)
    expect tab.texts(css(".report li")) == ["Severe cracks in the middle"]
    tab.click("Repairs")
    expect tab.is_visible("0 of 1 wall repaired")
    expect tab.texts(css(".severe a, .worry")) == ["1 A / 2 B", "Worry 16"]

    mark_first(mason, row.quarter, true)
    expect awa.send(press) fails e and e.code == "changed_elsewhere"
    tab.reload()
    expect tab.is_visible("1 of 1 wall repaired")
  })
}

test "a late press doesn't undo a later repair, even one of the same damage" with scenarios {
  play(() => {
    (mason, awa) = (head_mason(), surveyor("Awa"))
    street = add_street(mason)
    _ = report(awa, street.cisse_toure, :near, cracked(:severe))
    mark_first(mason, street.quarter, true)
    press = Server.reports.still_damaged(press_of(awa, street.cisse_toure))
    if each(true, false) {
      mark_first(mason, street.quarter, false)
      expect awa.send(press) fails e and e.message == "This wall isn't marked as repaired."
    } else {
      _ = report(mason, street.cisse_toure, :far, cracked(:slight))
    }

    mark_first(mason, street.quarter, true)
    expect awa.send(press) fails e and e.code == "changed_elsewhere"
    expect first_wall(awa, street).repaired_at is not none
  })
}

test "the author of damage that was set aside can reopen the choice, but only once" with scenarios {
  play(() => {
    (mason, awa, sidi) = (head_mason(), surveyor("Awa"), surveyor("Sidi"))
    street = add_street(mason)
    slight_id = report(mason, street.cisse_toure, :near, cracked(:slight))
    _ = report(awa, street.cisse_toure, :near, cracked(:severe))
    clean_id = report(sidi, street.cisse_toure, :near, no_damage)
    choose(mason, street.quarter, slight_id)
    mark_first(mason, street.quarter, true)

    seen = press_of(awa, street.cisse_toure)
    sidis = reports_on(sidi, street.cisse_toure, :near)
    expect sidis.all(it => it.repaired is none)
    made_up = Seen.of(RepairedReport { ..seen.value, report_id: clean_id })
    expect sidi.send(Server.reports.still_damaged(made_up)) fails e and e.kind is :invalid

    awa.send(Server.reports.still_damaged(seen))
    wall = first_wall(awa, street)
    expect wall.near.awaits_choice and wall.worry == 16 and wall.repaired_at is none

    // Her news is set aside again, so the same repair shows.
    choose(mason, street.quarter, slight_id)
    expect awa.send(Server.reports.still_damaged(seen)) fails e and e.code == "changed_elsewhere"
    expect first_wall(awa, street).repaired_at is not none
  })
}

test "when two presses race a new repair, either both count or the repair does" with scenarios {
  play(() => {
    (mason, team) = (head_mason(), [surveyor("Awa"), surveyor("Sidi")])
    street = add_street(mason)
    for i, side in Side.all {
      _ = report(team[i], street.cisse_toure, side, cracked(:severe))
    }

    mark_first(mason, street.quarter, true)
    presses = team.map(it => Server.reports.still_damaged(press_of(it, street.cisse_toure)))
    marking = Server.repairs.set_done(first_job(mason, street.quarter), true)
    simulate(only: [], () => {
      are_saved = tasks.map_index(3, i => {
        reply = if i < 2 { team[i].post_call(presses[i]) } else { mason.post_call(marking) }
        reply.status() < 300
      })

      expect are_saved[0] == are_saved[1] and are_saved[0] != are_saved[2]
      expect (first_wall(mason, street).repaired_at is not none) == are_saved[2]
    })
  })
}
