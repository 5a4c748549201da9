// Moving a report to another face, on the server. A row's wall 1 is "1/2", and its far face is the
// one in house 2. phone/move_form.tests goes through the page.
import calls { Seen }
import tasks
import test_tabs { css }
import server/scenarios { anonymous, kill, move_clock, start, wait }
import ../share/findings { no_damage }
import ./arrivals { Revision, SentReport }
import ./copies
import ./helpers/changes { amend, choose, cracked, damp, face_of, mark_first, move_to, report }
import ./helpers/deliveries { changed, deliver, deliver_photo, from_phone, photo_of }
import ./helpers/readings { read_repairs, read_reports, reports_on, visit_order, wall_of }
import ./helpers/team { head_mason, surveyor }
import ./helpers/town { add_row, add_street, close_year_today }
import ./main { play }
import ./repairs
import ./reports { MovingReport }
import ./rows { FaceId, Observation, Side }
import ./walls

test "a moved report is paired with the one on its new wall's other face" with scenarios {
  play(() => {
    (row, awa) = (add_row(head_mason()), surveyor("Awa"))
    _ = report(surveyor("Sidi"), row.wall(4), :near, cracked(:serious))
    move_to(awa, report(awa, row.wall(6), :near, damp(:slight)), row.wall(4), :far)
    kill()
    start([])
    expect wall_of(awa, row, 4).verdict == :both_sides and wall_of(awa, row, 4).worry == 5
    expect wall_of(awa, row, 6).verdict == :unseen
    expect visit_order(awa, row.quarter) == "2, 3, 6, 7, 1, 4, 5, 8"
  })
}

test "a report can move to the other face of its own wall" with scenarios {
  play(() => {
    (row, awa) = (add_row(head_mason()), surveyor("Awa"))
    id = report(awa, row.wall(1), :near, damp(:serious))
    expect visit_order(awa, row.quarter).starts_with("2 (worry 4), ")
    move_to(awa, id, row.wall(1), :far)
    expect wall_of(awa, row, 1).verdict == :half_told and wall_of(awa, row, 1).worry == 4
    expect visit_order(awa, row.quarter).starts_with("1 (worry 4), ")
  })
}

test "a moved report is dated as a correction is, and keeps its two days" with scenarios {
  play(() => {
    (row, awa) = (add_row(head_mason()), surveyor("Awa"))
    move_clock(24h)
    deliver(awa, from_phone(awa, row.wall(1), :near, cracked(:slight)))
    was = copy reports_on(awa, row.wall(1), :near)[0]
    move_clock(24h)
    move_to(awa, was.id, row.wall(2), :near)
    now = copy reports_on(awa, row.wall(2), :near)[0]
    expect now.saved_at - was.saved_at >= 24h and was.delay is not none and now.delay == was.delay
  })
}

test "damage that's moved to a repaired wall puts it back on the list" with scenarios {
  play(() => {
    (mason, awa) = (head_mason(), surveyor("Awa"))
    row = add_row(mason)
    _ = report(surveyor("Sidi"), row.wall(3), :near, cracked(:serious))
    mark_first(mason, row.quarter, true)
    move_to(awa, report(awa, row.wall(4), :near, damp(:slight)), row.wall(3), :far)
    expect read_repairs(awa, row) == ["3 C / 4 D: 5"] and wall_of(awa, row, 3).repaired_at is none
  })
}

test "a repair doesn't cover a report that has moved since, even within its wall" with scenarios {
  play(() => {
    (mason, awa) = (head_mason(), surveyor("Awa"))
    row = add_row(mason)
    id = report(awa, row.wall(1), :near, cracked(:severe))
    mark_first(mason, row.quarter, true)
    move_to(awa, id, row.wall(each(1, 2)), :far)
    expect wall_of(awa, row, 1).repaired_at is none
    move_to(awa, id, row.wall(1), :near, revision: 2)
    expect mason.send(Server.repairs.list(row.quarter)).map(it => it.is_in_warning) == [true]
  })
}

test "carried damage comes back when the report that cleared it is moved" with scenarios {
  play(() => {
    (mason, awa) = (head_mason(), surveyor("Awa"))
    row = add_row(mason)
    _ = report(awa, row.wall(1), :far, cracked(:severe))
    close_year_today(mason, row.quarter)
    from = FaceId { wall_id: row.wall(1), year: 2028, side: :far }
    report_id = awa.send(Server.reports.file(from, Observation { findings: no_damage }))
    expect read_repairs(awa, row).is_empty()

    to = FaceId { wall_id: row.wall(2), year: 2028, side: :near }
    awa.send(Server.reports.move(Seen.of(MovingReport { report_id, revision: 1 }), to))
    expect wall_of(awa, row, 2).verdict == :half_seen
    expect read_repairs(awa, row) == ["1 A / 2 B: 16"]
    listed = copy awa.send(Server.repairs.list(row.quarter))[0]
    expect listed.is_in_warning and listed.due.far.carried_from == 2027
  })
}

test "a moved report reopens a choice, and then stays, as any duplicate does" with scenarios {
  play(() => {
    (mason, awa) = (head_mason(), surveyor("Awa"))
    row = add_row(mason)
    id = report(awa, row.wall(2), :near, cracked(:severe))
    clean_id = report(mason, row.wall(1), :near, no_damage)
    _ = report(surveyor("Sidi"), row.wall(1), :near, damp(:slight))
    choose(mason, row.quarter, clean_id)
    move_to(awa, id, row.wall(1), :near)
    expect wall_of(awa, row, 1).near.awaits_choice and wall_of(awa, row, 1).worry == 17

    if each(true, false) { choose(mason, row.quarter, each(id, clean_id)) }
    expect move_to(awa, id, row.wall(2), :near, revision: 2) fails e
      and e.message.contains("only the head mason chooses")
    expect reports_on(awa, row.wall(1), :near).size == 3
  })
}

test "a move that's refused says why, and changes nothing" with scenarios {
  play(() => {
    (mason, awa) = (head_mason(), surveyor("Awa"))
    (row, elsewhere) = (add_row(mason), add_street(mason, "Konofia"))
    first = report(awa, row.wall(1), :far, cracked(:slight))
    second = report(awa, row.wall(2), :near, damp(:serious))
    mason.send(Server.walls.remove(row.wall(7)))
    before = awa.send(Server.copies.of_quarter(row.quarter))
    for (id, wall_id, side, reason) in [
      (first, row.wall(2), Side.near, "You already have a report on that face."),
      (second, row.wall(1), Side.far, "You already have a report on that face."),
      (first, row.wall(1), Side.far, "This report is already on that face."),
      (first, row.wall(7), Side.near, "That wall isn't listed. It may have been removed."),
      (first, elsewhere.maiga_lane, Side.far, "A report can only be moved within its quarter."),
    ] {
      expect move_to(awa, id, wall_id, side) fails e and e.message == reason
    }

    others = [surveyor("Sidi"), copy mason]
    for id in [first, second] {
      for other in others {
        expect move_to(other, id, row.wall(5), :near) fails e and e.kind is :forbidden
      }

      expect move_to(anonymous(), id, row.wall(5), :near) fails e and e.kind is :signed_out
    }

    expect awa.send(Server.copies.of_quarter(row.quarter)) == before
  })
}

test "a report never moves into or out of a year that isn't open" with scenarios {
  play(() => {
    (mason, awa) = (head_mason(), surveyor("Awa"))
    row = add_row(mason)
    report_id = report(awa, row.wall(1), :near, cracked(:slight))
    (is_closed, year) = each((false, 2026), (false, 2028), (true, 2027), (true, 2028))
    if is_closed { close_year_today(mason, row.quarter) }
    to = FaceId { wall_id: row.wall(2), year, side: :near }
    expect awa.send(
      Server.reports.move(Seen.of(MovingReport { report_id, revision: 1 }), to)
    ) fails e and e.message.contains("isn't open")
    expect read_repairs(awa, row) == ["1 A / 2 B: 1"]
  })
}

test "a late move undoes neither a later move nor a correction" with scenarios {
  play(() => {
    (row, awa) = (add_row(head_mason()), surveyor("Awa"))
    id = report(awa, row.wall(1), :near, cracked(:slight))
    is_corrected = each(true, false)
    if is_corrected {
      amend(awa, id, cracked(:slight), cracked(:severe))
    } else {
      move_to(awa, id, row.wall(2), :near)
      move_to(awa, id, row.wall(1), :near, revision: 2)
    }

    expect move_to(awa, id, row.wall(2), :near) fails e and e.code == "changed_elsewhere"
    expect read_reports(awa, row)
      == ["Awa on 1 A / 2 B from 1 A: {if is_corrected { 16 } else { 1 }}"]
  })
}

test "of moves that race for one report or one face, each report ends up in one place"
    with scenarios {
  play(() => {
    (row, awa) = (add_row(head_mason()), surveyor("Awa"))
    first = report(awa, row.wall(1), :near, cracked(:slight))
    second = report(awa, row.wall(2), :near, cracked(:serious))
    racing = [(first, 5), (first, 6), (second, 5)].map(((report_id, wall)) => {
      seen = Seen.of(MovingReport { report_id, revision: 1 })
      Server.reports.move(seen, face_of(row.wall(wall), :near))
    })

    simulate(only: [], () => {
      are_saved = tasks.map_index(3, i => awa.post_call(racing[i]).status() < 300)
      expect are_saved[0] != are_saved[1] and are_saved[0] != are_saved[2]
      expect read_reports(awa, row)
        == if are_saved[0] {
          ["Awa on 2 B / 3 C from 2 B: 4", "Awa on 5 E / 6 F from 5 E: 1"]
        } else {
          ["Awa on 5 E / 6 F from 5 E: 4", "Awa on 6 F / 7 G from 6 F: 1"]
        }
    })
  })
}

// ## What arrives after a move

test "a phone's late copy, change or discard leaves a moved report where it is, with its photos"
    with scenarios {
  play(() => {
    (row, awa) = (add_row(head_mason()), surveyor("Awa"))
    sent = from_phone(awa, row.wall(1), :near, cracked(:serious))
    deliver(awa, sent)
    deliver_photo(awa, photo_of(sent, "before"))
    report_id = copy reports_on(awa, row.wall(1), :near)[0].id
    move_to(awa, report_id, row.wall(2), :near)

    deliver(awa, sent)
    for id in ["before", "after", "after"] { deliver_photo(awa, photo_of(sent, id)) }
    correction = SentReport { ..sent, id: "two", corrects: Revision { report_id, number: 1 } }
    for late in [changed(sent, no_damage), correction] {
      expect deliver(awa, late) fails e
        and e.message == "You've moved the report that this would change."
    }

    expect not awa.send(Server.arrivals.discard(sent.id))
    expect read_reports(awa, row) == ["Awa on 2 B / 3 C from 2 B: 4"]
    expect reports_on(awa, row.wall(2), :near)[0].photo_ids.size == 2
  })
}

test "a late withdrawal doesn't take a report off the face that it was moved to"
    with scenarios, test_tabs {
  play(() => {
    (row, awa) = (add_row(head_mason()), surveyor("Awa"))
    id = report(awa, row.wall(1), :near, cracked(:serious))
    tab = awa.open_tab(row.at("/visits/{row.house(1)}"))
    tab.click("Withdraw: Wall shared with 2 B")
    tab.set_network(:late_request(2s), only: "reports/withdraw")
    tab.click("Withdraw it")
    move_to(awa, id, row.wall(2), :near)
    wait(5s)
    expect read_reports(awa, row) == ["Awa on 2 B / 3 C from 2 B: 4"]
    expect tab.has_text(css("body"), "This report has been moved to another face.")
  })
}
