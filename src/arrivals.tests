// What the server makes of the reports, photos and discards that a phone sends. The tests in phone/
// go through the page.
import calls
import tasks
import test_tabs { css }
import server/scenarios { TestClient, kill, move_clock, start }
import ../share/findings { no_damage }
import ./helpers/changes { amend, cracked, damp, report, take_back }
import ./helpers/deliveries { changed, deliver, deliver_photo, from_phone, photo_of }
import ./helpers/readings { first_wall, reports_on }
import ./helpers/team { head_mason, surveyor }
import ./helpers/town { Street, add_street, close_year_today, day }
import ./main { play }
import ./photos
import ./repairs

fn worries(client: TestClient, street: Street) -> List<Int> {
  reports_on(client, street.cisse_toure, :near).map(it => it.observation.findings.worry())
}

test "a delayed copy doesn't bring back a withdrawn report, but the same answers can be filed anew"
    with scenarios {
  play(() => {
    (street, awa) = (add_street(head_mason()), surveyor("Awa"))
    sent = from_phone(awa, street.cisse_toure, :near, damp(:serious))
    deliver(awa, sent)
    take_back(awa, reports_on(awa, street.cisse_toure, :near)[0].id, damp(:serious))
    kill()
    start([])
    deliver(awa, sent)
    expect deliver(awa, changed(sent, cracked(:severe))) fails e and e.message.contains("withdrawn")
    expect first_wall(awa, street).verdict == :unseen
    deliver(awa, SentReport { ..sent, id: "two" })
    expect worries(awa, street) == [4]
  })
}

test "a delayed copy neither undoes a correction nor is refused" with scenarios {
  play(() => {
    (street, awa) = (add_street(head_mason()), surveyor("Awa"))
    sent = from_phone(awa, street.cisse_toure, :near, cracked(:serious))
    deliver(awa, sent)
    amend(
      awa,
      reports_on(awa, street.cisse_toure, :near)[0].id,
      cracked(:serious),
      cracked(:slight),
    )
    deliver(awa, sent)
    expect deliver(awa, changed(sent, no_damage)) fails e and e.message.contains("different report")
    expect worries(awa, street) == [1]
  })
}

test "in whatever order its versions arrive, a report is saved once, as she last left it"
    with scenarios {
  play(() => {
    (street, awa) = (add_street(head_mason()), surveyor("Awa"))
    first = from_phone(awa, street.cisse_toure, :near, cracked(:slight))
    copies = [copy first, changed(first, cracked(:serious)), copy first]
    simulate(only: [], () => {
      _ = tasks.map_index(3, i => deliver(awa, copies[i]))
      expect worries(awa, street) == [4]
    })
  })
}

test "a report replaces her other one only if she chose that, as it now reads" with scenarios {
  play(() => {
    (street, awa) = (add_street(head_mason()), surveyor("Awa"))
    report_id = report(awa, street.cisse_toure, :near, cracked(:slight))
    deliver(awa, from_phone(awa, street.cisse_toure, :near, cracked(:slight), "same"))
    sent = from_phone(awa, street.cisse_toure, :near, cracked(:severe))
    amend(awa, report_id, cracked(:slight), cracked(:serious))
    for corrects in [none, some(Revision { report_id, number: 1 })] {
      expect deliver(awa, SentReport { ..sent, corrects }) fails e and e.kind is :invalid
    }

    expect worries(awa, street) == [4]
    deliver(awa, SentReport { ..sent, corrects: Revision { report_id, number: 2 } })
    expect worries(awa, street) == [16]
  })
}

test "nobody sends another's report, or uses up its id" with scenarios {
  play(() => {
    (street, awa, sidi) = (add_street(head_mason()), surveyor("Awa"), surveyor("Sidi"))
    sent = from_phone(awa, street.cisse_toure, :near, cracked(:severe))
    expect deliver(sidi, sent) fails e and e.kind is :signed_out
    deliver(sidi, from_phone(sidi, street.cisse_toure, :near, no_damage, sent.id))
    deliver(awa, sent)
    expect reports_on(awa, street.cisse_toure, :near).map(it => it.author) == ["Sidi", "Awa"]
  })
}

test "a report shows both days only if it was written on an earlier one" with scenarios, test_tabs {
  play(() => {
    (street, awa) = (add_street(head_mason()), surveyor("Awa"))
    (written, shown) = each(
      ("2027-03-02", "Written on Mar 2, 2027, and arrived on Mar 3, 2027"),
      ("2027-03-03", ""),
      ("2099-01-01", ""),
    )

    move_clock(48h)
    sent = from_phone(awa, street.cisse_toure, :near, no_damage)
    deliver(awa, SentReport { ..sent, written: day(written) })
    tab = head_mason().open_tab("/quarters/{street.quarter}/walls/{street.cisse_toure}")
    expect tab.texts(css(".delay")).join("") == shown and tab.is_visible("Awa · Mar 3, 2027")
  })
}

// ## Photos

test "a photo is saved once, and a delayed copy doesn't bring it back" with scenarios {
  play(() => {
    (street, awa, sidi) = (add_street(head_mason()), surveyor("Awa"), surveyor("Sidi"))
    sent = from_phone(awa, street.cisse_toure, :near, cracked(:severe))
    expect deliver_photo(awa, photo_of(sent)) fails e and e.kind is :not_found
    deliver(awa, sent)
    _ = tasks.map_index(2, _ => deliver_photo(awa, photo_of(sent)))
    saved = reports_on(awa, street.cisse_toure, :near)[0]
    expect saved.photo_ids.size == 1

    expect deliver_photo(sidi, photo_of(sent, "other")) fails e and e.kind is :signed_out
    sidis = photo_of(from_phone(sidi, street.cisse_toure, :near, no_damage))
    expect deliver_photo(sidi, SentPhoto { ..sidis, report: :saved(saved.id) }) fails e
      and e.kind is :forbidden

    awa.send(Server.photos.remove(saved.id, saved.photo_ids[0]))
    deliver_photo(awa, photo_of(sent))
    expect reports_on(awa, street.cisse_toure, :near)[0].photo_ids.is_empty()
  })
}

// ## Discarding

test "what she discards isn't saved, whether it arrives before or after that" with scenarios {
  play(() => {
    (street, awa) = (add_street(head_mason()), surveyor("Awa"))
    sent = from_phone(awa, street.cisse_toure, :near, cracked(:severe))
    deliver(awa, sent)
    if each(true, false) { deliver_photo(awa, photo_of(sent)) }
    expect awa.send(Server.arrivals.discard("photo"))
    deliver_photo(awa, photo_of(sent))
    expect reports_on(awa, street.cisse_toure, :near)[0].photo_ids.is_empty()

    unsent = from_phone(awa, street.cisse_toure, :near, cracked(:slight), "two")
    for it in [sent, unsent] {
      expect awa.send(Server.arrivals.discard(it.id))
      expect deliver(awa, changed(it, no_damage)) fails e and e.message.contains("discarded")
    }

    expect first_wall(awa, street).verdict == :unseen
  })
}

type Obstacle = duplicate | corrected | filed_elsewhere | year_closed

test "a discard doesn't withdraw a report that has to stay, or that's more than she discarded"
    with scenarios {
  play(() => {
    (mason, awa, obstacle) = (head_mason(), surveyor("Awa"), each(Obstacle.all))
    street = add_street(mason)
    sent = from_phone(awa, street.cisse_toure, :near, cracked(:severe))
    if obstacle is :filed_elsewhere { deliver(awa, SentReport { ..sent, id: "elsewhere" }) }
    deliver(awa, sent)
    report_id = reports_on(awa, street.cisse_toure, :near)[0].id
    match obstacle {
      :duplicate => deliver(mason, from_phone(mason, street.cisse_toure, :near, no_damage))
      :corrected => amend(awa, report_id, cracked(:severe), cracked(:slight))
      :filed_elsewhere => {}
      :year_closed => close_year_today(mason, street.quarter)
    }

    expect not awa.send(Server.arrivals.discard(sent.id))
    expect mason.send(Server.repairs.list(street.quarter)).size == 1
  })
}
