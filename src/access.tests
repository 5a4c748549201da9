import calls { Seen }
import server/access_test { Customer }
import server/scenarios { Reply, TestClient, anonymous, checkpoint }
import server/two_worlds
import ../share/findings { Findings, Grade, Place, Tilt, no_damage }
import ./account
import ./arrivals { SentPhoto }
import ./duplicates
import ./errands
import ./helpers/changes {
  amend, choose, cracked, face_of, first_dispute, first_job, mark_first, move_to, picture, press_of,
  report, take_back,
}
import ./helpers/deliveries { deliver, deliver_photo, from_phone, photo_of }
import ./helpers/team { head_mason, invited, mailed_code, signed_in, surveyor }
import ./helpers/town { Street, add_street }
import ./main { play }
import ./people
import ./photos
import ./repairs
import ./reports
import ./reset
import ./rows { Observation }
import ./sample
import ./sheets

// This finds each export by itself, and fails if a surveyor can see or change what's another's, or
// use what's only for head masons. What the whole team is meant to share is listed here.
test "each route keeps users apart" with scenarios {
  set_time_limit(10m)
  access_test.run(play, set_up_users, [
    :shared("/_calls/reset/*"),
    :shared("/_calls/quarters/list"),
    :shared("/_calls/quarters/one"),
    :shared("/_calls/houses/list"),
    :shared("/_calls/survey/walls"),
    :shared("/_calls/sheets/*"),
    :shared("/_calls/copies/of_quarter"),
    :shared("/_calls/copies/own_changes"),
    :shared("/_calls/errands/*"),
    :shared("/_calls/visits/next"),
    :shared("/_calls/repairs/list"),
    :shared("/repair-lists/:id"),
    :shared("/_calls/duplicates/list"),
    :shared("/_calls/duplicates/count_waiting"),
    :shared_input("POST /_calls/reports/file", "wall_id"),  // Anyone may report on any wall.
    :shared_input("POST /_calls/arrivals/report", "wall_id"),
  ])
}

test "only head masons can tell what someone's email address is" with scenarios {
  set_time_limit(10m)
  two_worlds.run(play, worlds => {
    (mason, sidi) = (head_mason(), surveyor("Sidi"))
    street = add_street(mason)
    report_id = report(sidi, street.cisse_toure, :near, cracked(:slight))
    sent = from_phone(sidi, street.toure_maiga, :near, cracked(:slight))
    _ = worlds.secretly_either(
      owner: mason,
      outsiders: [sidi, anonymous()],
      () => invite_two(mason, street, "awa", "oumar"),
      () => invite_two(mason, street, "eva", "omari"),
    )

    // two_worlds can't make up these calls by itself.
    for outsider in [copy sidi, anonymous()] {
      _ = outsider.post_call(Server.sample.load())
      _ = outsider.post_call(
        Server.duplicates.choose(first_dispute(sidi, street.quarter), report_id)
      )
      _ = outsider.post_call(Server.repairs.set_done(first_job(sidi, street.quarter), false))
      _ = outsider.post_call(Server.photos.add(report_id, picture()))
      _ = outsider.post_call(Server.errands.announce(street.toure, :going))
      _ = outsider.post_call(Server.arrivals.photo(photo_of(sent), picture()))
    }
  })
}

// One of them never accepts. The other joins, and does everything that shows others her name.
fn invite_two(mason: TestClient, street: Street, mailbox: Str, idle_mailbox: Str) -> Reply {
  since = checkpoint()
  mason.send(Server.people.invite("Awa", "{mailbox}@example.com", :head_mason))
  anonymous().send(Server.reset.set_password(mailed_code(mailbox, since), "a-password"))
  awa = signed_in(mailbox)
  report_id = report(awa, street.cisse_toure, :near, cracked(:severe))
  choose(awa, street.quarter, report_id)
  awa.send(Server.repairs.set_done(first_job(awa, street.quarter), true))
  awa.send(Server.errands.announce(street.toure, :going))

  // The outsiders replay the scene's calls, so they'd otherwise sign in with her own password.
  awa.send(Server.account.change_password("a-password", "another-password"))
  mason.post_call(Server.people.invite("Oumar", "{idle_mailbox}@example.com", :surveyor))
}

test "another surveyor can't tell that a report has a photo" with scenarios {
  set_time_limit(10m)
  two_worlds.run(play, worlds => {
    (street, awa, sidi) = (add_street(head_mason()), surveyor("Awa"), surveyor("Sidi"))
    id = report(awa, street.cisse_toure, :near, cracked(:severe))
    _ = report(sidi, street.cisse_toure, :near, no_damage)  // so that it's among the duplicates too
    (awas, sidis) = (photo_for(awa, id), photo_for(sidi, id))
    sent = from_phone(sidi, street.cisse_toure, :near, no_damage)
    sheet = worlds.secretly(owner: awa, outsiders: [sidi, anonymous()], () => {
      // The report is then full, which a refusal could give away.
      for _ in 0..3 { awa.send(Server.photos.add(id, picture())) }
      deliver_photo(awa, awas)
      awa.post_call(Server.sheets.of_wall(street.cisse_toure))
    })

    photo_id = sheet.text_at("near.reports.0.photo_ids.0")
    for outsider in [copy sidi, anonymous()] {
      _ = outsider.get("/photos/{id}/{photo_id}")
      _ = outsider.post_call(Server.photos.add(id, picture()))
      _ = outsider.post_call(Server.photos.remove(id, photo_id))
      _ = outsider.post_call(Server.arrivals.report(sent))
      _ = outsider.post_call(Server.arrivals.photo(sidis, picture()))
      _ = outsider.post_call(Server.arrivals.discard(awas.id))
    }
  })
}

fn photo_for(client: TestClient, report_id: Str) -> SentPhoto {
  SentPhoto {
    id: "photo",
    author_id: client.send(Server.account.me()).id,
    report: :saved(report_id),
  }
}

// This is called for each of two users, on one server.
fn set_up_users(name: Str) -> Customer {
  (user, signed_out, mason) = (surveyor(name), surveyor("old-{name}"), head_mason())
  expect signed_out.post("/_calls/sign_out", "").status() == 204
  (leaver, leaver_id) = invited("left-{name}", :head_mason)
  street = add_street(mason, "Quarter {name}")
  user.send(Server.photos.add(report(user, street.cisse_toure, :near, cracked(:slight)), picture()))
  mark_first(mason, street.quarter, true)
  user.send(Server.reports.still_damaged(press_of(user, street.cisse_toure)))
  mark_first(mason, street.quarter, true)
  stray = report(user, street.toure_maiga, :far, cracked(:slight))
  move_to(user, stray, street.maiga_lane, :near)
  seen = Seen.of(Observation { findings: cracked(:slight) })
  user.send(Server.reports.withdraw(stray, seen, from: face_of(street.maiga_lane, :near)))
  send_every_answer(user, street.maiga_lane)
  sent = from_phone(user, street.toure_maiga, :near, cracked(:slight))
  deliver(user, sent)
  deliver_photo(user, photo_of(sent))
  Customer {
    people: [user],
    staff: [copy mason],
    staff_only: [
      "/_calls/people/*",
      "/_calls/houses/* except /_calls/houses/list",
      "/_calls/walls/*",
      "/_calls/repairs/set_done",
      "/_calls/duplicates/choose",
      "/_calls/sample/*",
      "/_calls/quarters/* except /_calls/quarters/list /_calls/quarters/one",
    ],
    refused: [(signed_out, "/_calls/account/me")],
    leavers: [(leaver, mason.new_call(Server.people.set_disabled(leaver_id, true)))],
  }
}

// The access test can't find these by itself, since a person has only one report on a face.
fn send_every_answer(user: TestClient, wall_id: Str) {
  for i, grade in Grade.all {
    (place, tilt) = (Place.all[i], Tilt.all[i % 2])
    findings = Findings {
      cracks: grade,
      crack_place: place,
      damp: grade,
      damp_place: place,
      lean: grade,
      tilt,
    }

    id = report(user, wall_id, :far, findings)
    amend(user, id, findings, no_damage)
    amend(user, id, no_damage, findings)
    take_back(user, id, findings)
  }
}
