import server/access_test { Customer }
import server/scenarios { anonymous }
import server/two_worlds
import ./account { head_mason }
import ./main { play }
import ./people { invited, surveyor }
import ./photos { picture }
import ./reports { cracked, report, take_back }
import ./walls { add_street }

// This finds each export by itself, and fails if a surveyor can see or change what's another's, or
// use what's only for head masons. What the whole team is meant to share is listed here.
test "each route keeps users apart" with scenarios {
  set_time_limit(10m)
  access_test.run(play, set_up_users, [
    :shared("/_calls/reset/*"),
    :shared("/_calls/quarters/list"),
    :shared("/_calls/quarters/one"),
    :shared("/_calls/houses/list"),
    :shared("/_calls/survey/walls"),
    :shared("/_calls/sheets/*"),
    :shared("/_calls/errands/*"),
    :shared("/_calls/visits/next"),
    :shared("/_calls/repairs/list"),
    :shared("/repair-lists/:id"),
    :shared("/_calls/duplicates/list"),
    :shared("/_calls/duplicates/count_waiting"),
    :shared_input("POST /_calls/reports/file", "wall_id"),  // Anyone may report on any wall.
  ])
}

test "only head masons can tell what someone's email address is" with scenarios {
  set_time_limit(5m)
  two_worlds.run(play, worlds => {
    (mason, sidi) = (head_mason(), surveyor("Sidi"))
    _ = worlds.secretly_either(
      owner: mason,
      outsiders: [sidi, anonymous()],
      () => mason.post_call(Server.people.invite("Awa", "awa@example.com", :surveyor)),
      () => mason.post_call(Server.people.invite("Awa", "eva@example.com", :surveyor)),
    )
  })
}

test "another surveyor can't tell that a report has a photo" with scenarios {
  set_time_limit(10m)
  two_worlds.run(play, worlds => {
    (street, awa, sidi) = (add_street(head_mason()), surveyor("Awa"), surveyor("Sidi"))
    id = report(awa, street.cisse_toure, :near, cracked(:severe))
    _ = worlds.secretly(
      owner: awa,
      outsiders: [sidi, anonymous()],
      () => awa.post_call(Server.photos.add(id, picture())),
    )
  })
}

// This is called for each of two users, on one server.
fn set_up_users(name: Str) -> Customer {
  (user, signed_out, mason) = (surveyor(name), surveyor("old-{name}"), head_mason())
  expect signed_out.post("/_calls/sign_out", "").status() == 204
  (leaver, leaver_id) = invited("left-{name}", :head_mason)
  street = add_street(mason, "Quarter {name}")
  user.send(Server.photos.add(report(user, street.cisse_toure, :near, cracked(:slight)), picture()))
  take_back(user, report(user, street.maiga_lane, :near, cracked(:slight)), cracked(:slight))
  Customer {
    people: [user],
    staff: [copy mason],
    staff_only: [
      "/_calls/people/*",
      "/_calls/houses/* except /_calls/houses/list",
      "/_calls/walls/*",
      "/_calls/repairs/set_done",
      "/_calls/duplicates/choose",
      "/_calls/sample/*",
      "/_calls/quarters/* except /_calls/quarters/list /_calls/quarters/one",
    ],
    refused: [(signed_out, "/_calls/account/me")],
    leavers: [(leaver, mason.new_call(Server.people.set_disabled(leaver_id, true)))],
  }
}
