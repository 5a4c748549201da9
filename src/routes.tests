import calls { Edit, Seen }
import server/access_test { Customer }
import server/request_search
import server/scenarios { TestClient }
import ../share/findings { no_damage }
import ./errands
import ./helpers/changes {
  amend, choose, cracked, first_job, move_to, picture, press_of, report, take_back,
}
import ./helpers/deliveries { deliver, deliver_photo, from_phone, photo_of }
import ./helpers/team { head_mason, surveyor }
import ./helpers/town { add_house, add_quarter, add_street, day }
import ./houses { HouseDetails }
import ./main { play }
import ./photos
import ./quarters { QuarterDetails }
import ./repairs
import ./reports
import ./walls

// Some of the store's rules are only checked on each save, and a route that breaks one gets a 500.
test "no generated request breaks a rule or panics" with scenarios {
  set_time_limit(10m)
  seed: request_search.Seed = each(0, 1)  // Each takes about half a minute.
  request_search.run(play, seed, set_up_team, except: [
    // The search can't get these to save anything, so scenes test them.
    "POST /_calls/people/set_disabled",
    "POST /_calls/people/set_role",
    "POST /_calls/people/withdraw",
    "POST /_calls/photos/remove",
    "POST /_calls/reports/still_damaged",
    "POST /_calls/reset/set_password",
    "POST /_calls/sample/load",
  ])
}

// The search replays these calls as other people, in other orders and with other values.
fn set_up_team(name: Str) -> Customer {
  (mason, user) = (head_mason(), surveyor(name))
  street = add_street(mason, "Quarter {name}")
  take_back(user, report(user, street.maiga_lane, :far, no_damage), no_damage)
  id = report(user, street.toure_maiga, :far, cracked(:slight))
  move_to(user, id, street.cisse_toure, :near)
  amend(user, id, cracked(:slight), cracked(:severe))
  _ = report(mason, street.cisse_toure, :near, no_damage)
  choose(mason, street.quarter, id)
  mason.send(Server.repairs.set_done(first_job(mason, street.quarter), true))
  user.send(Server.reports.still_damaged(press_of(user, street.cisse_toure)))
  user.send(Server.photos.add(id, picture()))
  sent = from_phone(user, street.toure_maiga, :near, cracked(:slight))
  deliver(user, sent)
  deliver_photo(user, photo_of(sent))
  user.send(Server.errands.announce(street.toure, :going))
  user.send(Server.errands.cancel(street.toure))
  change_houses(mason, street.quarter)
  close_and_remove(mason, add_quarter(mason, "Spare {name}"))
  Customer { people: [mason, user] }
}

fn change_houses(mason: TestClient, quarter_id: Str) {
  _ = add_house(mason, quarter_id, 4, "Kontao")
  _ = add_house(mason, quarter_id, 7, "Yaro")
  unlisted = mason.send(Server.walls.unlisted(quarter_id))
  mason.send(Server.walls.add_unlisted(quarter_id, Seen.of(unlisted)))
  listed = mason.send(Server.houses.list(quarter_id))
  renumbered = HouseDetails { ..listed[0].details, number: 9 }
  _ = mason.send(Server.houses.update(listed[0].id, Edit.of(listed[0].details, renumbered)))
  mason.send(Server.houses.remove(Seen.of(listed[4])))
}

fn close_and_remove(mason: TestClient, quarter_id: Str) {
  details = mason.send(Server.quarters.one(quarter_id)).details
  today = QuarterDetails { ..details, replastering: day("2027-03-01") }
  next_year = QuarterDetails { ..details, replastering: day("2028-04-08") }
  _ = mason.send(Server.quarters.update(quarter_id, Edit.of(details, today)))
  mason.send(Server.quarters.open_next_survey(quarter_id, Seen.of(today), next_year.replastering))
  mason.send(Server.quarters.remove(quarter_id, Seen.of(next_year)))
}
