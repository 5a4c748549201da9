// What an earlier release left on a phone still goes. The entries here are as that release wrote
// them, so don't bring them up to date.
import test_tabs { BrowserTab }
import server/scenarios { kill, start }
import ../account
import ../helpers/changes { damp, report }
import ../helpers/readings { photo_counts }
import ../helpers/tabs { add_photo, inspect, regain_signal, set_out, stored_id }
import ../helpers/team { head_mason, surveyor }
import ../helpers/town { Row, add_row }
import ../main { play }

// Replaces the outbox's report and photo with the same two, of severe cracks on 1/2 from house 2.
fn store_old_entries(tab: BrowserTab, row: Row, author_id: Str) {
  (report_id, photo_id) = (stored_id(tab, "report"), stored_id(tab, "photo"))
  face = `{"wall_id":"WALL","year":2027,"side":"far"}`.replace("WALL", row.wall(1))
  place = `{"quarter_id":"QUARTER","house_id":"HOUSE","house":"2 B","title":"Wall shared with 1 A"}`
    .replace("QUARTER", row.quarter)
    .replace("HOUSE", row.house(2))
  findings = `{"cracks":"severe","crack_place":"middle","damp":"clear","damp_place":"all_along","lean":"clear","tilt":"toward"}`
  for (key, entry) in [
    (
      "outbox/report/{report_id}",
      `{"sent":{"id":"REPORT","version":1,"author_id":"AUTHOR","face":FACE,"observation":{"findings":FINDINGS,"note":""},"written":"2027-03-01"},"place":PLACE,"number":1}`,
    ),
    (
      "outbox/photo/{photo_id}",
      `{"sent":{"id":"PHOTO","author_id":"AUTHOR","report":{"kept":"REPORT"}},"face":FACE,"place":PLACE,"number":2}`,
    ),
  ] {
    filled = entry
      .replace("REPORT", report_id)
      .replace("PHOTO", photo_id)
      .replace("AUTHOR", author_id)
      .replace("FINDINGS", findings)
      .replace("FACE", face)
      .replace("PLACE", place)
    tab.store(:unsent, key, filled)
  }
}

test "a report and its photo that an earlier release stored arrive once" with scenarios, test_tabs {
  set_time_limit(2m)
  play(() => {
    (row, awa) = (add_row(head_mason()), surveyor("Awa"))
    _ = report(surveyor("Sidi"), row.wall(1), :near, damp(:slight))
    tab = set_out(awa, row, "/visits/{row.house(2)}")
    inspect(tab, 1, ["Cracks: Severe"])
    add_photo(tab, "1 report and 1 photo unsent")
    store_old_entries(tab, row, awa.send(Server.account.me()).id)
    tab.close()
    kill()
    start([])

    later = awa.open_tab(row.at("/walls/{row.wall(1)}"))
    regain_signal(later)
    expect photo_counts(awa, row.wall(1), :far) == [1]
    expect later.is_visible("Damaged on both sides") and later.is_visible("Worry 17")
  })
}
