// Photos that wait on a phone.
import test_tabs { BrowserTab, css }
import server/scenarios { TestClient, becomes_true, wait }
import ../helpers/changes { cracked, picture, report, take_back }
import ../helpers/readings { photo_counts, read_repairs, reports_on }
import ../helpers/tabs {
  add_photo, inspect, label, open_house, open_sheet, read_visits, regain_signal, set_out, stored_id,
  unsent_note,
}
import ../helpers/team { head_mason, surveyor }
import ../helpers/town { Row, add_row, close_year_today }
import ../main { play }
import ../photos

test "a round with no signal arrives once, through a reload and a lost reply"
    with scenarios, test_tabs {
  set_time_limit(2m)
  play(() => {
    (mason, awa) = (head_mason(), surveyor("Awa"))
    row = add_row(mason)
    set_out(awa, row, "").close()
    tab = awa.open_tab(row.at("/visits/{row.house(5)}"))
    inspect(tab, 6, ["Cracks: Severe", "Cracks: Left"])
    add_photo(tab, "1 report and 1 photo unsent")
    inspect(tab, 4, ["Damp: Slight"])
    expect unsent_note(tab) == "2 reports and 1 photo unsent"
    expect read_visits(tab) == "6 (worry 16), 4 (worry 1), 2, 3, 7, 1, 8"
    tab.click("Survey 6 F")
    expect tab.texts(css(".hint"))
      == ["On the other side, as you face the wall: Severe cracks on the right"]
    expect read_repairs(mason, row).is_empty()

    tab.reload()
    tab.set_network(:lost_reply(1), only: each("arrivals/report", "arrivals/photo"))
    expect becomes_true(1m, () => unsent_note(tab) == "")
    expect read_repairs(mason, row) == ["5 E / 6 F: 16", "4 D / 5 E: 1"]
    expect photo_counts(mason, row.wall(5), :near) == [1]
    expect photo_counts(mason, row.wall(4), :far) == [0]
  })
}

// Leaves her with no signal at house 1, where the server has her report with this many photos.
fn with_saved_report(awa: TestClient, row: Row, photos: Int) -> (BrowserTab, Text) {
  id = report(awa, row.wall(1), :near, cracked(:slight))
  for _ in 0..photos { awa.send(Server.photos.add(id, picture())) }
  (set_out(awa, row, "/visits/{row.house(1)}"), id)
}

test "a photo is held to the limits at once, and can be seen and discarded while it waits"
    with scenarios, test_tabs {
  set_time_limit(2m)
  play(() => {
    (row, awa) = (add_row(head_mason()), surveyor("Awa"))
    (tab, _) = with_saved_report(awa, row, 2)
    add_photo(tab, "That file isn't a picture.", "<script>")
    var large = picture().bytes
    large.grow_by(8_000_001 - large.size, 0)
    add_photo(tab, "A photo can be up to 8 MB.", large)
    add_photo(tab, "1 photo unsent", large[..8_000_000])
    add_photo(tab, "2 photos unsent")
    add_photo(tab, "A report can have up to 4 photos. Remove one first.")

    tab.visit("/unsent")
    tab.click("Unsent photo 2")
    expect becomes_true(10s, () => tab.is_visible(css("dialog img")))
    for step in [
      "Close",
      "Discard photo: Unsent photo 2, 1 A, Wall shared with 2 B",
      "Discard it",
    ] {
      tab.click(step)
    }

    tab.set_network(:ok)
    expect becomes_true(1m, () => tab.is_visible("Nothing is unsent."))
    expect photo_counts(awa, row.wall(1), :near) == [3]
  })
}

test "a refused photo stays with its reason, and holds up no other" with scenarios, test_tabs {
  set_time_limit(2m)
  play(() => {
    (row, awa) = (add_row(head_mason()), surveyor("Awa"))
    (tab, id) = with_saved_report(awa, row, 0)
    add_photo(tab, "1 photo unsent")
    open_house(tab, row, 3)
    inspect(tab, 4, [])
    add_photo(tab, "1 report and 2 photos unsent")
    take_back(awa, id, cracked(:slight))
    regain_signal(tab, still_unsent: "1 photo unsent · 1 not accepted")
    expect photo_counts(awa, row.wall(3), :near) == [1]
    tab.visit("/unsent")
    expect tab.texts(css("h2, .refusal")) == ["1 A", "That report has been withdrawn."]
  })
}

test "a refused report keeps its photo, which goes with whatever she makes of it"
    with scenarios, test_tabs {
  set_time_limit(2m)
  play(() => {
    (mason, awa) = (head_mason(), surveyor("Awa"))
    row = add_row(mason)
    tab = set_out(awa, row, "/visits/{row.house(1)}")
    inspect(tab, 2, ["Cracks: Severe"])
    add_photo(tab, "1 report and 1 photo unsent")
    is_year_closed = each(true, false)
    if is_year_closed {
      close_year_today(mason, row.quarter)
    } else {
      _ = report(awa, row.wall(1), :near, cracked(:slight))
    }

    regain_signal(tab, still_unsent: "1 report and 1 photo unsent · 1 not accepted")
    tab.visit("/unsent")
    wait(5s)
    expect tab.is_visible("Unsent photo 1")
    tab.click(
      label(if is_year_closed { "Begin a report for 2028" } else { "Send as a correction" }, 1, 2)
    )
    if is_year_closed { tab.click("Save report") }
    expect becomes_true(1m, () => tab.is_visible("Nothing is unsent."))
    expect photo_counts(awa, row.wall(1), :near) == [1]
      and read_repairs(mason, row) == ["1 A / 2 B: 16"]
  })
}

test "a phone that can't keep a photo says so, or sends it if it can" with scenarios, test_tabs {
  set_time_limit(2m)
  play(() => {
    (row, awa) = (add_row(head_mason()), surveyor("Awa"))
    (tab, _) = with_saved_report(awa, row, 0)
    tab.set_storage_full(true)
    add_photo(tab, "This phone couldn't keep that, so it isn't saved. Its storage may be full.")
    expect unsent_note(tab) == ""
    tab.set_network(:ok)
    wait(5s)
    add_photo(tab, "Photo 1")
  })
}

test "the largest photo is saved whole, and goes with its report" with scenarios, test_tabs {
  set_time_limit(2m)
  play(() => {
    (mason, awa) = (head_mason(), surveyor("Awa"))
    row = add_row(mason)
    id = report(awa, row.wall(1), :near, cracked(:slight))
    tab = open_sheet(awa, row, 1)
    var large = picture().bytes
    large.grow_by(8_000_001 - large.size, 0)
    add_photo(tab, "A photo can be up to 8 MB.", large)
    expect unsent_note(tab) == ""
    add_photo(tab, "Photo 1", large[..8_000_000])
    address = "/photos/{id}/{reports_on(awa, row.wall(1), :near)[0].photo_ids[0]}"
    expect awa.get(address).bytes() == large[..8_000_000]
    for step in ["Withdraw: Wall shared with 2 B", "Withdraw it"] { tab.click(step) }
    expect [awa, mason].map(it => it.get(address).status()) == [404, 404]
  })
}

test "a photo whose bytes the browser has cleared isn't accepted, and its report still goes"
    with scenarios, test_tabs {
  set_time_limit(2m)
  play(() => {
    (row, awa) = (add_row(head_mason()), surveyor("Awa"))
    tab = set_out(awa, row, "/visits/{row.house(2)}")
    inspect(tab, 1, ["Cracks: Severe"])
    add_photo(tab, "1 report and 1 photo unsent")

    // A test can't clear the bytes, so it gives the photo an id under which there are none.
    id = stored_id(tab, "photo")
    entry = tab.stored(:unsent, "outbox/photo/{id}") else ""
    tab.store(:unsent, "outbox/photo/{id}", none)
    tab.store(:unsent, "outbox/photo/cleared", entry.replace(id, "cleared"))

    regain_signal(tab, still_unsent: "1 photo unsent · 1 not accepted")
    expect photo_counts(awa, row.wall(1), :far) == [0]
    expect tab.texts(css(".unsent-photo .badge, .refusal"))
      == ["Not accepted", "This phone's browser has cleared it."]
  })
}
