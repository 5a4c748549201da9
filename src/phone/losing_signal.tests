// What her phone has shown as done stays so, however soon the signal goes.
import test_server
import test_tabs { BrowserTab, css }
import server/scenarios { TestClient, becomes_true, wait }
import ../errands
import ../helpers/changes { cracked, mark_first, move_to, picture, report }
import ../helpers/tabs {
  add_photo, inspect, label, open_house, open_sheet, pick_move, read_visits, unsent_note,
}
import ../helpers/team { head_mason, surveyor }
import ../helpers/town { Row, add_row }
import ../main { play }
import ../photos
import ../walls

// Opens house 2's sheet, and has the next fetch of the whole quarter take two seconds. The phone
// then rests for twenty before another, as it does for minutes on a slow line.
fn open_slowly(client: TestClient, row: Row) -> BrowserTab {
  tab = open_sheet(client, row, 2)
  tab.set_network(:late_reply(1900ms), only: "copies/of_quarter")
  tab.reload()
  wait(3s)
  tab
}

// Saves cracks on 1/2 from house 2, and waits until that's sent.
fn with_sent_report(awa: TestClient, row: Row, grade: Str) -> BrowserTab {
  tab = open_slowly(awa, row)
  inspect(tab, 1, ["Cracks: {grade}"])
  expect becomes_true(5s, () => unsent_note(tab) == "")
  tab
}

fn read_sheet(tab: BrowserTab) -> List<Text> { tab.texts(css(".verdict, .report li, .hint")) }

test "a move stays when the signal goes, and when the app is reopened" with scenarios, test_tabs {
  play(() => {
    (row, awa) = (add_row(head_mason()), surveyor("Awa"))
    var tab = with_sent_report(awa, row, "Severe")
    pick_move(tab, 1, 2, 3)
    tab.click("Move report")
    tab.set_network(:offline)
    for _ in 0..2 {
      expect tab.is_visible("No signal") and tab.is_visible("Inspect: Wall shared with 1 A")
      expect read_sheet(tab) == ["Not inspected", "Half-told", "Severe cracks in the middle"]
      expect read_visits(tab) == "3 (worry 16), 4, 5, 6, 7, 1, 2, 8"
      tab.close()
      tab = open_sheet(awa, row, 2)
    }
  })
}

test "a correction stays when the signal goes" with scenarios, test_tabs {
  play(() => {
    row = add_row(head_mason())
    tab = with_sent_report(surveyor("Awa"), row, "Slight")
    for step in ["Correct: Wall shared with 1 A", "Cracks: Severe", "Save report"] {
      tab.click(step)
    }

    tab.set_network(:offline)
    expect read_sheet(tab) == ["Half-told", "Severe cracks in the middle", "Not inspected"]
    open_house(tab, row, 1)
    expect read_sheet(tab)
      == ["Half-told", "On the other side, as you face the wall: Severe cracks in the middle"]
  })
}

test "a withdrawal stays when the signal goes" with scenarios, test_tabs {
  play(() => {
    tab = with_sent_report(surveyor("Awa"), add_row(head_mason()), "Slight")
    for step in ["Withdraw: Wall shared with 1 A", "Withdraw it"] { tab.click(step) }
    tab.set_network(:offline)
    expect read_sheet(tab) == ["Not inspected", "Not inspected"]
    expect tab.is_visible("No signal") and tab.is_visible("Inspect: Wall shared with 1 A")
  })
}

test "a slow answer to an earlier question doesn't undo a change" with scenarios, test_tabs {
  play(() => {
    (row, awa) = (add_row(head_mason()), surveyor("Awa"))
    _ = report(awa, row.wall(1), :far, cracked(:slight))
    tab = open_slowly(awa, row)
    if each(true, false) {
      tab.set_network(:late_reply(1900ms), only: "copies/of_quarter")
      _ = awa.open_tab(row.at("/visits"))
    } else {
      tab.set_network(:late_reply(1900ms), only: "copies/own_changes")
      for step in ["Correct: Wall shared with 1 A", "Cracks: Severe", "Save report"] {
        tab.click(step)
      }
    }

    for step in ["Withdraw: Wall shared with 1 A", "Withdraw it"] { tab.click(step) }
    tab.set_network(:lost_request(test_server.every_time), only: "/_calls/", optional: true)
    wait(3s)
    tab.set_network(:offline)
    expect read_sheet(tab) == ["Not inspected", "Not inspected"] and tab.is_visible("No signal")
  })
}

test "a photo that has gone, and a discard, stay so when the signal goes on another screen"
    with scenarios, test_tabs {
  set_time_limit(2m)
  play(() => {
    (row, awa) = (add_row(head_mason()), surveyor("Awa"))
    tab = with_sent_report(awa, row, "Slight")
    is_photo = each(true, false)
    if is_photo {
      tab.set_network(:late_request(3s), only: "arrivals/photo")
      add_photo(tab, "1 photo unsent")
      tab.click("1 photo unsent")
    } else {
      tab.set_network(:late_reply(3s), only: "arrivals/report")
      inspect(tab, 3, ["Cracks: Severe"])
      wait(1s)
      for step in ["1 report unsent", label("Discard", 2, 3), "Discard it"] { tab.click(step) }
    }

    wait(4s)
    expect tab.is_visible("Nothing is unsent.")
    tab.set_network(:offline)
    open_house(tab, row, 2)
    expect becomes_true(5s, () => tab.is_visible("1 of 2 faces inspected"))
    expect read_sheet(tab) == ["Half-told", "Slight cracks in the middle", "Not inspected"]
    expect tab.is_visible("Photo 1") == is_photo
  })
}

// ## Every kind of change

// Returns all that Visits and the first five sheets show.
fn read_round(tab: BrowserTab, row: Row) -> List<List<Text>> {
  ([""] + row.houses[..5].map(id => "/{id}")).map(screen => {
    tab.visit(row.at("/visits{screen}"))
    tab.texts(css(".visit, h1, .faces > *"))
  })
}

type Change =
  | corrected
  | withdrawn
  | still_damaged
  | photo_removed
  | moved_next_door
  | moved_to_new_wall
  | moved_twice
  | moved_from_another_device
  | going
  | not_going
  | chosen
  | repair_undone

fn make(change: Change, tab: BrowserTab, client: TestClient, row: Row, report_id: Str) {
  match change {
    :moved_next_door => pick_move(tab, 1, 1, 2)
    :moved_twice => {
      pick_move(tab, 1, 2, 3)
      tab.click("Move report")
      pick_move(tab, 3, 5, 4)
    }
    :moved_to_new_wall => {
      _ = client.send(Server.walls.add(row.house(2), :house(row.house(5))))
      pick_move(tab, 1, 5, 2)
    }
    :moved_from_another_device => {
      move_to(client, report_id, row.wall(4), :far)
      expect becomes_true(5s, () => tab.count(css(".report")) == 0)
    }
    else => {}
  }

  steps: List<Str> = match change {
    :corrected => ["Correct: Wall shared with 1 A", "Damp: Severe", "Save report"]
    :withdrawn => ["Withdraw: Wall shared with 1 A", "Withdraw it"]
    :still_damaged => ["Still damaged: Wall shared with 1 A"]
    :photo_removed => ["Photo 1", "Remove this photo"]
    :moved_next_door | :moved_twice | :moved_to_new_wall => ["Move report"]
    :moved_from_another_device => []
    :going => ["Visits", "I'm going: 4 D"]
    :not_going => ["Visits", "Not going: 5 E"]
    :chosen => ["Duplicates 1", "Keep Awa's report"]
    :repair_undone => ["Repairs", "Not repaired: 1 A / 2 B"]
  }

  for step in steps { tab.click(step) }
}

test "after any change of one's own, the phone shows with no signal just what the server would"
    with scenarios, test_tabs {
  set_time_limit(5m)
  play(() => {
    (mason, awa, change) = (head_mason(), surveyor("Awa"), each(Change.all))
    row = add_row(mason)
    id = report(mason, row.wall(1), :far, cracked(:serious))
    mason.send(Server.photos.add(id, picture()))
    mark_first(mason, row.quarter, true)
    mason.send(Server.errands.announce(row.house(5), :going))
    for client in [mason, awa] { _ = report(client, row.wall(3), :near, cracked(:clear)) }

    tab = open_slowly(mason, row)
    make(change, tab, mason, row, id)
    tab.set_network(:offline)
    without_signal = read_round(tab, row)
    tab.set_network(:ok)
    wait(1m)
    expect without_signal == read_round(tab, row)
  })
}
