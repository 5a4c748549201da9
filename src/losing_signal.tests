// What her phone has shown as done stays so, however soon the signal goes.
import test_tabs { BrowserTab, css }
import server/scenarios { TestClient, becomes_true, wait }
import ./account { head_mason }
import ./copies { read_visits }
import ./main { play }
import ./moving { open_sheet, pick }
import ./people { surveyor }
import ./sending { inspect, open_house, unsent_note }
import ./walls { Row, add_row }

// Opens house 2's sheet, and has the next fetch of the whole quarter take two seconds. The phone
// then rests for twenty before another, as it does for minutes on a slow line.
fn open_slowly(client: TestClient, row: Row) -> BrowserTab {
  tab = open_sheet(client, row, 2)
  tab.set_network(:late_reply(1900ms), only: "copies/of_quarter")
  tab.reload()
  wait(3s)
  tab
}

// Saves cracks on 1/2 from house 2, and waits until that's sent.
fn with_sent_report(awa: TestClient, row: Row, grade: Str) -> BrowserTab {
  tab = open_slowly(awa, row)
  inspect(tab, 1, ["Cracks: {grade}"])
  expect becomes_true(5s, () => unsent_note(tab) == "")
  tab
}

fn read_sheet(tab: BrowserTab) -> List<Text> { tab.texts(css(".verdict, .report li, .hint")) }

test "a move stays when the signal goes, and when the app is reopened" with scenarios, test_tabs {
  play(() => {
    (row, awa) = (add_row(head_mason()), surveyor("Awa"))
    var tab = with_sent_report(awa, row, "Severe")
    pick(tab, 1, 2, 3)
    tab.click("Move report")
    tab.set_network(:offline)
    for _ in 0..2 {
      expect tab.is_visible("No signal") and tab.is_visible("Inspect: Wall shared with 1 A")
      expect read_sheet(tab) == ["Not inspected", "Half-told", "Severe cracks in the middle"]
      expect read_visits(tab) == "3 (worry 16), 4, 5, 6, 7, 1, 2, 8"
      tab.close()
      tab = open_sheet(awa, row, 2)
    }
  })
}

test "a correction stays when the signal goes" with scenarios, test_tabs {
  play(() => {
    row = add_row(head_mason())
    tab = with_sent_report(surveyor("Awa"), row, "Slight")
    for step in ["Correct: Wall shared with 1 A", "Cracks: Severe", "Save report"] {
      tab.click(step)
    }

    tab.set_network(:offline)
    expect read_sheet(tab) == ["Half-told", "Severe cracks in the middle", "Not inspected"]
    open_house(tab, row, 1)
    expect read_sheet(tab)
      == ["Half-told", "On the other side, as you face the wall: Severe cracks in the middle"]
  })
}

test "a withdrawal stays when the signal goes" with scenarios, test_tabs {
  play(() => {
    tab = with_sent_report(surveyor("Awa"), add_row(head_mason()), "Slight")
    for step in ["Withdraw: Wall shared with 1 A", "Withdraw it"] { tab.click(step) }
    tab.set_network(:offline)
    expect read_sheet(tab) == ["Not inspected", "Not inspected"]
    expect tab.is_visible("No signal") and tab.is_visible("Inspect: Wall shared with 1 A")
  })
}
