// What a sheet shows of a report that's on its way, and when she's told that it's saved.
import test_tabs { BrowserTab, css }
import server/scenarios { becomes_true, wait }
import ./account { head_mason }
import ./arrivals { reports_on }
import ./main { play }
import ./moving { open_sheet }
import ./people { surveyor }
import ./sending { inspect, label, unsent_note, wall_of }
import ./walls { add_row }

fn is_told_saved(tab: BrowserTab) -> Bool { tab.is_visible("Your report is saved.") }

// Returns the findings of each card on the sheet, whether it's saved or unsent.
fn cards(tab: BrowserTab) -> List<Text> { tab.texts(css(".report li, .unsent li")) }

test "a report whose reply is slow shows once, and ends as saved" with scenarios, test_tabs {
  play(() => {
    tab = open_sheet(surveyor("Awa"), add_row(head_mason()), 2)
    tab.set_network(:late_reply(10s), only: "arrivals/report")
    inspect(tab, 1, ["Cracks: Severe"])
    for _ in 0..12 {
      expect cards(tab) == ["Severe cracks in the middle"]
      wait(1s)
    }

    expect is_told_saved(tab) and unsent_note(tab) == "" and tab.count(css(".report")) == 1
  })
}

test "a report that she discards before its reply comes is never shown or told as saved"
    with scenarios, test_tabs {
  play(() => {
    (row, awa) = (add_row(head_mason()), surveyor("Awa"))
    tab = open_sheet(awa, row, 2)
    tab.set_network(:late_reply(10s), only: "arrivals/report")
    inspect(tab, 1, ["Cracks: Severe"])
    wait(3s)
    for step in [label("Discard", 2, 1), "Discard it"] { tab.click(step) }
    expect not becomes_true(40s, () => is_told_saved(tab) or not cards(tab).is_empty())
    expect tab.texts(css(".verdict")) == ["Not inspected", "Not inspected"]
    expect wall_of(awa, row, 1).verdict == :unseen
  })
}
