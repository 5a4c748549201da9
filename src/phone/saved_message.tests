// What a sheet shows of a report that's on its way, and when she's told that it's saved.
import test_server
import test_tabs { BrowserTab, css }
import server/scenarios { TestClient, becomes_true, wait }
import ../../share/findings { describe }
import ../helpers/changes { amend, cracked, move_to, report, take_back }
import ../helpers/readings { reports_on, wall_of }
import ../helpers/tabs {
  inspect, label, open_sheet, read_visits, regain_signal, set_out, unsent_note,
}
import ../helpers/team { head_mason, surveyor }
import ../helpers/town { Row, add_row }
import ../main { play }
import ../repairs

fn is_told_saved(tab: BrowserTab) -> Bool { tab.is_visible("Your report is saved.") }

// Returns the findings of each card on the sheet, whether it's saved or unsent.
fn cards(tab: BrowserTab) -> List<Text> { tab.texts(css(".report li, .unsent li")) }

test "a report whose reply is slow shows once, and ends as saved" with scenarios, test_tabs {
  play(() => {
    tab = open_sheet(surveyor("Awa"), add_row(head_mason()), 2)
    tab.set_network(:late_reply(10s), only: "arrivals/report")
    inspect(tab, 1, ["Cracks: Severe"])
    for _ in 0..12 {
      expect cards(tab) == ["Severe cracks in the middle"]
      wait(1s)
    }

    expect is_told_saved(tab) and unsent_note(tab) == "" and tab.count(css(".report")) == 1
  })
}

test "a report that she discards before its reply comes is never shown or told as saved"
    with scenarios, test_tabs {
  play(() => {
    (row, awa) = (add_row(head_mason()), surveyor("Awa"))
    tab = open_sheet(awa, row, 2)
    tab.set_network(:late_reply(10s), only: "arrivals/report")
    inspect(tab, 1, ["Cracks: Severe"])
    wait(3s)
    for step in [label("Discard", 2, 1), "Discard it"] { tab.click(step) }
    expect not becomes_true(40s, () => is_told_saved(tab) or not cards(tab).is_empty())
    expect tab.texts(css(".verdict")) == ["Not inspected", "Not inspected"]
    expect wall_of(awa, row, 1).verdict == :unseen
  })
}

test "she isn't told that it's saved while she's being asked whether to discard it"
    with scenarios, test_tabs {
  play(() => {
    (row, awa) = (add_row(head_mason()), surveyor("Awa"))
    tab = open_sheet(awa, row, 1)
    tab.set_network(:late_reply(10s), only: "arrivals/report")
    inspect(tab, 2, ["Cracks: Severe"])
    tab.click(label("Discard", 1, 2))
    wait(12s)
    tab.click("Discard it")
    watch(tab, awa, row, [])
  })
}

test "a discard that can't be sent yet hides the report, unless that will stay"
    with scenarios, test_tabs {
  play(() => {
    (row, awa, is_corrected) = (add_row(head_mason()), surveyor("Awa"), each(true, false))
    tab = open_sheet(awa, row, 1)
    tab.set_network(:late_reply(15s), only: "arrivals/report")
    inspect(tab, 2, ["Cracks: Severe"])
    id = copy reports_on(awa, row.wall(1), :near)[0].id
    if is_corrected { amend(awa, id, cracked(:severe), cracked(:slight)) }
    wait(5s)
    tab.set_network(:offline)
    for step in [label("Discard", 1, 2), "Discard it"] { tab.click(step) }
    left: List<Text> = if is_corrected { ["Slight cracks in the middle"] } else { [] }
    expect cards(tab) == left and tab.is_visible("Inspect: Wall shared with 2 B") != is_corrected
    expect read_visits(tab)
      == if is_corrected { "2 (worry 1), 3, 4, 5, 6, 7, 8" } else { "2, 3, 4, 5, 6, 7, 1, 8" }
    tab.click("Survey 2 B")
    expect tab.count(css(".hint")) == left.size

    regain_signal(tab)
    wait(1m)
    expect on_server(awa, row) == left
  })
}

// Watches house 1's sheet for 40 seconds. `answers` is what she last saved there, if she hasn't
// discarded it. Only that may show, and she may be told that it's saved only if the server has it.
fn watch(tab: BrowserTab, awa: TestClient, row: Row, answers: List<Text>) {
  for _ in 0..40 {
    expect cards(tab) == answers
    if is_told_saved(tab) {
      expect not answers.is_empty() and on_server(awa, row) == answers
    }

    wait(1s)
  }

  expect on_server(awa, row) == answers and unsent_note(tab) == ""
}

fn on_server(awa: TestClient, row: Row) -> List<Text> {
  reports_on(awa, row.wall(1), :near).map(it => describe(it.observation.findings))
}

test "whatever holds a report up, the sheet and its message go by what she did last"
    with scenarios, test_tabs {
  set_time_limit(4m)
  play(() => {
    (row, awa) = (add_row(head_mason()), surveyor("Awa"))
    tab = open_sheet(awa, row, 1)
    (delay, call): (test_server.NetworkMode, Str) = each(
      (:late_request(10s), "arrivals/report"),
      (:late_reply(10s), "arrivals/report"),
      (:lost_reply(1), "arrivals/report"),
      (:late_reply(2s), "copies/of_quarter"),
    )

    (steps, answers): (List<Text>, List<Text>) = each(
      ([], ["Slight cracks in the middle"]),
      ([label("Change", 1, 2), "Cracks: Severe", "Save report"], ["Severe cracks in the middle"]),
      ([label("Discard", 1, 2), "Discard it"], []),
    )

    tab.set_network(delay, only: call)
    inspect(tab, 2, ["Cracks: Slight"])
    for step in steps { tab.click(step) }
    watch(tab, awa, row, answers)
  })
}

// ## Two tabs

// Leaves her with no signal, with slight cracks waiting on 1/2 and their form open in the first
// tab.
fn open_two_tabs(awa: TestClient, row: Row) -> (BrowserTab, BrowserTab) {
  tab = set_out(awa, row, "/visits/{row.house(1)}")
  inspect(tab, 2, ["Cracks: Slight"])
  tab.click(label("Change", 1, 2))
  (tab, awa.open_tab("/unsent"))
}

fn change(tab: BrowserTab, answer: Str) {
  for step in [label("Change", 1, 2), answer, "Save report"] { tab.click(step) }
}

test "a change is saved, though another tab changed the report and sent it meanwhile"
    with scenarios, test_tabs {
  play(() => {
    (row, awa) = (add_row(head_mason()), surveyor("Awa"))
    (tab, other) = open_two_tabs(awa, row)
    change(other, "Damp: Slight")
    regain_signal(other)
    wait(30s)
    for step in ["Cracks: Severe", "Save report"] { tab.click(step) }
    wait(30s)
    expect on_server(awa, row) == ["Severe cracks in the middle"] and unsent_note(tab) == ""
    expect awa.send(Server.repairs.list(row.quarter)).map(it => it.is_in_warning) == [true]
  })
}

type Meanwhile = nothing | corrected | moved | withdrawn | discarded

test "whatever has become of a report, a change to it is saved, or stays as not accepted"
    with scenarios, test_tabs {
  set_time_limit(4m)
  play(() => {
    (row, awa, meanwhile) = (add_row(head_mason()), surveyor("Awa"), each(Meanwhile.all))
    (tab, other) = open_two_tabs(awa, row)
    for answer in ["Damp: Slight", "Lean: Slight"][..each(0, 1, 2)] { change(other, answer) }
    if meanwhile is :discarded {
      for step in [label("Discard", 1, 2), "Discard it"] { other.click(step) }
    }

    regain_signal(other)
    wait(30s)
    other.close()
    for saved in reports_on(awa, row.wall(1), :near) {
      match meanwhile {
        :corrected => amend(awa, saved.id, saved.observation.findings, cracked(:serious))
        :moved => move_to(awa, saved.id, row.wall(5), :near)
        :withdrawn => take_back(awa, saved.id, saved.observation.findings)
        else => {}
      }
    }

    wait(5s)
    for step in ["Cracks: Severe", "Save report"] { tab.click(step) }
    is_told = becomes_true(30s, () => is_told_saved(tab))
    expect is_told == (meanwhile is :nothing)
    if not is_told {
      expect tab.texts(css(".unsent .badge, .unsent li"))
        == ["Not accepted", "Severe cracks in the middle"]
      if meanwhile is not :corrected { return }
      tab.click(label("Send as a correction", 1, 2))
    }

    expect on_server(awa, row) == ["Severe cracks in the middle"]
  })
}

test "an earlier report's arrival isn't told as that of the one that she saved last"
    with scenarios, test_tabs {
  play(() => {
    (row, awa) = (add_row(head_mason()), surveyor("Awa"))
    tab = open_sheet(awa, row, 2)
    tab.set_network(:late_reply(10s), only: "arrivals/report")
    inspect(tab, 1, ["Cracks: Slight"])
    inspect(tab, 3, ["Cracks: Severe"])
    if each(true, false) {
      for step in [label("Discard", 2, 3), "Discard it"] { tab.click(step) }
    } else {
      _ = report(awa, row.wall(2), :near, cracked(:serious))
    }

    expect becomes_true(15s, () => tab.has_text(css("body"), "is saved."))
    expect tab.is_visible("Your report at 2 B, Wall shared with 1 A, is saved.")
    expect not becomes_true(30s, () => is_told_saved(tab))
  })
}
