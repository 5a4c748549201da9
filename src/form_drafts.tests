// What's been entered in a form isn't lost until it's saved or given up. The page keeps text by
// itself, but not grades or a place on the plan, so list here each form that has more than text.
import test_tabs { BrowserTab }
import server/scenarios { TestClient, wait }
import ../share/findings { describe }
import ../share/plots { Plot }
import ./helpers/changes { cracked, report }
import ./helpers/readings { first_wall, wall_of }
import ./helpers/tabs { inspect, label, open_house, regain_signal, set_out }
import ./helpers/team { head_mason }
import ./helpers/town { Street, add_row, add_street, close_year_today }
import ./houses
import ./main { play }

table Form      | opener: Str                         | submit: Str {
  new_report    | "Inspect: Wall shared with 2 Touré" | "Save report"
  correction    | "Correct: Wall shared with 2 Touré" | "Save report"
  new_house     | "Add a house"                       | "Add house"
  changed_house | "Change 3 Maïga"                    | "Save"
}

fn Form.is_for_report(self) -> Bool { self is :new_report | :correction }

type Mishap = dismissed | reloaded | not_sent | tab_closed

test "a form's answers outlast a mishap" with scenarios, test_tabs {
  set_time_limit(3m)
  play(() => {
    (mason, form) = (head_mason(), each(Form.all))
    street = add_street(mason)
    var tab = fill_in(mason, street, form)
    mishap = each(Mishap.all)
    match mishap {
      :dismissed => {
        tab.press("escape")  // A tap beside the form does the same.
        expect is_listed(tab, [if form.is_for_report() { "Severe" } else { "Yaro" }])
      }
      :reloaded => tab.reload()
      :not_sent => {
        tab.set_network(:offline)
        tab.click(form.submit)
        wait(1m)
        tab.set_network(:ok)
        tab.reload()
      }
      :tab_closed => {
        address = tab.address()
        tab.close()
        tab = mason.open_tab(address)
      }
    }

    // A new report that was saved with no signal goes by itself.
    if (form, mishap) != (:new_report, :not_sent) {
      tab.click(form.opener)
      tab.click(form.submit)
    }

    if form.is_for_report() {
      expect describe(first_wall(mason, street).near.findings) == "Severe cracks on the left"
    } else {
      house = mason.send(Server.houses.list(street.quarter)).last()?.details
      expect house?.household == "Yaro"
      expect house?.plot == Plot { left: 0, top: 0, right: 2, bottom: 1 }
    }
  })
}

// Otherwise it could be saved unnoticed, along with a later change.
test "a canceled change doesn't come back" with scenarios, test_tabs {
  play(() => {
    (mason, form) = (head_mason(), each(Form.correction, Form.new_house, Form.changed_house))
    tab = fill_in(mason, add_street(mason), form)
    tab.click("Cancel")
    if each(true, false) { tab.reload() }
    tab.click(form.opener)
    if form.is_for_report() {
      expect tab.is_checked("Cracks: Slight")
    } else {
      expect tab.value("Household") == if form is :new_house { "" } else { "Maïga" }
    }
  })
}

test "a new report's answers outlast Cancel, until they're discarded" with scenarios, test_tabs {
  play(() => {
    mason = head_mason()
    tab = fill_in(mason, add_street(mason), :new_report)
    for step in ["Cancel", Form.new_report.opener] { tab.click(step) }
    expect tab.is_checked("Cracks: Severe")
    for step in ["Cancel", "Discard", Form.new_report.opener] { tab.click(step) }
    expect not tab.is_checked("Cracks: Severe")
  })
}

fn fill_in(mason: TestClient, street: Street, form: Form) -> BrowserTab {
  if form is :correction {
    _ = report(mason, street.cisse_toure, :near, cracked(:slight))
  }

  screen: Text = if form.is_for_report() { "visits/{street.cisse}" } else { "register" }
  tab = mason.open_tab("/quarters/{street.quarter}/{screen}")
  tab.click(form.opener)
  if form.is_for_report() {
    for answer in ["Cracks: Severe", "Cracks: Left", "Damp: None", "Lean: None"] {
      tab.click(answer)
    }
  } else {
    tab.type("Household", "Yaro")
    for key in ["enter", "right", "enter"] { tab.press_in("Place on the plan", key) }
  }

  tab
}

test "a change to a waiting report outlasts a reload, but not Cancel" with scenarios, test_tabs {
  play(() => {
    mason = head_mason()
    row = add_row(mason)
    tab = set_out(mason, row)
    open_house(tab, row, 1)
    inspect(tab, 2, ["Cracks: Slight"])
    for step in [label("Change", 1, 2), "Cracks: Severe"] { tab.click(step) }
    tab.reload()
    tab.click(label("Change", 1, 2))
    expect tab.is_checked("Cracks: Severe")
    for step in ["Cancel", label("Change", 1, 2)] { tab.click(step) }
    expect tab.is_checked("Cracks: Slight")
  })
}

// ## What's listed as not saved

fn is_listed(tab: BrowserTab, answers: [Str]) -> Bool {
  (_, listed) = tab.screen().cut_text("You typed this earlier, and it hasn't been saved.")
  listed is some(text) and answers.all(it => text.contains(it))
}

test "a change that's begun on the Unsent screen is listed there, even after its report has gone"
    with scenarios, test_tabs {
  play(() => {
    mason = head_mason()
    row = add_row(mason)
    tab = set_out(mason, row, "/visits/{row.house(5)}")
    inspect(tab, 4, ["Cracks: Slight"])
    for step in ["1 report unsent", label("Change", 5, 4), "Cracks: Severe"] { tab.click(step) }
    tab.type("Note", "By the door")
    is_canceled = each(false, true)
    if is_canceled { tab.click("Cancel") } else { tab.press("escape") }
    expect is_listed(tab, ["Severe", "By the door"]) != is_canceled

    regain_signal(tab)
    expect wall_of(mason, row, 4).worry == 1
    expect is_listed(tab, ["Severe", "By the door"]) != is_canceled
    tab.reload()
    expect is_listed(tab, ["Severe", "By the door"]) != is_canceled
    tab.click("Visits in Sankoré")
    way_back = "A change to a report wasn't saved"
    expect tab.is_visible(way_back) != is_canceled
    if is_canceled { return }

    for step in [way_back, "Discard"] { tab.click(step) }
    expect not is_listed(tab, [])
    tab.click("Visits in Sankoré")
    expect not tab.is_visible(way_back)
  })
}

test "each form for an unsent report lists its draft, on each screen that has it"
    with scenarios, test_tabs {
  play(() => {
    (mason, is_refused) = (head_mason(), each(false, true))
    row = add_row(mason)
    sheet: Text = "/visits/{row.house(1)}"
    tab = set_out(mason, row, sheet)
    inspect(tab, 2, ["Cracks: Slight"])
    if is_refused {
      close_year_today(mason, row.quarter)
      regain_signal(tab, still_unsent: "1 report unsent · 1 not accepted")
    }

    // A closed year's report isn't on the sheet.
    tab.visit(if is_refused or each(true, false) { "/unsent" } else { row.at(sheet) })
    wait(5s)
    tab.click(label(if is_refused { "Begin a report for 2028" } else { "Change" }, 1, 2))
    tab.click("Damp: Serious")
    tab.press("escape")
    expect is_listed(tab, ["Serious"])
  })
}
