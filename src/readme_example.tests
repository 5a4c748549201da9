// The steps under "Try it" in README.md. Change the two together.
import test_tabs { css, open_tab }
import server/scenarios
import ./helpers/tabs { begin_report }
import ./helpers/team { sign_in_by_form }
import ./main { play }

test "the README's example leads from signing in to a wall on the repair list"
    with scenarios, test_tabs {
  play(() => {
    tab = open_tab("/")
    sign_in_by_form(tab, "boubacar", "a-password")
    tab.click("Add a quarter")
    tab.type("Name", "Sankoré")
    tab.type("Replastering day", "2027-04-10")
    for step in ["Add quarter", "Register"] { tab.click(step) }
    for household in ["Cissé", "Touré"] {
      tab.click("Add a house")
      tab.type("Household", household)
      tab.click("Add house")
    }

    for step in ["Walls (0)", "Add a wall"] { tab.click(step) }
    tab.type("House on one side", "1 Cissé")
    tab.type("On the other side", "2 Touré")
    for step in ["Add wall", "Visits", "Survey 1 Cissé"] { tab.click(step) }
    begin_report(tab, "2 Touré", ["Cracks: Severe", "Damp: None", "Lean: None", "Save report"])

    tab.click("Visits")
    expect tab.texts(css(".visit h2, .reason"))
      == ["2 Touré", "Completes 1 half-told report · worry 16"]
    tab.click("Survey 2 Touré")
    begin_report(tab, "1 Cissé", ["Cracks: None", "Damp: Slight", "Lean: None", "Save report"])
    tab.click("Repairs")
    expect tab.texts(css(".repair h2, .verdict, .worry"))
      == ["1 Cissé / 2 Touré", "Damaged on both sides", "Worry 17"]
  })
}
