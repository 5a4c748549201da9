import test_tabs { css }
import server/scenarios { TestClient, anonymous, wait }
import ./account { head_mason }
import ./main { play }
import ./people { surveyor }

pub fn day(text: Str) -> time.Date { time.Date.parse(text) else panic("not a date") }

// A scene starts on 2027-03-01, which is 40 days before this quarter's replastering.
pub fn add_quarter(mason: TestClient, name: Name = "Sankoré") -> Text {
  mason.send(Server.quarters.add(QuarterDetails { name, replastering: day("2027-04-10") }))
}

test "a head mason adds a quarter, moves its day and removes it" with scenarios, test_tabs {
  play(() => {
    tab = head_mason().open_tab("/")
    tab.click("Add a quarter")
    tab.type("Name", "Sankoré")
    for (typed, refusal) in [
      ("2027-02-28", "That day has already passed."),
      ("2029-01-01", "Choose a day this year or next."),
    ] {
      tab.type("Replastering day", typed)
      tab.click("Add quarter")
      expect tab.is_visible(refusal)
    }

    tab.type("Replastering day", "2027-04-10")
    tab.click("Add quarter")
    expect tab.is_visible("Replastering in 40 days, on April 10, 2027")

    tab.click("Manage")
    tab.click("Change the name or day")
    tab.type("Replastering day", "2028-03-01")
    tab.click("Save")
    expect tab.is_visible("This is the survey of 2027, so choose a day in that year.")
    tab.type("Replastering day", "2027-03-01")
    tab.click("Save")
    expect tab.is_visible("Replastering is today")

    tab.click("Manage")
    tab.click("Remove this quarter")
    tab.click("Remove")
    expect tab.address() == "/" and tab.count(css(".card")) == 0
  })
}

test "two quarters can't have the same name" with scenarios {
  play(() => {
    mason = head_mason()
    _ = add_quarter(mason)
    expect add_quarter(mason, " SANKORÉ") fails e and e.message.contains("already a quarter")
  })
}

test "a surveyor can only read the quarters, and a visitor can't do that"
    with scenarios, test_tabs {
  play(() => {
    (id, awa) = (add_quarter(head_mason()), surveyor("Awa"))
    details = awa.send(Server.quarters.one(id)).details
    expect add_quarter(awa, "Konofia") fails e and e.kind is :forbidden
    expect awa.send(Server.quarters.update(id, Edit.of(details, details))) fails e
      and e.kind is :forbidden
    expect awa.send(Server.quarters.remove(id, Seen.of(details))) fails e and e.kind is :forbidden
    expect anonymous().send(Server.quarters.list()) fails e and e.kind is :signed_out

    tab = awa.open_tab("/")
    expect not tab.is_visible("Add a quarter")
    tab.click("Sankoré")
    expect tab.is_visible("Overview") and not tab.is_visible("Manage")
  })
}
