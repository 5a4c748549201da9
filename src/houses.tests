import test_tabs { css }
import server/scenarios
import ./helpers/team { head_mason, surveyor }
import ./helpers/town { add_house, add_quarter }
import ./main { play }
import ./quarters

test "two houses in a quarter can't have the same number or the same ground" with scenarios {
  play(() => {
    mason = head_mason()
    quarter_id = add_quarter(mason)
    toure = add_house(mason, quarter_id, 2, "Touré")
    _ = add_house(mason, quarter_id, 1, "Cissé")
    _ = add_house(mason, add_quarter(mason, "Konofia"), 1, "Kontao")
    expect add_house(mason, quarter_id, 1, "Maïga") fails e
      and e.message == "Number 1 is already the Cissé house."

    listed = mason.send(Server.houses.list(quarter_id))
    expect listed.map(house => house.name) == ["1 Cissé", "2 Touré"]
    moved = HouseDetails {
      ..listed[1].details,
      plot: Plot { left: 5, top: 4, right: 8, bottom: 6 },
    }

    expect mason.send(Server.houses.update(toure, Edit.of(listed[1].details, moved))) fails e
      and e.message == "On the plan, that would overlap 1 Cissé."
  })
}

test "a quarter can't be removed until its houses are" with scenarios {
  play(() => {
    mason = head_mason()
    id = add_quarter(mason)
    _ = add_house(mason, id, 1, "Cissé")
    removing = Server.quarters.remove(id, Seen.of(mason.send(Server.quarters.one(id)).details))
    expect mason.send(removing) fails e
      and e.message == "Remove this quarter's houses first, or archive it instead."
    mason.send(Server.houses.remove(Seen.of(mason.send(Server.houses.list(id))[0])))
    mason.send(removing)
    expect add_house(mason, id, 1, "Cissé") fails e and e.kind is :not_found
  })
}

test "a surveyor can't add, change or remove a house" with scenarios {
  play(() => {
    (mason, awa) = (head_mason(), surveyor("Awa"))
    quarter_id = add_quarter(mason)
    id = add_house(mason, quarter_id, 1, "Cissé")
    house = copy awa.send(Server.houses.list(quarter_id))[0]
    expect add_house(awa, quarter_id, 2, "Touré") fails e and e.kind is :forbidden
    expect awa.send(Server.houses.update(id, Edit.of(house.details, house.details))) fails e
      and e.kind is :forbidden
    expect awa.send(Server.houses.remove(Seen.of(house))) fails e and e.kind is :forbidden
  })
}

test "a head mason adds a house, renames it and removes it" with scenarios, test_tabs {
  play(() => {
    mason = head_mason()
    quarter_id = add_quarter(mason)
    _ = add_house(mason, quarter_id, 7, "Cissé")
    tab = mason.open_tab("/quarters/{quarter_id}/register")
    tab.click("Add a house")
    expect tab.value("Number") == "8"
    tab.type("Household", "Toure")
    tab.click("Add house")
    tab.click("Change 8 Toure")
    tab.type("Household", "Touré")
    tab.click("Save")
    expect tab.texts(css("tbody tr > :first-child")) == ["7 Cissé", "8 Touré"]

    tab.click("Change 8 Touré")
    tab.click("Remove this house")
    tab.click("Remove")
    expect tab.texts(css("tbody tr > :first-child")) == ["7 Cissé"]

    awa = surveyor("Awa").open_tab("/quarters/{quarter_id}/register")
    expect awa.is_visible("7 Cissé")
    expect not awa.is_visible("Add a house") and not awa.is_visible("Change 7 Cissé")
  })
}

test "a house is placed by two corners, with the pointer or the keys" with scenarios, test_tabs {
  play(() => {
    mason = head_mason()
    quarter_id = add_quarter(mason)
    tab = mason.open_tab("/quarters/{quarter_id}/register")
    tab.click("Add a house")
    tab.type("Household", "Cissé")
    for key in ["right", "down", "enter"] { tab.press_in("Place on the plan", key) }
    grid = tab.bounding_box("Place on the plan")
    tab.point_at("Place on the plan", grid.width * 4.5 / 30.0, grid.height * 2.5 / 20.0)
    tab.pointer_down()
    tab.pointer_up()
    expect tab.is_visible("It covers 4 × 2 squares.")
    tab.click("Add house")
    expect mason.send(Server.houses.list(quarter_id))[0].details.plot
      == Plot { left: 1, top: 1, right: 5, bottom: 3 }

    tab.click("Change 1 Cissé")
    tab.click("Take it off the plan")
    tab.click("Save")
    expect mason.send(Server.houses.list(quarter_id))[0].details.plot is none
  })
}
