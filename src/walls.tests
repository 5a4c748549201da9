import calls { Seen }
import tasks
import test_tabs { css }
import server/scenarios { TestClient }
import ./account { head_mason }
import ./houses { add_house }
import ./main { play }
import ./people { surveyor }
import ./quarters { add_quarter }

// The ids of a quarter with three houses in a row, the two walls between them, and a lane wall.
pub data Street {
  quarter: Text,
  cisse: Text,
  toure: Text,
  maiga: Text,
  cisse_toure: Text,
  toure_maiga: Text,
  maiga_lane: Text,
}

pub fn add_street(mason: TestClient, name: Str = "Sankoré") -> Street {
  quarter = add_quarter(mason, name)
  cisse = add_house(mason, quarter, 1, "Cissé")
  toure = add_house(mason, quarter, 2, "Touré")
  maiga = add_house(mason, quarter, 3, "Maïga")
  cisse_toure = mason.send(Server.walls.add(cisse, :house(toure)))
  toure_maiga = mason.send(Server.walls.add(maiga, :house(toure)))
  maiga_lane = mason.send(Server.walls.add(maiga, :lane(:east)))
  Street { quarter, cisse, toure, maiga, cisse_toure, toure_maiga, maiga_lane }
}

// The ids of a quarter with houses 1 to 8 in a row.
pub data Row { quarter: Text, houses: List<Text>, walls: List<Text> }

pub fn Row.house(self, number: Int) -> Text { @houses[number - 1] }

// Returns the wall between that house and the next, whose near face is in that house.
pub fn Row.wall(self, number: Int) -> Text { @walls[number - 1] }

pub fn Row.at(self, screen: Str) -> Text { "/quarters/{@quarter}{screen}" }

pub fn add_row(mason: TestClient) -> Row {
  var row = Row { quarter: add_quarter(mason), houses: [], walls: [] }
  for i, household in ["A", "B", "C", "D", "E", "F", "G", "H"] {
    house = add_house(mason, row.quarter, i + 1, household)
    if row.houses.last() is some(neighbor) {
      row.walls.push(mason.send(Server.walls.add(neighbor, :house(house))))
    }

    row.houses.push(house)
  }

  row
}

test "a wall is listed once, whichever house is named first" with scenarios {
  play(() => {
    mason = head_mason()
    Street { cisse, toure, maiga, .. } = add_street(mason)
    for adding in [
      Server.walls.add(cisse, :house(toure)),
      Server.walls.add(toure, :house(cisse)),
      Server.walls.add(maiga, :lane(:east)),
    ] {
      expect mason.send(adding) fails e and e.message == "That wall is already listed."
    }
  })
}

test "if a wall is listed from both its sides at once, only one call succeeds" with scenarios {
  play(() => {
    simulate(only: [], () => {
      mason = head_mason()
      Street { cisse, maiga, .. } = add_street(mason)
      both = [Server.walls.add(cisse, :house(maiga)), Server.walls.add(maiga, :house(cisse))]
      replies = tasks.map_index(2, i => mason.post_call(both[i]))
      expect replies.count(reply => reply.status() == 200) == 1
    })
  })
}

test "a shared wall stands between two different houses of one quarter" with scenarios {
  play(() => {
    mason = head_mason()
    (here, elsewhere) = (add_street(mason), add_street(mason, "Konofia"))
    expect mason.send(Server.walls.add(here.cisse, :house(here.cisse))) fails e
      and e.message == "A house can't share a wall with itself."
    expect mason.send(Server.walls.add(here.cisse, :house(elsewhere.toure))) fails e
      and e.message == "Those houses are in different quarters."
    expect mason.send(Server.walls.add(here.cisse, :house("east"))) fails e and e.kind is :not_found
  })
}

test "a house can't be removed until its walls are" with scenarios {
  play(() => {
    mason = head_mason()
    street = add_street(mason)
    removing = Server.houses.remove(Seen.of(mason.send(Server.houses.list(street.quarter))[1]))
    mason.send(Server.walls.remove(street.toure_maiga))
    expect mason.send(removing) fails e and e.message == "Remove this house's walls first."
    mason.send(Server.walls.remove(street.cisse_toure))
    mason.send(removing)
  })
}

test "a surveyor can't list or remove a wall" with scenarios {
  play(() => {
    (street, awa) = (add_street(head_mason()), surveyor("Awa"))
    expect awa.send(Server.walls.add(street.cisse, :lane(:west))) fails e and e.kind is :forbidden
    expect awa.send(Server.walls.remove(street.cisse_toure)) fails e and e.kind is :forbidden
  })
}

test "a head mason lists a wall in the register, and removes another" with scenarios, test_tabs {
  play(() => {
    mason = head_mason()
    tab = mason.open_tab("/quarters/{add_street(mason).quarter}/register")
    tab.click("Walls (3)")
    tab.click("Add a wall")
    tab.type("House on one side", "2 Touré")
    tab.type("On the other side", "1 Cissé")
    tab.click("Add wall")
    expect tab.is_visible("That wall is already listed.")
    tab.type("On the other side", "The lane to the north")
    tab.click("Add wall")
    tab.click("Remove 3 Maïga / east lane")
    tab.click("Remove wall")
    expect tab.texts(css("tbody tr > :nth-child(2)")) == ["Shared", "Shared", "Lane"]
    expect tab.texts(css("tbody tr > :first-child"))
      == ["1 Cissé / 2 Touré", "2 Touré / 3 Maïga", "2 Touré / north lane"]
  })
}

test "the walls between houses that touch on the plan are listed in one press"
    with scenarios, test_tabs {
  play(() => {
    (mason, awa) = (head_mason(), surveyor("Awa"))
    quarter_id = add_street(mason).quarter
    for (number, household) in [(4, "Kontao"), (5, "Traoré"), (7, "Yaro")] {
      _ = add_house(mason, quarter_id, number, household)
    }

    seen = Seen.of(mason.send(Server.walls.unlisted(quarter_id)))
    expect awa.send(Server.walls.add_unlisted(quarter_id, seen)) fails e and e.kind is :forbidden
    tab = mason.open_tab("/quarters/{quarter_id}/register")
    expect tab.is_visible("3 Maïga / 4 Kontao, 4 Kontao / 5 Traoré")
    tab.click("List 2 walls")
    expect tab.is_visible("Walls (5)") and not tab.is_visible("List 2 walls")
    expect mason.send(Server.walls.add_unlisted(quarter_id, seen)) fails e
      and e.code == "changed_elsewhere"
  })
}
