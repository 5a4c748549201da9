import calls { Seen }
import tasks
import test_tabs { css }
import server/scenarios
import ./helpers/team { head_mason, surveyor }
import ./helpers/town { Street, add_house, add_street }
import ./houses
import ./main { play }

test "a wall is listed once, whichever house is named first" with scenarios {
  play(() => {
    mason = head_mason()
    Street { cisse, toure, maiga, .. } = add_street(mason)
    for adding in [
      Server.walls.add(cisse, :house(toure)),
      Server.walls.add(toure, :house(cisse)),
      Server.walls.add(maiga, :lane(:east)),
    ] {
      expect mason.send(adding) fails e and e.message == "That wall is already listed."
    }
  })
}

test "if a wall is listed from both its sides at once, only one call succeeds" with scenarios {
  play(() => {
    simulate(only: [], () => {
      mason = head_mason()
      Street { cisse, maiga, .. } = add_street(mason)
      both = [Server.walls.add(cisse, :house(maiga)), Server.walls.add(maiga, :house(cisse))]
      replies = tasks.map_index(2, i => mason.post_call(both[i]))
      expect replies.count(reply => reply.status() == 200) == 1
    })
  })
}

test "a shared wall stands between two different houses of one quarter" with scenarios {
  play(() => {
    mason = head_mason()
    (here, elsewhere) = (add_street(mason), add_street(mason, "Konofia"))
    expect mason.send(Server.walls.add(here.cisse, :house(here.cisse))) fails e
      and e.message == "A house can't share a wall with itself."
    expect mason.send(Server.walls.add(here.cisse, :house(elsewhere.toure))) fails e
      and e.message == "Those houses are in different quarters."
    expect mason.send(Server.walls.add(here.cisse, :house("east"))) fails e and e.kind is :not_found
  })
}

test "a house can't be removed until its walls are" with scenarios {
  play(() => {
    mason = head_mason()
    street = add_street(mason)
    removing = Server.houses.remove(Seen.of(mason.send(Server.houses.list(street.quarter))[1]))
    mason.send(Server.walls.remove(street.toure_maiga))
    expect mason.send(removing) fails e and e.message == "Remove this house's walls first."
    mason.send(Server.walls.remove(street.cisse_toure))
    mason.send(removing)
  })
}

test "a surveyor can't list or remove a wall" with scenarios {
  play(() => {
    (street, awa) = (add_street(head_mason()), surveyor("Awa"))
    expect awa.send(Server.walls.add(street.cisse, :lane(:west))) fails e and e.kind is :forbidden
    expect awa.send(Server.walls.remove(street.cisse_toure)) fails e and e.kind is :forbidden
  })
}

test "a head mason lists a wall in the register, and removes another" with scenarios, test_tabs {
  play(() => {
    mason = head_mason()
    tab = mason.open_tab("/quarters/{add_street(mason).quarter}/register")
    tab.click("Walls (3)")
    tab.click("Add a wall")
    tab.type("House on one side", "2 Touré")
    tab.type("On the other side", "1 Cissé")
    tab.click("Add wall")
    expect tab.is_visible("That wall is already listed.")
    tab.type("On the other side", "The lane to the north")
    tab.click("Add wall")
    tab.click("Remove 3 Maïga / east lane")
    tab.click("Remove wall")
    expect tab.texts(css("tbody tr > :nth-child(2)")) == ["Shared", "Shared", "Lane"]
    expect tab.texts(css("tbody tr > :first-child"))
      == ["1 Cissé / 2 Touré", "2 Touré / 3 Maïga", "2 Touré / north lane"]
  })
}

test "the walls between houses that touch on the plan are listed in one press"
    with scenarios, test_tabs {
  play(() => {
    (mason, awa) = (head_mason(), surveyor("Awa"))
    quarter_id = add_street(mason).quarter
    for (number, household) in [(4, "Kontao"), (5, "Traoré"), (7, "Yaro")] {
      _ = add_house(mason, quarter_id, number, household)
    }

    seen = Seen.of(mason.send(Server.walls.unlisted(quarter_id)))
    expect awa.send(Server.walls.add_unlisted(quarter_id, seen)) fails e and e.kind is :forbidden
    tab = mason.open_tab("/quarters/{quarter_id}/register")
    expect tab.is_visible("3 Maïga / 4 Kontao, 4 Kontao / 5 Traoré")
    tab.click("List 2 walls")
    expect tab.is_visible("Walls (5)") and not tab.is_visible("List 2 walls")
    expect mason.send(Server.walls.add_unlisted(quarter_id, seen)) fails e
      and e.code == "changed_elsewhere"
  })
}
