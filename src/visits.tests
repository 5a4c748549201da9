import test_tabs { css }
import server/scenarios
import ../share/findings { Findings, no_damage }
import ../share/plots { Compass }
import ./helpers/changes { cracked, report }
import ./helpers/readings { visit_order }
import ./helpers/team { head_mason, surveyor }
import ./helpers/town { add_house, add_street }
import ./main { play }
import ./sample
import ./walls

test "each report moves the next visit to where it would tell most" with scenarios {
  play(() => {
    (street, awa) = (add_street(head_mason()), surveyor("Awa"))
    expect visit_order(awa, street.quarter) == "3, 2, 1"
    _ = report(awa, street.cisse_toure, :far, cracked(:serious))
    expect visit_order(awa, street.quarter) == "1 (worry 4), 3, 2"
    _ = report(awa, street.toure_maiga, :near, cracked(:slight))
    _ = report(awa, street.maiga_lane, :far, cracked(:slight))
    expect visit_order(awa, street.quarter) == "1 (worry 4), 3 (worry 2)"
    _ = report(awa, street.cisse_toure, :near, no_damage)
    _ = report(awa, street.toure_maiga, :far, cracked(:severe))
    expect visit_order(awa, street.quarter) == "3 (worry 1)"
    _ = report(awa, street.maiga_lane, :near, no_damage)
    expect visit_order(awa, street.quarter) == ""
  })
}

test "of two equally worrying visits, the one that completes more is first" with scenarios {
  play(() => {
    mason = head_mason()
    street = add_street(mason)
    for compass in Compass.all {
      _ = mason.send(Server.walls.add(street.cisse, :lane(compass)))
    }

    _ = report(mason, street.cisse_toure, :far, Findings { ..cracked(:slight), damp: :slight })
    _ = report(mason, street.toure_maiga, :near, cracked(:slight))
    _ = report(mason, street.maiga_lane, :far, cracked(:slight))
    expect visit_order(mason, street.quarter) == "3 (worry 2), 1 (worry 2)"
  })
}

test "a full tie goes to the lower number, whichever house was listed first" with scenarios {
  play(() => {
    mason = head_mason()
    street = add_street(mason)
    sow = add_house(mason, street.quarter, 9, "Sow")
    yaro = add_house(mason, street.quarter, 8, "Yaro")
    _ = mason.send(Server.walls.add(sow, :house(yaro)))
    expect visit_order(mason, street.quarter) == "3, 2, 1, 8, 9"
  })
}

test "the sample's visits are shown in order, each with its reasons" with scenarios, test_tabs {
  play(() => {
    tab = surveyor("Awa").open_tab("/quarters/{head_mason().send(Server.sample.load())}")
    expect tab.texts(css(".next-visit h3")) == ["5 Traoré"]
    expect tab.texts(css(".house.next .house-number")) == ["5"]
    expect tab.texts(css(".list a"))
      == ["1 Cissé / 2 Touré", "2 Touré / 3 Maïga", "6 Djénépo / 8 Bocoum", "3 Maïga / 5 Traoré"]

    tab.click("Visits")
    expect tab.texts(css("h2")) == [
      "5 Traoré", "7 Nientao", "12 Diallo", "11 Sidibé", "13 Sow", "14 Koïta", "8 Bocoum",
      "1 Cissé",
    ]
    expect tab.texts(css(".reason"))[..4] == [
      "Completes 2 half-told reports · worry 24",
      "Completes 2 half-told reports · worry 5",
      "Completes 1 half-told report · worry 1",
      "No report is waiting on this house.",
    ]
    expect tab.texts(css(".best .told li")) == [
      "From 3 Maïga: Severe cracks in the middle. Serious lean away from this side",
      "From 4 Kontao: Serious damp on the left",
    ]
    left = tab.texts(css(".left"))
    expect left[0] == "Not visited · 6 faces to inspect"
      and left[7] == "Partly surveyed · 1 face to inspect"

    tab.click("Survey 7 Nientao")
    expect tab.texts(css(".hint")) == [
      "On the other side, as you face the wall: Slight cracks on the left",
      "On the other side, as you face the wall: Serious cracks in the middle",
    ]
  })
}

test "a rank can't be read as part of an address" with scenarios, test_tabs {
  play(() => {
    mason = head_mason()
    tab = mason.open_tab("/quarters/{mason.send(Server.sample.load())}")
    tab.resize(390, 800)
    for (screen, first) in [("Visits", "1st to visit"), ("Repairs", "1st on the list")] {
      tab.click(screen)
      expect tab.texts(css(".rank"))[0] == first
      (rank, name) = (tab.bounding_boxes(css(".rank"))[0], tab.bounding_boxes(css("li h2"))[0])
      expect rank.y + rank.height <= name.y
    }
  })
}
