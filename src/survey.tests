import calls { Edit }
import test_tabs { BrowserTab, css }
import server/scenarios { becomes_true, wait }
import ../share/findings { no_damage }
import ../share/plots { Plot }
import ./helpers/changes { cracked, report }
import ./helpers/team { head_mason, surveyor }
import ./helpers/town { add_house, add_street }
import ./houses { HouseDetails }
import ./main { play }
import ./sample
import ./walls

test "the overview counts and draws each wall, and follows the reports" with scenarios, test_tabs {
  play(() => {
    (mason, awa) = (head_mason(), surveyor("Awa"))
    street = add_street(mason)
    _ = mason.send(Server.walls.add(street.cisse, :house(street.maiga)))
    tab = mason.open_tab("/quarters/{street.quarter}")
    expect tab.texts(css(".stats dt + dd")) == ["0 of 8", "0", "0", "0 of 4"]

    _ = report(awa, street.cisse_toure, :far, cracked(:slight))
    _ = report(awa, street.toure_maiga, :near, cracked(:slight))
    _ = report(awa, street.maiga_lane, :near, no_damage)
    _ = report(awa, street.maiga_lane, :far, no_damage)
    expect becomes_true(
      15s,
      () => tab.texts(css(".stats dt + dd")) == ["4 of 8", "0", "2", "1 of 4"],
    )

    _ = report(awa, street.toure_maiga, :far, cracked(:slight))
    expect becomes_true(
      15s,
      () => tab.texts(css(".stats dt + dd")) == ["5 of 8", "1", "1", "1 of 4"],
    )
    expect tab.texts(css(".legend li")) == [
      "Damaged on both sides (1)",
      "Half-told (1)",
      "Damaged on one side (0)",
      "One face to see (0)",
      "Not inspected (1)",
      "Sound (1)",
    ]

    expect drawn(tab, :half_told) == "M240 89L240 191"
    expect drawn(tab, :both_sides) == "M360 89L360 191"
    expect drawn(tab, :sound) == "M480 89L480 191"
    expect tab.has_text(css("main"), "The register has 1 more wall, with no place on the plan.")
    expect tab.texts(css(".house-not_visited .house-number")) == ["1"]
    expect tab.texts(css(".house-surveyed .house-number")) == ["2"]

    tab.click("Register")
    expect tab.texts(css("tbody .status")) == ["Not visited", "Surveyed", "Partly surveyed"]
    expect tab.texts(css("tbody tr > :nth-child(4)")) == ["0 of 2", "2 of 2", "3 of 4"]
  })
}

test "a sound lane wall isn't drawn over the shared wall on the same side of its house"
    with scenarios, test_tabs {
  play(() => {
    mason = head_mason()
    street = add_street(mason)

    // The Cissé house now reaches past the Touré house, to the north and to the south.
    was = mason.send(Server.houses.list(street.quarter))[0].details
    longer = HouseDetails { ..was, plot: Plot { left: 3, top: 0, right: 6, bottom: 9 } }
    _ = mason.send(Server.houses.update(street.cisse, Edit.of(was, longer)))
    lane_wall = mason.send(Server.walls.add(street.cisse, :lane(:east)))
    for side in Side.all { _ = report(mason, lane_wall, side, no_damage) }
    _ = report(mason, street.cisse_toure, :near, no_damage)

    tab = mason.open_tab("/quarters/{street.quarter}")
    expect drawn(tab, :half_seen) == "M240 89L240 191"
    expect drawn(tab, :sound) == "M240 9L240 71M240 209L240 351"
  })
}

fn drawn(tab: BrowserTab, verdict: Verdict) -> Text? {
  tab.attribute(css(".plan .verdict-{verdict.name} .stroke"), "d")
}

test "every screen fits a phone or a tablet, even with the longest names"
    with scenarios, test_tabs {
  set_time_limit(3m)
  play(() => {
    mason = head_mason()
    street = add_street(mason, "Q".repeat(60))
    house_id = add_house(mason, street.quarter, 4, "M".repeat(60))
    wall_id = mason.send(Server.walls.add(street.maiga, :house(house_id)))
    for client in [copy mason, surveyor("Awa")] {
      _ = report(client, wall_id, :near, cracked(:severe))
    }

    tab = mason.open_tab("/")
    tab.resize(each(360, 700, 800, 1100), 740)
    expect not tab.overflows_horizontally(css("html"))
    for screen in [
      "",
      "/visits",
      "/visits/{house_id}",
      "/visits/{street.maiga}",
      "/walls/{wall_id}",
      "/repairs",
      "/duplicates",
      "/register",
    ] {
      address: Text = "/quarters/{street.quarter}{screen}"
      tab.visit(address)
      expect tab.is_visible("Overview") and not tab.overflows_horizontally(css("html"))
    }
  })
}

test "the screens with no signal fit a phone, even with the longest names"
    with scenarios, test_tabs {
  set_time_limit(2m)
  play(() => {
    mason = head_mason()
    street = add_street(mason, "Q".repeat(60))
    house_id = add_house(mason, street.quarter, 4, "M".repeat(60))
    _ = mason.send(Server.walls.add(street.maiga, :house(house_id)))
    sheet: Text = "/quarters/{street.quarter}/visits/{house_id}"
    tab = mason.open_tab(sheet)
    tab.resize(360, 740)
    wait(2s)
    tab.set_network(:offline)
    for step in [
      "Inspect: Wall shared with 3 Maïga",
      "Cracks: Severe",
      "Damp: None",
      "Lean: None",
      "Save report",
    ] {
      tab.click(step)
    }

    for address in [sheet, "/unsent", "/"] {
      tab.visit(address)
      wait(5s)
      expect tab.is_visible("1 report unsent") and not tab.overflows_horizontally(css("html"))
    }
  })
}

test "the plan's zoom buttons cover none of it on a phone" with scenarios, test_tabs {
  play(() => {
    mason = head_mason()
    tab = mason.open_tab("/quarters/{mason.send(Server.sample.load())}")
    tab.resize(360, 740)
    for button in ["Zoom in", "Zoom out", "Show all"] {
      expect not tab.bounding_box(button).overlaps(tab.bounding_box(css(".plan")))
    }
  })
}
