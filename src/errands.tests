import test_tabs { BrowserTab, css }
import server/scenarios { becomes_true, move_clock, wait }
import ../share/findings { no_damage }
import ./helpers/changes { cracked, report }
import ./helpers/team { head_mason, surveyor }
import ./helpers/town { add_row, add_street }
import ./main { play }
import ./rows { Side }

test "of two surveyors who pick one house, the second is told who is going"
    with scenarios, test_tabs {
  play(() => {
    visits = "/quarters/{add_street(head_mason()).quarter}/visits"
    (awa, sidi) = (surveyor("Awa").open_tab(visits), surveyor("Sidi").open_tab(visits))
    sidi.set_network(:late_request(2s))
    sidi.click("I'm going: 2 Touré")
    awa.click("I'm going: 2 Touré")
    expect awa.texts(css(".visit:nth-child(2) .badge")) == ["You're going today"]
    expect becomes_true(15s, () => sidi.is_visible("Awa is already going there today."))
    expect sidi.is_visible("Awa is going today") and not sidi.is_visible("Not going: 2 Touré")

    sidi.set_network(:ok)
    awa.click("Nobody home: 2 Touré")
    expect becomes_true(15s, () => sidi.is_visible("Nobody was home today"))
    sidi.click("I'm going: 2 Touré")
    sidi.click("Not going: 2 Touré")
    expect sidi.count(css(".visit .badge")) == 0
  })
}

test "nobody else can cancel an errand, and it ends at midnight" with scenarios {
  play(() => {
    (street, awa, sidi) = (add_street(head_mason()), surveyor("Awa"), surveyor("Sidi"))
    awa.send(Server.errands.announce(street.toure, :going))
    sidi.send(Server.errands.cancel(street.toure))
    wait(14h)
    expect sidi.send(Server.errands.announce(street.toure, :nobody_home)) fails e
      and e.kind is :invalid
    wait(1h)
    expect sidi.send(Server.errands.today(street.quarter)).is_empty()
    sidi.send(Server.errands.announce(street.toure, :going))
  })
}

// Returns the house that the overview names, and then the number that's ringed on its plan.
fn next_visit(tab: BrowserTab) -> List<Text> {
  tab.texts(css(".next-visit h3")) + tab.texts(css(".house.next .house-number"))
}

test "the next visit passes over a house where nobody's home, or that someone else is going to"
    with scenarios, test_tabs {
  play(() => {
    (row, awa, sidi) = (add_row(head_mason()), surveyor("Awa"), surveyor("Sidi"))
    _ = report(awa, row.wall(1), :near, cracked(:severe))
    _ = report(awa, row.wall(3), :near, cracked(:serious))
    _ = report(awa, row.wall(5), :near, cracked(:slight))
    (hers, his) = (awa.open_tab(row.at("")), sidi.open_tab(row.at("")))
    expect next_visit(hers) == ["2 B", "2"]
    for step in ["I'm going: 2 B", "Nobody home: 2 B", "I'm going: 4 D"] { hers.click(step) }
    expect next_visit(hers) == ["4 D", "4"]
    expect becomes_true(15s, () => next_visit(his) == ["6 F", "6"])
    expect sidi.open_tab(row.at("/visits")).texts(css("h2"))[..3] == ["2 B", "4 D", "6 F"]

    move_clock(24h)
    for tab in [hers, his] {
      expect becomes_true(15s, () => next_visit(tab) == ["2 B", "2"])
    }
  })
}

test "the overview says when today leaves no house, and when the survey does"
    with scenarios, test_tabs {
  play(() => {
    (street, awa, sidi) = (add_street(head_mason()), surveyor("Awa"), surveyor("Sidi"))
    awa.send(Server.errands.announce(street.cisse, :nobody_home))
    sidi.send(Server.errands.announce(street.toure, :nobody_home))
    sidi.send(Server.errands.announce(street.maiga, :going))
    tab = awa.open_tab("/quarters/{street.quarter}")
    expect next_visit(tab).is_empty()
      and tab.has_text(css(".next-visit"), "No house is left for today.")

    for wall_id in [street.cisse_toure, street.toure_maiga, street.maiga_lane] {
      for side in Side.all { _ = report(awa, wall_id, side, no_damage) }
    }

    tab.reload()
    expect tab.texts(css(".next-visit p")) == ["Every face has been inspected."]
  })
}
