import test_tabs { css }
import server/scenarios { becomes_true, wait }
import ./account { head_mason }
import ./main { play }
import ./people { surveyor }
import ./walls { add_street }

test "of two surveyors who pick one house, the second is told who is going"
    with scenarios, test_tabs {
  play(() => {
    visits = "/quarters/{add_street(head_mason()).quarter}/visits"
    (awa, sidi) = (surveyor("Awa").open_tab(visits), surveyor("Sidi").open_tab(visits))
    sidi.set_network(:late_request(2s))
    sidi.click("I'm going: 2 Touré")
    awa.click("I'm going: 2 Touré")
    expect awa.texts(css(".visit:nth-child(2) .badge")) == ["You're going today"]
    expect becomes_true(15s, () => sidi.is_visible("Awa is already going there today."))
    expect sidi.is_visible("Awa is going today") and not sidi.is_visible("Not going: 2 Touré")

    sidi.set_network(:ok)
    awa.click("Nobody home: 2 Touré")
    expect becomes_true(15s, () => sidi.is_visible("Nobody was home today"))
    sidi.click("I'm going: 2 Touré")
    sidi.click("Not going: 2 Touré")
    expect sidi.count(css(".visit .badge")) == 0
  })
}

test "nobody else can cancel an errand, and it ends at midnight" with scenarios {
  play(() => {
    (street, awa, sidi) = (add_street(head_mason()), surveyor("Awa"), surveyor("Sidi"))
    awa.send(Server.errands.announce(street.toure, :going))
    sidi.send(Server.errands.cancel(street.toure))
    wait(14h)
    expect sidi.send(Server.errands.announce(street.toure, :nobody_home)) fails e
      and e.kind is :invalid
    wait(1h)
    expect sidi.send(Server.errands.today(street.quarter)).is_empty()
    sidi.send(Server.errands.announce(street.toure, :going))
  })
}
