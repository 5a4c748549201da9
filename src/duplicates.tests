import tasks
import test_tabs { css }
import server/scenarios { TestClient, becomes_true, kill, start }
import ../share/findings { no_damage }
import ./helpers/changes { amend, choose, cracked, damp, first_dispute, first_job, report }
import ./helpers/readings { first_wall }
import ./helpers/team { head_mason, invited, surveyor }
import ./helpers/town { Street, add_row, add_street }
import ./main { play }
import ./repairs

data Scene { mason: TestClient, sidi: TestClient, street: Street, clean_id: Text, cracked_id: Text }

// Awa found both faces of a wall free of damage, but Sidi found a crack in one of them.
fn disagree() -> Scene {
  (mason, awa, sidi) = (head_mason(), surveyor("Awa"), surveyor("Sidi"))
  street = add_street(mason)
  _ = report(awa, street.cisse_toure, :near, no_damage)
  clean_id = report(awa, street.cisse_toure, :far, no_damage)
  cracked_id = report(sidi, street.cisse_toure, :far, cracked(:slight))
  Scene { mason, sidi, street, clean_id, cracked_id }
}

test "the head mason chooses a report, and can change that choice" with scenarios, test_tabs {
  play(() => {
    Scene { mason, street, .. } = disagree()
    tab = mason.open_tab("/quarters/{street.quarter}/duplicates")
    expect tab.texts(css("h2")) == ["1 Cissé / 2 Touré"] and tab.is_visible("Seen from 2 Touré")
    expect tab.texts(css("nav .count")) == ["1"] and first_wall(mason, street).verdict == :one_side

    tab.click("Keep Awa's report")
    expect tab.texts(css(".report .badge")) == ["Chosen", "Set aside"]
      and tab.is_visible("Settled by Boubacar")
    expect tab.count(css("nav .count")) == 0 and first_wall(mason, street).verdict == :sound

    tab.click("Keep Sidi's report")
    expect tab.texts(css(".report .badge")) == ["Set aside", "Chosen"]
    expect first_wall(mason, street).verdict == :one_side
  })
}

test "a surveyor sees the duplicates, but can't choose" with scenarios, test_tabs {
  play(() => {
    Scene { sidi, street, cracked_id, .. } = disagree()
    tab = sidi.open_tab("/quarters/{street.quarter}/duplicates")
    expect tab.is_visible("Waiting for the head mason") and not tab.is_visible("Keep Sidi's report")
    tab.click("1 Cissé / 2 Touré")
    expect tab.has_text(css(".summary"), "The head mason has duplicates to choose between.")
    expect sidi.send(
      Server.duplicates.choose(first_dispute(sidi, street.quarter), cracked_id)
    ) fails e and e.kind is :forbidden
  })
}

test "a choice lasts through a restart, but not a correction or a new report" with scenarios {
  play(() => {
    Scene { mason, sidi, street, clean_id, cracked_id } = disagree()
    choose(mason, street.quarter, clean_id)
    amend(sidi, cracked_id, cracked(:slight), cracked(:slight))
    kill()
    start([])
    expect first_wall(mason, street).verdict == :sound

    if each(true, false) {
      amend(sidi, cracked_id, cracked(:slight), cracked(:severe))
    } else {
      _ = report(mason, street.cisse_toure, :far, cracked(:severe))
    }

    expect first_wall(mason, street).far.findings == cracked(:severe)
    expect mason.send(Server.duplicates.list(street.quarter))[0].chosen_by is none
  })
}

test "a choice is refused if a correction overtakes it" with scenarios, test_tabs {
  play(() => {
    Scene { mason, sidi, street, cracked_id, .. } = disagree()
    tab = mason.open_tab("/quarters/{street.quarter}/duplicates")
    tab.set_network(:late_request(2s))
    tab.click("Keep Awa's report")
    amend(sidi, cracked_id, cracked(:slight), cracked(:severe))
    expect becomes_true(
      15s,
      () => tab.has_text(css("body"), "These reports have changed since you read them."),
    )
    expect first_wall(mason, street).far.awaits_choice
  })
}

test "of two head masons who choose at once, one is asked to look again" with scenarios {
  play(() => {
    Scene { mason, street, clean_id, cracked_id, .. } = disagree()
    (seen, ids) = (first_dispute(mason, street.quarter), [clean_id, cracked_id])
    expect mason.send(Server.duplicates.choose(seen, "another")) fails e and e.kind is :invalid
    masons = [mason, invited("Fanta", :head_mason).0]
    simulate(only: [], () => {
      replies = tasks.map_index(2, i => masons[i].post_call(Server.duplicates.choose(seen, ids[i])))
      expect replies.count(reply => reply.status() == 200) == 1
    })
  })
}

test "each disputed face is counted, and each report has its own drawing"
    with scenarios, test_tabs {
  play(() => {
    Scene { mason, street, .. } = disagree()
    _ = report(mason, street.cisse_toure, :near, no_damage)
    tab = mason.open_tab("/quarters/{street.quarter}/duplicates")
    expect tab.texts(css("nav .count")) == ["2"]
    expect tab.count(css(".tick")) == 3 and tab.count(css(".crack")) == 1
  })
}

test "the kept report counts as it read, until the head mason chooses again"
    with scenarios, test_tabs {
  play(() => {
    (mason, awa, sidi) = (head_mason(), surveyor("Awa"), surveyor("Sidi"))
    row = add_row(mason)
    _ = report(sidi, row.wall(1), :far, no_damage)
    id = report(awa, row.wall(1), :near, cracked(:severe))
    _ = report(sidi, row.wall(1), :near, no_damage)
    tab = mason.open_tab(row.at("/duplicates"))
    tab.click("Keep Awa's report")
    expect tab.count(css(".kept")) == 0

    amend(awa, id, cracked(:severe), damp(:slight))
    for screen in ["/duplicates", "/visits/{row.house(1)}", "/walls/{row.wall(1)}"] {
      tab.visit(row.at(screen))
      expect tab.texts(css(".report li"))[..2] == ["Slight damp all along", "No damage"]
      expect tab.texts(css(".kept b, .kept li"))
        == ["Boubacar had kept Awa's report, which then read:", "Severe cracks in the middle"]
    }

    tab.click("Repairs")
    expect tab.texts(css(".findings li"))
      == ["Severe cracks in the middle", "Slight damp all along", "No damage"]
    expect tab.texts(css(".repair .badge, .worry"))
      == ["Damaged on one side", "Worry 17", "Duplicates to settle"]
    expect tab.texts(css(".severe a")) == ["1 A / 2 B"]

    amend(awa, id, damp(:slight), no_damage)
    tab.reload()
    expect tab.texts(css(".worry, .severe a")) == ["1 A / 2 B", "Worry 16"]

    tab.visit(row.at("/duplicates"))
    tab.click("Keep Sidi's report")
    tab.click("1 A / 2 B")
    expect tab.texts(css(".summary .badge")) == ["Sound"] and tab.count(css(".kept")) == 0
  })
}

test "a wall whose only damage is in what was kept can be marked repaired" with scenarios {
  play(() => {
    Scene { mason, sidi, street, cracked_id, .. } = disagree()
    choose(mason, street.quarter, cracked_id)
    amend(sidi, cracked_id, cracked(:slight), no_damage)
    expect first_wall(mason, street).repaired_at is none
    mason.send(Server.repairs.set_done(first_job(mason, street.quarter), true))
    wall = first_wall(mason, street)
    expect wall.verdict == :one_side and wall.repaired_at is not none
  })
}
