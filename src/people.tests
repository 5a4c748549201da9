import tasks
import test_tabs { css }
import server/scenarios { TestClient, anonymous, checkpoint, wait }
import ./account
import ./helpers/team { head_mason, id_of, invited, mailed_code, signed_in }
import ./main { play }
import ./reset
import ./roles { Role }

test "a head mason invites another, demotes them, and disables them" with scenarios, test_tabs {
  play(() => {
    (tab, since) = (head_mason().open_tab("/"), checkpoint())
    tab.click("The team")
    tab.type("Their name", "Awa")
    tab.type("Their email", "awa@example.com")
    tab.type("Their role", "Head mason")
    tab.click("Invite")
    anonymous().send(Server.reset.set_password(mailed_code("Awa", since), "a-password"))

    awa = signed_in("Awa")
    expect awa.send(Server.people.list()).size == 2
    tab.click("Make awa@example.com surveyor")
    expect awa.send(Server.people.list()) fails e and e.kind is :forbidden
    tab.click("Disable awa@example.com")
    expect awa.send(Server.people.list()) fails e and e.kind is :signed_out
  })
}

test "a surveyor can't invite anyone, give a role or disable an account" with scenarios {
  play(() => {
    ((awa, awa_id), (_, sidi_id)) = (invited("Awa", :surveyor), invited("Sidi", :surveyor))
    inviting = Server.people.invite("Oumar", "oumar@example.com", :surveyor)
    expect awa.send(inviting) fails e and e.kind is :forbidden
    expect awa.send(Server.people.set_role(awa_id, :head_mason)) fails e and e.kind is :forbidden
    expect awa.send(Server.people.set_disabled(sidi_id, true)) fails e and e.kind is :forbidden
  })
}

test "a head mason can disable another, even the first, but not themselves" with scenarios {
  play(() => {
    ((awa, awa_id), first) = (invited("Awa", :head_mason), head_mason())
    awa.send(Server.people.set_disabled(id_of(awa, "Boubacar"), true))
    expect first.send(Server.people.list()) fails e and e.kind is :signed_out
    expect awa.send(Server.people.set_disabled(awa_id, true)) fails e and e.kind is :forbidden
  })
}

// ## Invitations from someone who is no longer a head mason

// Returns the code in the link that's mailed.
fn send_invitation(mason: TestClient, name: Str, role: Role) -> Text {
  since = checkpoint()
  mason.send(Server.people.invite(name, "{name.lower_ascii()}@example.com", role))
  mailed_code(name, since)
}

// Returns whether the link worked.
fn join(code: Str) -> Bool {
  anonymous().send(Server.reset.set_password(code, "a-password")) catch e {
    expect e.code == "bad-link"
    return false
  }

  true
}

test "a head mason's unused invitations end when he's disabled or made a surveyor" with scenarios {
  play(() => {
    (boubacar, (hama, hama_id)) = (head_mason(), invited("Hama", :head_mason))
    expect join(send_invitation(hama, "Awa", :surveyor))
    oumars = send_invitation(hama, "Oumar", :head_mason)
    sidis = send_invitation(hama, "Sidi", :surveyor)
    fantas = send_invitation(boubacar, "Fanta", :surveyor)
    if each(true, false) {
      boubacar.send(Server.people.set_disabled(hama_id, true))
    } else {
      boubacar.send(Server.people.set_role(hama_id, :surveyor))
    }

    expect not join(oumars) and not join(sidis)
    wait(1h)
    since = checkpoint()
    for name in ["oumar", "sidi"] {
      anonymous().send(Server.reset.send_link("{name}@example.com"))
    }

    wait(1m)
    expect since.outgoing_calls("MAIL").is_empty()
    expect join(fantas) and signed_in("Awa").send(Server.account.me()).name == "Awa"

    boubacar.send(Server.people.set_disabled(hama_id, false))
    boubacar.send(Server.people.set_role(hama_id, :head_mason))
    afresh = send_invitation(boubacar, "Sidi", :surveyor)
    expect not join(oumars) and not join(sidis) and join(afresh)
  })
}

test "the team screen says who invited each person, even once he's disabled"
    with scenarios, test_tabs {
  play(() => {
    (boubacar, (hama, hama_id)) = (head_mason(), invited("Hama", :head_mason))
    expect join(send_invitation(hama, "Awa", :surveyor))
    for mason in [hama, boubacar] { _ = send_invitation(mason, "Fanta", :surveyor) }
    _ = send_invitation(hama, "Oumar", :head_mason)
    boubacar.send(Server.people.set_disabled(hama_id, true))
    expect boubacar.open_tab("/people").texts(css("li small")) == [
      "Head mason · boubacar@example.com",
      "Head mason · hama@example.com",
      "Invited by Boubacar",
      "Surveyor · awa@example.com",
      "Invited by Hama",
      "Surveyor · fanta@example.com",
      "Invited by Boubacar",
    ]
  })
}

test "an invitation that another head mason has sent again outlasts its first sender"
    with scenarios, test_tabs {
  play(() => {
    (boubacar, (hama, hama_id)) = (head_mason(), invited("Hama", :head_mason))
    first = send_invitation(hama, "Sidi", :surveyor)
    second = send_invitation(boubacar, "Sidi", :surveyor)
    boubacar.send(Server.people.set_disabled(hama_id, true))
    expect not join(first) and join(second)
    expect boubacar.open_tab("/people").texts(css("li:last-child small"))
      == ["Surveyor · sidi@example.com", "Invited by Boubacar"]
  })
}

test "an invitation that's sent just as its sender is removed doesn't stand" with scenarios {
  play(() => {
    (boubacar, (hama, hama_id)) = (head_mason(), invited("Hama", :head_mason))
    is_disabled = each(true, false)
    simulate(only: [], () => {
      _ = tasks.map_index(2, i => if i == 0 {
        _ = hama.post_call(Server.people.invite("Oumar", "oumar@example.com", :head_mason))
      } else if is_disabled {
        boubacar.send(Server.people.set_disabled(hama_id, true))
      } else {
        boubacar.send(Server.people.set_role(hama_id, :surveyor))
      })

      expect boubacar.send(Server.people.list()).map(it => it.name) == ["Boubacar", "Hama"]
    })
  })
}

type Sender = hama | ali
type Guest = oumar | sidi
type Step = invite(Sender, Guest, Role) | disable(Sender, Bool) | give_role(Sender, Role)
type Steps = List<Step> where it.size <= 10

test "a link works just while it's the latest, and its sender has been a head mason throughout" (
  steps: Steps,
) with scenarios {
  set_time_limit(2m)
  play(() => {
    boubacar = head_mason()
    ids = Sender.all.map(it => invited(it.name, :head_mason).1)
    var links = List<(Text, Sender, Guest, Bool)>()  // The last part says whether it should work.
    first: List<Step> = [:invite(:hama, :oumar, :head_mason), :invite(:ali, :sidi, :surveyor)]
    for step in first + steps {
      match step {
        :invite(sender, guest, role) => {
          shown = boubacar.send(Server.people.list())[Int(sender) + 1]
          if shown.is_disabled or shown.role is :surveyor { continue }
          for edit link in links {
            if link.2 == guest { link.3 = false }
          }

          links.push(
            (send_invitation(signed_in(sender.name), guest.name, role), sender, guest, true)
          )
        }
        :disable(sender, is_disabled) =>
          boubacar.send(Server.people.set_disabled(ids[Int(sender)], is_disabled))
        :give_role(sender, role) => boubacar.send(Server.people.set_role(ids[Int(sender)], role))
      }

      if step is :disable(removed, true) | :give_role(removed, :surveyor) {
        for edit link in links {
          if link.1 == removed { link.3 = false }
        }
      }
    }

    for (code, _, _, should_work) in links { expect join(code) == should_work }
  })
}
