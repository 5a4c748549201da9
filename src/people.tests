import test_tabs
import server/scenarios { TestClient, anonymous, checkpoint, wait }
import ./account { head_mason, mailed_code, signed_in }
import ./main { play }
import ./people
import ./reset
import ./roles { Role }

// Returns someone whom the head mason has invited, and their account's id.
pub fn invited(name: Str, role: Role) -> (TestClient, Text) {
  (mason, since) = (head_mason(), checkpoint())
  mason.send(Server.people.invite(name, "{name.lower_ascii()}@example.com", role))
  anonymous().send(Server.reset.set_password(mailed_code(name, since), "a-password"))
  (signed_in(name), id_of(mason, name))
}

pub fn surveyor(name: Str) -> TestClient { invited(name, :surveyor).0 }

fn id_of(mason: TestClient, name: Str) -> Text {
  everyone = mason.send(Server.people.list())
  copy (everyone.first_where(it => it.name == name) else panic("not listed")).id
}

test "a head mason invites another, demotes them, and disables them" with scenarios, test_tabs {
  play(() => {
    (tab, since) = (head_mason().open_tab("/"), checkpoint())
    tab.click("The team")
    tab.type("Their name", "Awa")
    tab.type("Their email", "awa@example.com")
    tab.type("Their role", "Head mason")
    tab.click("Invite")
    anonymous().send(Server.reset.set_password(mailed_code("Awa", since), "a-password"))

    awa = signed_in("Awa")
    expect awa.send(Server.people.list()).size == 2
    tab.click("Make awa@example.com surveyor")
    expect awa.send(Server.people.list()) fails e and e.kind is :forbidden
    tab.click("Disable awa@example.com")
    expect awa.send(Server.people.list()) fails e and e.kind is :signed_out
  })
}

test "a surveyor can't invite anyone, give a role or disable an account" with scenarios {
  play(() => {
    ((awa, awa_id), (_, sidi_id)) = (invited("Awa", :surveyor), invited("Sidi", :surveyor))
    inviting = Server.people.invite("Oumar", "oumar@example.com", :surveyor)
    expect awa.send(inviting) fails e and e.kind is :forbidden
    expect awa.send(Server.people.set_role(awa_id, :head_mason)) fails e and e.kind is :forbidden
    expect awa.send(Server.people.set_disabled(sidi_id, true)) fails e and e.kind is :forbidden
  })
}

test "a head mason can disable another, even the first, but not themselves" with scenarios {
  play(() => {
    ((awa, awa_id), first) = (invited("Awa", :head_mason), head_mason())
    awa.send(Server.people.set_disabled(id_of(awa, "Boubacar"), true))
    expect first.send(Server.people.list()) fails e and e.kind is :signed_out
    expect awa.send(Server.people.set_disabled(awa_id, true)) fails e and e.kind is :forbidden
  })
}

// ## Invitations from someone who is no longer a head mason

// Returns the code in the link that's mailed.
fn send_invitation(mason: TestClient, name: Str, role: Role) -> Text {
  since = checkpoint()
  mason.send(Server.people.invite(name, "{name.lower_ascii()}@example.com", role))
  mailed_code(name, since)
}

// Returns whether the link worked.
fn join(code: Str) -> Bool {
  anonymous().send(Server.reset.set_password(code, "a-password")) catch e {
    expect e.code == "bad-link"
    return false
  }

  true
}

test "a head mason's unused invitations end when he's disabled or made a surveyor" with scenarios {
  play(() => {
    (boubacar, (hama, hama_id)) = (head_mason(), invited("Hama", :head_mason))
    expect join(send_invitation(hama, "Awa", :surveyor))
    oumars = send_invitation(hama, "Oumar", :head_mason)
    sidis = send_invitation(hama, "Sidi", :surveyor)
    fantas = send_invitation(boubacar, "Fanta", :surveyor)
    if each(true, false) {
      boubacar.send(Server.people.set_disabled(hama_id, true))
    } else {
      boubacar.send(Server.people.set_role(hama_id, :surveyor))
    }

    expect not join(oumars) and not join(sidis)
    wait(1h)
    since = checkpoint()
    for name in ["oumar", "sidi"] {
      anonymous().send(Server.reset.send_link("{name}@example.com"))
    }

    wait(1m)
    expect since.outgoing_calls("MAIL").is_empty()
    expect join(fantas) and signed_in("Awa").send(Server.account.me()).name == "Awa"

    boubacar.send(Server.people.set_disabled(hama_id, false))
    boubacar.send(Server.people.set_role(hama_id, :head_mason))
    afresh = send_invitation(boubacar, "Sidi", :surveyor)
    expect not join(oumars) and not join(sidis) and join(afresh)
  })
}
