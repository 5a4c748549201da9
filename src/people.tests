import test_tabs
import server/scenarios { TestClient, anonymous, checkpoint }
import ./account { head_mason, mailed_code, signed_in }
import ./main { play }
import ./people
import ./reset
import ./roles { Role }

// Returns someone whom the head mason has invited, and their account's id.
pub fn invited(name: Str, role: Role) -> (TestClient, Text) {
  (mason, since) = (head_mason(), checkpoint())
  mason.send(Server.people.invite(name, "{name.lower_ascii()}@example.com", role))
  anonymous().send(Server.reset.set_password(mailed_code(name, since), "a-password"))
  (signed_in(name), id_of(mason, name))
}

pub fn surveyor(name: Str) -> TestClient { invited(name, :surveyor).0 }

fn id_of(mason: TestClient, name: Str) -> Text {
  everyone = mason.send(Server.people.list())
  copy (everyone.first_where(it => it.name == name) else panic("not listed")).id
}

test "a head mason invites another, demotes them, and disables them" with scenarios, test_tabs {
  play(() => {
    (tab, since) = (head_mason().open_tab("/"), checkpoint())
    tab.click("The team")
    tab.type("Their name", "Awa")
    tab.type("Their email", "awa@example.com")
    tab.type("Their role", "Head mason")
    tab.click("Invite")
    anonymous().send(Server.reset.set_password(mailed_code("Awa", since), "a-password"))

    awa = signed_in("Awa")
    expect awa.send(Server.people.list()).size == 2
    tab.click("Make awa@example.com surveyor")
    expect awa.send(Server.people.list()) fails e and e.kind is :forbidden
    tab.click("Disable awa@example.com")
    expect awa.send(Server.people.list()) fails e and e.kind is :signed_out
  })
}

test "a surveyor can't invite anyone, give a role or disable an account" with scenarios {
  play(() => {
    ((awa, awa_id), (_, sidi_id)) = (invited("Awa", :surveyor), invited("Sidi", :surveyor))
    inviting = Server.people.invite("Oumar", "oumar@example.com", :surveyor)
    expect awa.send(inviting) fails e and e.kind is :forbidden
    expect awa.send(Server.people.set_role(awa_id, :head_mason)) fails e and e.kind is :forbidden
    expect awa.send(Server.people.set_disabled(sidi_id, true)) fails e and e.kind is :forbidden
  })
}

test "a head mason can disable another, even the first, but not themselves" with scenarios {
  play(() => {
    ((awa, awa_id), first) = (invited("Awa", :head_mason), head_mason())
    awa.send(Server.people.set_disabled(id_of(awa, "Boubacar"), true))
    expect first.send(Server.people.list()) fails e and e.kind is :signed_out
    expect awa.send(Server.people.set_disabled(awa_id, true)) fails e and e.kind is :forbidden
  })
}
