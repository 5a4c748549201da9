import test_tabs { css }
import server/scenarios { TestClient, anonymous, becomes_true }
import ./helpers/changes { cracked, picture, report, take_back }
import ./helpers/readings { reports_on }
import ./helpers/team { head_mason, surveyor }
import ./helpers/town { Street, add_street }
import ./main { play }

fn photo_ids(client: TestClient, street: Street) -> List<Text> {
  copy reports_on(client, street.cisse_toure, :near)[0].photo_ids
}

test "a photo is seen only by its author and the head mason, and goes with its report"
    with scenarios {
  play(() => {
    (mason, awa, sidi) = (head_mason(), surveyor("Awa"), surveyor("Sidi"))
    street = add_street(mason)
    report_id = report(awa, street.cisse_toure, :near, cracked(:severe))
    awa.send(Server.photos.add(report_id, picture()))
    id = copy photo_ids(mason, street)[0]
    address = "/photos/{report_id}/{id}"
    expect [awa, mason, sidi, anonymous()].map(it => it.get(address).status())
      == [200, 200, 404, 401]
    expect photo_ids(sidi, street).is_empty()
    for other in [sidi, copy mason] {
      expect other.send(Server.photos.add(report_id, picture())) fails e and e.kind is :forbidden
      expect other.send(Server.photos.remove(report_id, id)) fails e and e.kind is :forbidden
    }

    take_back(awa, report_id, cracked(:severe))
    expect mason.get(address).status() == 404
  })
}

test "a report takes only pictures, and only four" with scenarios {
  play(() => {
    mason = head_mason()
    id = report(mason, add_street(mason).cisse_toure, :near, cracked(:severe))
    script = PhotoUpload { ..picture(), bytes: "<script>".bytes }
    expect mason.send(Server.photos.add(id, script)) fails e
      and e.message == "That file isn't a picture."
    var largest = picture().bytes
    largest.grow_by(8_000_000 - largest.size, 0)
    mason.send(Server.photos.add(id, calls.Upload { ..picture(), bytes: largest }))
    for _ in 0..3 { mason.send(Server.photos.add(id, picture())) }
    expect mason.send(Server.photos.add(id, picture())) fails e
      and e.message.contains("up to 4 photos")
  })
}

test "a surveyor adds a photo, opens it and removes it" with scenarios, test_tabs {
  play(() => {
    (street, awa) = (add_street(head_mason()), surveyor("Awa"))
    _ = report(awa, street.cisse_toure, :near, cracked(:severe))
    tab = awa.open_tab("/quarters/{street.quarter}/visits/{street.cisse}")
    tab.add_file("crack.png", "image/png", picture().bytes)
    tab.type("Add photo", "crack.png")
    expect becomes_true(15s, () => tab.is_visible("Photo 1"))
    tab.click("Photo 1")
    expect awa.get(tab.attribute(css("dialog img"), "src") else "").header("content-type")
      == "image/png"
    tab.click("Remove this photo")
    expect not tab.is_visible("Photo 1") and photo_ids(awa, street).is_empty()
  })
}
