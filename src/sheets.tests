import test_tabs { css }
import server/scenarios
import ../share/findings { Findings, no_damage }
import ./account { head_mason }
import ./main { play }
import ./people { surveyor }
import ./reports { cracked, report }
import ./walls { add_street }

test "a wall's screen pairs the neighbors' reports, and draws each" with scenarios, test_tabs {
  play(() => {
    (street, awa, sidi) = (add_street(head_mason()), surveyor("Awa"), surveyor("Sidi"))
    _ = report(awa, street.cisse_toure, :near, Findings {
      ..cracked(:slight),
      crack_place: :left,
      lean: :serious,
    })

    _ = report(sidi, street.cisse_toure, :far, Findings {
      ..cracked(:severe),
      crack_place: :right,
      damp: :slight,
      damp_place: :middle,
    })

    tab = awa.open_tab("/quarters/{street.quarter}/register?part=walls")
    tab.click("1 Cissé / 2 Touré")

    expect tab.is_visible("Damaged on both sides") and tab.is_visible("Worry 22")
    expect tab.has_text(css(".summary"), "The cracks are back to back")
    expect tab.texts(css("h2")) == ["Seen from 1 Cissé", "Seen from 2 Touré"]
    expect tab.texts(css(".report .muted")) == ["Awa · Mar 1, 2027", "Sidi · Mar 1, 2027"]
    expect tab.texts(css(".report li")) == [
      "Slight cracks on the left",
      "Serious lean toward this side",
      "Severe cracks on the right",
      "Slight damp in the middle",
    ]

    expect tab.attribute(css("section:first-child .crack"), "d")?.starts_with("M54 ") == true
    expect tab.attribute(css("section:last-child .crack"), "d")?.starts_with("M186 ") == true
    expect tab.attribute(css("section:last-child .damp"), "d") == "M78 134c6 -34 78 -34 84 0z"
    expect tab.attribute(css("section:first-child .lean rect"), "transform") == "rotate(-16 5 17)"
  })
}

test "a surveyor is warned that the wall leans toward her, if it leans away from next door"
    with scenarios, test_tabs {
  play(() => {
    (street, awa) = (add_street(head_mason()), surveyor("Awa"))
    found = Findings { ..cracked(:serious), crack_place: :left, lean: :severe, tilt: :away }
    _ = report(surveyor("Sidi"), street.cisse_toure, :near, found)
    tab = awa.open_tab("/quarters/{street.quarter}/visits/{street.toure}")
    expect tab.has_text(css(".hint"), "Serious cracks on the right. Severe lean toward this side")
  })
}
