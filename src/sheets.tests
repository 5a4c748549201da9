import test_tabs { css }
import server/scenarios
import ../share/findings { Findings, Place, describe }
import ./helpers/changes { cracked, report, take_back }
import ./helpers/team { head_mason, surveyor }
import ./helpers/town { add_street }
import ./main { play }
import ./rows { Side }

test "a wall's screen pairs the neighbors' reports, and draws each" with scenarios, test_tabs {
  play(() => {
    (street, awa, sidi) = (add_street(head_mason()), surveyor("Awa"), surveyor("Sidi"))
    _ = report(awa, street.cisse_toure, :near, Findings {
      ..cracked(:slight),
      crack_place: :left,
      lean: :serious,
    })

    _ = report(sidi, street.cisse_toure, :far, Findings {
      ..cracked(:severe),
      crack_place: :right,
      damp: :slight,
      damp_place: :middle,
    })

    tab = awa.open_tab("/quarters/{street.quarter}/register?part=walls")
    tab.click("1 Cissé / 2 Touré")

    expect tab.is_visible("Damaged on both sides") and tab.is_visible("Worry 22")
    expect tab.has_text(css(".summary"), "The cracks are back to back")
    expect tab.texts(css("h2")) == ["Seen from 1 Cissé", "Seen from 2 Touré"]
    expect tab.texts(css(".report .muted")) == ["Awa · Mar 1, 2027", "Sidi · Mar 1, 2027"]
    expect tab.texts(css(".report li")) == [
      "Slight cracks on the left",
      "Serious lean toward this side",
      "Severe cracks on the right",
      "Slight damp in the middle",
    ]

    expect tab.attribute(css("section:first-child .crack"), "d")?.starts_with("M54 ") == true
    expect tab.attribute(css("section:last-child .crack"), "d")?.starts_with("M186 ") == true
    expect tab.attribute(css("section:last-child .damp"), "d") == "M78 134c6 -34 78 -34 84 0z"
    expect tab.attribute(css("section:first-child .lean rect"), "transform") == "rotate(-16 5 17)"
  })
}

test "a surveyor is warned that the wall leans toward her, if it leans away from next door"
    with scenarios, test_tabs {
  play(() => {
    (street, awa) = (add_street(head_mason()), surveyor("Awa"))
    found = Findings { ..cracked(:serious), crack_place: :left, lean: :severe, tilt: :away }
    _ = report(surveyor("Sidi"), street.cisse_toure, :near, found)
    tab = awa.open_tab("/quarters/{street.quarter}/visits/{street.toure}")
    expect tab.has_text(css(".hint"), "Serious cracks on the right. Severe lean toward this side")
  })
}

// Damage as it lies on the ground, whoever is looking. The street's walls all run from north to
// south, and their near faces are on the west.
type Spot = north_end | middle | south_end | whole_length
data Damage { cracks: Spot, damp: Spot, leans_west: Bool }

table place_from(side: Side, spot: Spot) -> Place {
  _     | :middle       => :middle
  _     | :whole_length => :all_along
  :near | :north_end    => :left
  :near | :south_end    => :right
  :far  | :north_end    => :right
  :far  | :south_end    => :left
}

fn Damage.seen_from(self, side: Side) -> Findings {
  Findings {
    cracks: :slight,
    crack_place: place_from(side, @cracks),
    damp: :serious,
    damp_place: place_from(side, @damp),
    lean: :severe,
    tilt: if @leans_west == (side is :near) { :toward } else { :away },
  }
}

test "a house's sheet puts the other face's damage where its reader would find it"
    with scenarios, test_tabs {
  set_time_limit(2m)
  play(() => {
    mason = head_mason()
    street = add_street(mason)
    (wall_id, house_id, here, there) = each(
      (street.cisse_toure, street.cisse, Side.near, Side.far),
      (street.cisse_toure, street.toure, Side.far, Side.near),
      (street.maiga_lane, street.maiga, Side.near, Side.far),
      (street.maiga_lane, street.maiga, Side.far, Side.near),
    )

    tab = mason.open_tab("/quarters/{street.quarter}/visits/{house_id}")
    for cracks in Spot.all {
      for damp in Spot.all {
        for leans_west in [true, false] {
          damage = Damage { cracks, damp, leans_west }
          id = report(mason, wall_id, there, damage.seen_from(there))
          tab.reload()
          expect tab.texts(css(".hint"))[0].cut_text(": ").1 == describe(damage.seen_from(here))
          take_back(mason, id, damage.seen_from(there))
        }
      }
    }
  })
}
