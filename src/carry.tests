import calls { Seen }
import test_tabs { css }
import server/scenarios { move_clock }
import ../share/findings { Findings, no_damage }
import ./duplicates
import ./helpers/changes { amend, choose, cracked, damp, mark_first, report, take_back }
import ./helpers/readings { spreadsheet }
import ./helpers/team { head_mason, signed_in, surveyor }
import ./helpers/town { Row, add_row, day }
import ./main { play }
import ./quarters
import ./repairs
import ./reports
import ./rows { Observation }
import ./visits
import ./walls

// Moves the clock on to the replastering day, and opens the survey of that year. Everyone has to
// sign in again afterwards.
fn open_year(row: Row, year: Int) {
  shown = head_mason().send(Server.quarters.one(row.quarter))
  move_clock(24h * shown.days_left)
  seen = Seen.of(shown.details)
  head_mason().send(Server.quarters.open_next_survey(row.quarter, seen, day("{year}-04-10")))
}

fn report_in(year: Int, wall_id: Str, side: Side, findings: Findings) -> Text {
  signed_in("Awa")
    .send(Server.reports.file(FaceId { wall_id, year, side }, Observation { findings }))
}

// Returns what the repair list says of each wall, apart from its findings, and then its warning.
fn read_list(row: Row) -> (List<Text>, List<Text>) {
  tab = head_mason().open_tab(row.at("/repairs"))
  read = (tab.texts(css(".repair h2, .repair .badge, .worry")), tab.texts(css(".severe a")))
  tab.close()
  read
}

// In 2027, 1/2 is damaged on both sides, and 2/3 is damaged and repaired.
fn row_in_2028() -> Row {
  (mason, awa) = (head_mason(), surveyor("Awa"))
  row = add_row(mason)
  _ = report(awa, row.wall(2), :far, cracked(:serious))
  mark_first(mason, row.quarter, true)
  _ = report(awa, row.wall(1), :near, cracked(:severe))
  _ = report(awa, row.wall(1), :far, damp(:slight))
  open_year(row, 2028)
  row
}

test "a wall that's waiting stays on the list, face by face and year after year"
    with scenarios, test_tabs {
  play(() => {
    row = row_in_2028()
    (first, second, carried) = ("1 A / 2 B", "3 C / 4 D", "Carried from 2027")
    expect read_list(row) == ([first, "Not inspected", "Worry 17", carried, carried], [first])
    expect head_mason().send(Server.visits.next(row.quarter)).map(it => it.worry) == [0; 8]
    expect spreadsheet(head_mason(), row.quarter)[1][1..] == [
      "Severe cracks in the middle (carried from 2027)",
      "2 B",
      "Slight damp all along (carried from 2027)",
      "Not inspected",
      "17",
      "",
      "Severe",
    ]

    _ = report_in(2028, row.wall(3), :far, Findings { ..cracked(:severe), damp: :serious })
    expect read_list(row).0
      == [first, "Not inspected", "Worry 17", carried, carried, second, "Half-told", "Worry 20"]

    _ = report_in(2028, row.wall(1), :far, no_damage)
    expect read_list(row)
      == (
        [second, "Half-told", "Worry 20", first, "One face to see", "Worry 16", carried],
        [second, first],
      )

    mark_first(head_mason(), row.quarter, true)
    open_year(row, 2029)
    expect read_list(row) == ([first, "Not inspected", "Worry 16", carried], [first])
    id = report_in(2029, row.wall(1), :near, no_damage)
    expect read_list(row) == ([], [])
    take_back(signed_in("Awa"), id, no_damage)
    expect read_list(row) == ([first, "Not inspected", "Worry 16", carried], [first])

    mark_first(head_mason(), row.quarter, true)
    expect read_list(row)
      == ([first, "Not inspected", "Worry 16", "Repaired on Apr 10, 2028", carried], [])
    open_year(row, 2030)
    expect read_list(row) == ([], [])
  })
}

test "damage is carried for longer than a wall's history shows, and over years with no survey"
    with scenarios {
  play(() => {
    row = row_in_2028()
    move_clock(24h * 366 * 12)
    shown = head_mason().send(Server.quarters.one(row.quarter))
    head_mason().send(
      Server.quarters.open_next_survey(row.quarter, Seen.of(shown.details), day("2040-04-10"))
    )
    listed = head_mason().send(Server.repairs.list(row.quarter))
    expect listed.map(it => (it.due.worry(), it.due.near.carried_from, it.is_in_warning))
      == [(17, some(2027), true)]
  })
}

test "a repair that was overtaken by news doesn't stop either face from being carried"
    with scenarios, test_tabs {
  play(() => {
    row = row_in_2028()
    mark_first(head_mason(), row.quarter, true)
    _ = report_in(2028, row.wall(1), :far, cracked(:serious))
    open_year(row, 2029)
    expect read_list(row).0
      == ["1 A / 2 B", "Not inspected", "Worry 20", "Carried from 2027", "Carried from 2028"]
  })
}

test "a kept report is carried as it read, and can be repaired in a later year" with scenarios {
  play(() => {
    (mason, awa) = (head_mason(), surveyor("Awa"))
    row = add_row(mason)
    id = report(awa, row.wall(1), :near, cracked(:severe))
    _ = report(mason, row.wall(1), :near, no_damage)
    choose(mason, row.quarter, id)
    amend(awa, id, cracked(:severe), no_damage)
    open_year(row, 2028)

    expect head_mason().send(Server.duplicates.count_waiting(row.quarter)) == 0
    mark_first(head_mason(), row.quarter, true)
    listed = head_mason().send(Server.repairs.list(row.quarter))[0]
    expect listed.due.worry() == 16 and listed.job.repaired_at is not none
  })
}

test "a wall that carries damage can be removed, and has it again if it's listed again"
    with scenarios, test_tabs {
  play(() => {
    row = row_in_2028()
    as_carried = read_list(row)
    head_mason().send(Server.walls.remove(row.wall(1)))
    expect read_list(row) == ([], [])
    _ = head_mason().send(Server.walls.add(row.house(2), :house(row.house(1))))
    expect read_list(row) == as_carried
  })
}

// ## The other screens

test "the overview labels carried damage with its year, and counts only this year's reports"
    with scenarios, test_tabs {
  play(() => {
    row = row_in_2028()
    _ = report_in(2028, row.wall(1), :far, cracked(:serious))
    _ = report_in(2028, row.wall(3), :near, cracked(:slight))
    open_year(row, 2029)
    _ = report_in(2029, row.wall(3), :far, cracked(:severe))
    tab = head_mason().open_tab(row.at(""))
    expect tab.texts(css(".list li > div"))
      == ["1 A / 2 B (carried from 2027 and 2028)", "3 C / 4 D (carried from 2028)"]
    expect tab.texts(css(".severe p"))
      == ["Severe damage is waiting for repair: 1 A / 2 B (carried from 2027), 3 C / 4 D"]
    expect tab.texts(css(".stats dt + dd")) == ["1 of 14", "0", "1", "0 of 7"]
    expect tab.count(css(".plan .verdict-unseen")) == 6
    expect tab.texts(css(".next-visit .reason")) == ["Completes 1 half-told report · worry 16"]
  })
}

test "the sheets and the wall's screen tell of carried damage, and of its repair"
    with scenarios, test_tabs {
  play(() => {
    (mason, awa) = (head_mason(), surveyor("Awa"))
    row = add_row(mason)
    _ = report(awa, row.wall(1), :near, Findings { ..cracked(:severe), crack_place: :left })
    open_year(row, 2028)
    mark_first(head_mason(), row.quarter, true)

    tab = signed_in("Awa").open_tab("/")
    for screen in ["/visits/{row.house(1)}", "/walls/{row.wall(1)}"] {
      tab.visit(row.at(screen))
      expect tab.texts(css(".carried b, .carried li"))
        == ["Carried from 2027:", "Severe cracks on the left"]
      expect tab.is_visible("Not inspected") and tab.is_visible("Repaired on Apr 10, 2027")
      expect not tab.screen().contains("Still damaged")
    }

    tab.visit(row.at("/visits/{row.house(2)}"))
    expect tab.texts(css(".hint"))
      == ["On the other side in 2027, as you face the wall: Severe cracks on the right"]

    open_year(row, 2029)
    later = head_mason().open_tab(row.at("/walls/{row.wall(1)}"))
    expect later.count(css(".carried")) == 0
    expect later.texts(css(".list li:first-child :is(b, small, .badge)")) == [
      "2028",
      "From 1 A: Not inspected",
      "From 2 B: Not inspected",
      "Repaired on Apr 10, 2027",
      "Not inspected",
    ]
  })
}
