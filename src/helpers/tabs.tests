// What a surveyor does and reads on her phone, in a `Row` of houses.
import test_tabs { BrowserTab, css }
import server/scenarios { TestClient, becomes_true, wait }
import ./changes { picture }
import ./town { Row, name_of }

// ## Getting about

// Opens one of the quarter's screens on this person's phone, and lets it fetch its copy.
fn open_quarter(client: TestClient, row: Row, screen: Str) -> BrowserTab {
  tab = client.open_tab(row.at(screen))
  wait(2s)
  tab
}

pub fn open_sheet(client: TestClient, row: Row, house: Int) -> BrowserTab {
  open_quarter(client, row, "/visits/{row.house(house)}")
}

// Opens the quarter, and then loses the signal.
pub fn set_out(client: TestClient, row: Row, screen: Str = "/visits") -> BrowserTab {
  tab = open_quarter(client, row, screen)
  tab.set_network(:offline)
  tab
}

pub fn open_house(tab: BrowserTab, row: Row, number: Int) {
  tab.visit(row.at("/visits/{row.house(number)}"))
}

pub fn regain_signal(tab: BrowserTab, still_unsent: Str = "") {
  tab.set_network(:ok)
  expect becomes_true(1m, () => unsent_note(tab) == still_unsent)
}

// ## Reporting

// Opens the form for the wall that this sheet's house shares with `neighbor`, and presses just
// these.
pub fn begin_report(tab: BrowserTab, neighbor: Str, answers: [Str]) {
  tab.click("Inspect: Wall shared with {neighbor}")
  for answer in answers { tab.click(answer) }
}

// Fills in that form and saves it. Every question that `answers` leaves out is answered "None".
pub fn inspect(tab: BrowserTab, neighbor: Int, answers: [Str]) {
  begin_report(tab, name_of(neighbor), ["Cracks: None", "Damp: None", "Lean: None"])
  for answer in answers { tab.click(answer) }
  tab.click("Save report")
}

// Adds a photo to the only report of hers on this sheet, and waits for the screen to say so.
pub fn add_photo(tab: BrowserTab, then_shown: Str, bytes: [u8] = picture().bytes) {
  tab.add_file("crack.png", "image/png", bytes)
  tab.type("Add photo", "crack.png")
  expect becomes_true(10s, () => tab.is_visible(then_shown))
}

// Begins to move her report on the wall that this sheet's house shares with `neighbor`.
pub fn pick_move(tab: BrowserTab, neighbor: Int, new_house: Int, new_neighbor: Int) {
  tab.click("Move: Wall shared with {name_of(neighbor)}")
  tab.type("House", name_of(new_house))
  tab.click("To: Wall shared with {name_of(new_neighbor)}")
}

// The label of a button on an unsent report.
pub fn label(verb: Str, house: Int, neighbor: Int) -> Text {
  "{verb}: {name_of(house)}, Wall shared with {name_of(neighbor)}"
}

// ## Reading

// Returns what the screen says is unsent, or "".
pub fn unsent_note(tab: BrowserTab) -> Text { tab.texts(css(".unsent-note")).join("") }

// Returns the numbers of the houses in Visits, with each one's worry if it has any.
pub fn read_visits(tab: BrowserTab) -> Text {
  tab.click("Visits")
  reasons = tab.texts(css(".reason"))
  var listed = List<Text>()
  for i, name in tab.texts(css(".visit h2")) {
    worry = reasons[i].cut_text("· ").1
    listed.push("{name.cut(' ').0}{if worry is some(words) { " ({words})" } else { "" }}")
  }

  listed.join(", ")
}

// Returns the phone's id for the first "report" or "photo" in its outbox.
pub fn stored_id(tab: BrowserTab, kind: Str) -> Text {
  ids = tab.stored_keys(:unsent).filter_map(key => Text(try key.strip_prefix("outbox/{kind}/")))
  copy ids[0]
}
