// These tests break each rule on purpose. The mutations never do, so nothing else would notice if
// one were weakened.
import ./quarters { day }

fn sample_state() -> State {
  var db = State {}
  db.quarters.insert("q", Quarter { name: "Sankoré", replastering: day("2027-04-10") })
  db
}

// Returns the rule that this edit would break, or "". Only "mason" is a head mason.
fn broken_rule(user_id: Str, make_edit: fn(edit State)) -> Text {
  role: Role = if user_id == "mason" { :head_mason } else { :surveyor }
  before = sample_state()
  var after = copy before, tx = saved_state.fake_tx(user_id, Moment.epoch(), role.rank)
  make_edit(edit after)
  saved_state.run_rules(before, after, edit tx)
  if tx.broken_rule is some(rule) { "{rule.text()}" } else { "" }
}

test "only a head mason keeps the lists" {
  rule = "only a head mason keeps the lists"
  expect broken_rule("mason", db => db.names.put("awa", "Awa")) == ""
  expect broken_rule("sidi", db => db.names.put("awa", "Awa")) == rule
  expect broken_rule("awa", db => _ = db.quarters.update("q", it => { it.name = "Mine" })) == rule
}
