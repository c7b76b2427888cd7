// These tests break each rule in `State.rules` on purpose. The mutations never do, so nothing else
// would notice if a rule were weakened or removed.

// Returns the name of the rule that stops this edit, or "" if it's allowed.
fn broken_rule(user_id: Str, role: Role, make_edit: fn(edit State)) -> Text {
  before = State {}
  var after = copy before, tx = saved_state.fake_tx(user_id, Moment.epoch(), role.rank())
  make_edit(edit after)
  saved_state.run_rules(before, after, edit tx)
  if tx.broken_rule is some(broken) { "{broken.text()}" } else { "" }
}

test "only an admin can set someone else's name" {
  expect broken_rule("ann", :customer, db => db.names.put("ann", "Ann")) == ""
  expect broken_rule("bo", :admin, db => db.names.put("ann", "Ann")) == ""
  expect broken_rule("bo", each(:customer, :clerk, :specialist), db => db.names.put("ann", "Ann"))
    == "only an admin can set someone else's name"
}

test "only a specialist says what the bank accepts" {
  visa = Ruling { kind: Kind { name: "Visa" }, specialist_id: "sam", at: Moment.epoch() }
  expect broken_rule("sam", each(:specialist, :admin), db => db.rulings.put("visa", visa)) == ""
  expect broken_rule("sam", each(:customer, :clerk), db => db.rulings.put("visa", visa))
    == "only a specialist says what the bank accepts"
}
