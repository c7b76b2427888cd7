// These tests break each rule in `State.rules` on purpose. The mutations never do, so nothing else
// would notice if a rule were weakened or removed.

import ../share/advice { AccountName, Paper }
import ./helpers { prepaid }

// Ann holds a passport and a document that Sam has declined, and has been sent a list.
fn sample() -> State {
  var db = State {}
  force_ruling(edit db, "passport", "sam")
  force_description(edit db, "Anmeldung", :declined("Too old."))
  db.ticks.put("ann", Private("ann", Ticks {
    counts: Map.of(["passport"], id => (Text(id), PaperCount(1))),
  }))

  set_stage(edit db, "ann", :asked)
  force_list(edit db, 1, with_passport)
  db
}

fn force_ruling(edit db: State, id: Str, specialist_id: Str, revision: Int = 1) {
  kind = Kind { name: id, accepted: papers.Accepted { identity: true } }
  ruling = Ruling { kind, revision, specialist_id, at: Moment.epoch() }
  db.history.put((id, revision), ruling)
  db.rulings.put(id, ruling)
}

// Sets Ann's first description.
fn force_description(edit db: State, title: Str, verdict: Verdict) {
  wording = Wording { title, details: "It's blue." }
  db.descriptions.put(("ann", 1), Private("ann", Description {
    wording,
    written_at: Moment.epoch(),
    verdict,
    specialist_id: "sam",
  }))
}

fn set_stage(edit db: State, customer_id: Str, stage: Stage) {
  db.requests.put(customer_id, Request { stage, asked_at: Moment.epoch() })
}

// Sends Ann a list from Cleo, without any of the mutation's checks.
fn force_list(
  edit db: State,
  number: Int,
  advice: Advice,
  own_names: List<OwnName> = [],
  others: List<OtherAccount> = [],
  preferred_id: Text? = none,
) {
  list = SentList {
    advice,
    own_names,
    others,
    preferred_id,
    note: "",
    clerk_id: "cleo",
    sent_at: Moment.epoch(),
  }

  db.lists.put(("ann", number), Private("ann", list))
}

const passport = Paper { kind_id: "passport", name: "passport", condition: "" }
const with_passport = Advice { identity: :bring(passport), address: :gap([]), income: :gap([]) }
const with_nothing = Advice { ..with_passport, identity: :gap([]) }

// Returns the name of the rule that stops this edit, or "" if it's allowed.
fn broken_rule(
  user_id: Str,
  role: Role,
  before: State = sample(),
  make_edit: fn(edit State),
) -> Text {
  var after = copy before, tx = saved_state.fake_tx(user_id, Moment.epoch(), role.rank())
  make_edit(edit after)
  saved_state.run_rules(before, after, edit tx)
  if tx.broken_rule is some(broken) { "{broken.text()}" } else { "" }
}

test "only an admin can set someone else's name" {
  expect broken_rule("ann", :customer, db => db.names.put("ann", "Ann")) == ""
  expect broken_rule("bo", :admin, db => db.names.put("ann", "Ann")) == ""
  expect broken_rule("bo", each(:customer, :clerk, :specialist), db => db.names.put("ann", "Ann"))
    == "only an admin can set someone else's name"
}

test "only a specialist says what the bank accepts" {
  expect broken_rule("sam", each(:specialist, :admin), db => force_ruling(edit db, "visa", "sam"))
    == ""
  expect broken_rule("sam", each(:customer, :clerk), db => force_ruling(edit db, "visa", "sam"))
    == "only a specialist says what the bank accepts"
}

test "each ruling is recorded with who made it" {
  rule = "each ruling is recorded with who made it"
  expect broken_rule("sue", :specialist, db => force_ruling(edit db, "passport", "sue", 2)) == ""
  expect broken_rule("sue", :specialist, db => force_ruling(edit db, "passport", "sam", 2)) == rule
  expect broken_rule("sam", :specialist, db => db.rulings.remove("passport")) == rule
  expect rule == broken_rule("sam", :specialist, db => {
    _ = db.rulings.update("passport", ruling => ruling.kind.accepted.income = true)
  })
}

test "an earlier ruling isn't put back without a record" {
  var revised = sample()
  force_ruling(edit revised, "passport", "sue", 2)
  expect broken_rule("sam", :specialist, revised, db => force_ruling(edit db, "passport", "sam", 1))
    == "each ruling is recorded with who made it"
}

test "nobody adds to the record of rulings in another's name, or without being a specialist" {
  (user_id, role) = each(("sue", Role.specialist), ("sam", Role.clerk), ("sam", Role.customer))
  forged = Ruling {
    kind: Kind { name: "Visa" },
    revision: 1,
    specialist_id: "sam",
    at: Moment.epoch(),
  }

  expect broken_rule(user_id, role, db => db.history.put(("visa", 1), forged))
    == if role is :specialist {
      "each ruling is recorded with who made it"
    } else {
      "only a specialist says what the bank accepts"
    }
}

test "the record of rulings is never changed" {
  rule = "the record of rulings is never changed"
  expect broken_rule("sue", :admin, db => force_ruling(edit db, "passport", "sue")) == rule
  expect broken_rule("sue", :admin, db => db.history.remove(("passport", 1))) == rule
}

test "no two kinds share a name, but two that already do can still be ruled on" {
  expect broken_rule("sam", :specialist, db => force_ruling(edit db, "Pass-port", "sam"))
    == "no two kinds share a name"

  var with_twins = sample()
  force_ruling(edit with_twins, "Pass-port", "sam")
  expect "" == broken_rule(
    "sam",
    :specialist,
    with_twins,
    db => force_ruling(edit db, "passport", "sam", 2),
  )
}

fn force_type(edit db: State, id: Str, account_type: AccountType, revision: Int = 1) {
  ruling = TypeRuling { account_type, revision, specialist_id: "sam", at: Moment.epoch() }
  db.type_history.put((id, revision), ruling)
  db.type_rulings.put(id, ruling)
}

fn with_prepaid() -> State {
  var db = sample()
  force_type(edit db, "prepaid", prepaid)
  db
}

test "only a specialist changes a type of account" {
  role = each(Role.all)
  expect broken_rule("sam", role, db => force_type(edit db, "prepaid", prepaid))
    == if role is :specialist | :admin { "" } else { "only a specialist changes a type of account" }
}

test "each change to a type is recorded with who made it, and none is deleted" {
  (rule, before) = ("each change to a type is recorded with who made it", with_prepaid())
  expect broken_rule("sam", :admin, before, db => force_type(edit db, "prepaid", prepaid, 2)) == ""
  expect broken_rule("sue", :admin, before, db => force_type(edit db, "prepaid", prepaid, 2))
    == rule
  expect broken_rule("sam", :admin, before, db => db.type_rulings.remove("prepaid")) == rule
  expect rule == broken_rule("sam", :admin, before, db => {
    _ = db.type_rulings.update("prepaid", ruling => ruling.account_type.is_on_offer = false)
  })

  expect broken_rule("sam", :admin, before, db => db.type_history.remove(("prepaid", 1)))
    == "the record of changes to types is never changed"
}

test "no two types share a name, even with a first type that was never edited" {
  twin = AccountType { name: each("PREPAID-account", "standard  account") }
  expect broken_rule("sam", :specialist, with_prepaid(), db => force_type(edit db, "twin", twin))
    == "no two types share a name"
}

test "the first type is always on offer" {
  withdrawn = AccountType { ..prepaid, is_on_offer: false }
  expect broken_rule("sam", :specialist, db => force_type(edit db, "prepaid", withdrawn)) == ""
  expect broken_rule("sam", :specialist, db => force_type(edit db, first_type_id, withdrawn))
    == "the first type is always on offer"
}

test "only a customer says which documents they hold" {
  rule = "only a customer says which documents they hold"
  anns = Private("ann", Ticks { counts: Map() })
  expect broken_rule("ann", :customer, db => db.ticks.put("ann", anns)) == ""
  expect broken_rule("bo", each(Role.all), db => db.ticks.put(each("ann", "bo"), anns)) == rule

  expect broken_rule("ann", :customer, db => force_description(edit db, "Card", :waiting)) == ""
  expect broken_rule("bo", each(Role.all), db => force_description(edit db, "Card", :waiting))
    == rule
  expect broken_rule("bo", each(Role.all), db => db.descriptions.remove(("ann", 1))) == rule
}

test "only a customer chooses their account" {
  anns = Private("ann", Choice { type_id: first_type_id })
  expect broken_rule("ann", :customer, db => db.choices.put("ann", anns)) == ""
  expect broken_rule("bo", each(Role.all), db => db.choices.put(each("ann", "bo"), anns))
    == "only a customer chooses their account"
}

test "only a specialist gives a verdict" {
  verdict: Verdict = each(:counts_as("passport"), :declined("No."), :unclear("Which?"))
  rule = "only a specialist gives a verdict"
  expect broken_rule("sam", :specialist, db => force_description(edit db, "Anmeldung", verdict))
    == ""
  expect broken_rule("sue", :specialist, db => force_description(edit db, "Anmeldung", verdict))
    == rule
  expect broken_rule("sam", :clerk, db => force_description(edit db, "Anmeldung", verdict)) == rule
  expect broken_rule("ann", :customer, db => force_description(edit db, "Anmeldung", verdict))
    == rule
}

test "only a specialist takes away a verdict on someone else's document" {
  expect broken_rule("sam", :specialist, db => force_description(edit db, "Anmeldung", :waiting))
    == ""
  expect broken_rule(
    "bo",
    each(:customer, :clerk),
    db => force_description(edit db, "Anmeldung", :waiting),
  ) == "only a specialist gives a verdict"
}

test "a document only counts as a kind in the rulebook" {
  expect broken_rule(
    "sam",
    :specialist,
    db => force_description(edit db, "Anmeldung", :counts_as("visa")),
  ) == "a document only counts as a kind in the rulebook"
}

test "only its customer opens an inquiry to the desk, and only a clerk answers it" {
  rule = "only its customer opens an inquiry to the desk, and only a clerk answers it"
  expect broken_rule("bo", :customer, db => set_stage(edit db, "bo", :asked)) == ""
  expect broken_rule("cleo", :clerk, db => set_stage(edit db, "ann", :closed)) == ""
  expect broken_rule("cleo", :clerk, db => set_stage(edit db, "bo", each(Stage.all))) == rule
  expect broken_rule("ann", :customer, db => set_stage(edit db, "ann", :answered)) == rule
  expect broken_rule("sam", :specialist, db => set_stage(edit db, "ann", :closed)) == rule

  var closed = sample()
  set_stage(edit closed, "ann", :closed)
  expect broken_rule("ann", :customer, closed, db => set_stage(edit db, "ann", :asked)) == ""
  expect broken_rule(
    "cleo",
    :clerk,
    closed,
    db => set_stage(edit db, "ann", each(:asked, :answered)),
  ) == rule
}

test "a list that has been sent is never changed or removed" {
  rule = "a list that has been sent is never changed or removed"
  expect broken_rule("cleo", each(Role.all), db => force_list(edit db, 1, with_nothing)) == rule
  expect broken_rule("ann", each(Role.all), db => db.lists.remove(("ann", 1))) == rule
}

test "only a clerk sends a list" {
  rule = "only a clerk sends a list"
  expect broken_rule("cleo", each(:clerk, :admin), db => force_list(edit db, 2, with_passport))
    == ""
  expect broken_rule(
    "cleo",
    each(:customer, :specialist),
    db => force_list(edit db, 2, with_passport),
  ) == rule
  expect broken_rule("cy", :clerk, db => force_list(edit db, 2, with_passport)) == rule
}

test "a list answers an open inquiry, and takes the next number" {
  rule = "a list answers an open inquiry, and takes the next number"
  expect broken_rule("cleo", :clerk, db => force_list(edit db, each(0, 3), with_passport)) == rule

  var not_open = sample()
  if each(true, false) {
    set_stage(edit not_open, "ann", :closed)
  } else {
    not_open.requests.remove("ann")
  }

  expect broken_rule("cleo", :clerk, not_open, db => force_list(edit db, 2, with_passport)) == rule
}

test "an inquiry is only answered by a new list" {
  expect broken_rule("cleo", :clerk, db => set_stage(edit db, "ann", :answered))
    == "an inquiry is only answered by a new list"
  expect "" == broken_rule("cleo", :clerk, db => {
    force_list(edit db, 2, with_passport)
    set_stage(edit db, "ann", :answered)
  })
}

test "a list says what the customer's documents come to" {
  rule = "a list says what the customer's documents come to"
  expect broken_rule("cleo", :clerk, db => force_list(edit db, 2, with_nothing)) == rule
  warning = Advice { ..with_passport, one_gap_only: ["passport"] }
  expect broken_rule("cleo", :clerk, db => force_list(edit db, 2, warning)) == rule
  expect rule == broken_rule("cleo", :clerk, db => {
    force_list(edit db, 2, with_passport, preferred_id: "passport")
  })

  var unsettled = sample()
  force_description(edit unsettled, "Anmeldung", each(:waiting, :unclear("Which?")))
  expect broken_rule("cleo", :clerk, unsettled, db => force_list(edit db, 2, with_passport)) == rule
}

test "a list names just the described documents that were recognized" {
  rule = "a list says what the customer's documents come to"
  names: List<OwnName> = [OwnName { kind_id: "passport", title: "Anmeldung" }]
  expect broken_rule("cleo", :clerk, db => force_list(edit db, 2, with_passport, names)) == rule

  var recognized = sample()
  force_description(edit recognized, "Anmeldung", :counts_as("passport"))
  expect broken_rule("cleo", :clerk, recognized, db => force_list(edit db, 2, with_passport, names))
    == ""
  expect broken_rule("cleo", :clerk, recognized, db => force_list(edit db, 2, with_passport))
    == rule
}

test "a list keeps only the titles that it shows" {
  shown = OwnName { kind_id: "passport", title: "Anmeldung" }
  hidden = OwnName { kind_id: each("passport", "visa"), title: "My clinic card" }
  expect broken_rule("cleo", :clerk, db => force_list(edit db, 2, with_passport, [shown, hidden]))
    == "a list keeps only the titles that it shows"
}

const for_prepaid = OtherAccount {
  advice: Advice {
    account: AccountName { type_id: "prepaid", name: "Prepaid account" },
    identity: :bring(passport),
    address: :not_needed,
    income: :not_needed,
  },
  own_names: [],
}

// The rule that stops Cleo from sending Ann a second list, which names these other accounts.
fn broken_by_naming(others: List<OtherAccount>, before: State) -> Text {
  broken_rule("cleo", :clerk, before, db => force_list(edit db, 2, with_passport, others: others))
}

test "a list names just the other accounts that the papers would open, with no hidden title" {
  rule = "a list says what the customer's documents come to"
  expect broken_by_naming([for_prepaid], with_prepaid()) == ""
  expect broken_by_naming([], with_prepaid()) == rule
  expect broken_by_naming([for_prepaid], sample()) == rule

  hidden = OwnName { kind_id: "visa", title: "My clinic card" }
  expect broken_by_naming([OtherAccount { ..for_prepaid, own_names: [hidden] }], with_prepaid())
    == "a list keeps only the titles that it shows"
}

test "a lapse that was mailed is never forgotten" {
  var mailed = sample()
  mailed.lapse_mails.put(("ann", 1), Moment.epoch())
  expect broken_rule("sam", each(Role.all), mailed, db => db.lapse_mails.remove(("ann", 1)))
    == "a lapse that was mailed is never forgotten"
}
