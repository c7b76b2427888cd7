import ../share/account_types { standard_account }
import ../share/papers { Accepted, Kind }
import ./samples { common_rulebook, every_need, every_ruling, only, remedies, standard_advice }

// Whether a list that was sent to someone who held `then` still holds, after an edit of the
// rulebook.
fn holds(then: [Str], now: [Str], make_edit: fn(edit Kinds)) -> Bool {
  var kinds = common_rulebook()
  sent = standard_advice(only(kinds, then), kinds)
  make_edit(edit kinds)
  still_holds(
    sent,
    standard_advice(only(kinds, now), kinds),
    only(kinds, now),
    kinds,
    standard_account,
  )
}

const enough: [Str] = ["National ID card", "Utility bill", "Payslip"]
const no_income: [Str] = ["National ID card", "Utility bill"]

test "a list holds if nothing in it has become wrong" {
  expect holds(enough, enough + ["Passport"], _ => {})
  expect holds(enough, enough, kinds => kinds["Passport"].accepted = Accepted {})
  expect holds(no_income, no_income, kinds => kinds["Student card"].accepted.income = true)

  // The bill is needed for the address, so the gap is still there.
  expect holds(no_income, no_income, kinds => kinds["Utility bill"].accepted.income = true)
}

test "a list holds if the bank comes to accept a suggestion for more than it did" {
  // It says to use the license for address, and to prove identity with a passport. That still
  // works.
  hand: [Str] = ["Driving license", "Payslip"]
  expect holds(hand, hand, kinds => kinds["Passport"].accepted.address = true)
}

test "a list is out of date if a document to bring has gone, or its ruling has changed" {
  expect not holds(enough, no_income, _ => {})
  expect not holds(
    enough,
    enough + ["Tax notice"],
    kinds => kinds["Payslip"].accepted.income = false,
  )
  expect not holds(enough, enough, kinds => kinds["Payslip"].condition = "From last month")
  expect not holds(enough, enough, kinds => kinds["Payslip"].name = "Paper payslip")
}

test "a list is out of date if a gap is now covered, or a suggestion would no longer fill it" {
  expect not holds(no_income, enough, _ => {})
  with_card = no_income + ["Student card"]
  expect not holds(with_card, with_card, kinds => kinds["Student card"].accepted.income = true)
  expect not holds(no_income, no_income, kinds => kinds["Tax notice"].accepted.income = false)
}

test "a list is out of date if a suggestion's name or condition changes, or it's unlisted" {
  expect not holds(no_income, no_income, kinds => kinds["Tax notice"].name = "Tax assessment")
  expect not holds(no_income, no_income, kinds => kinds["Tax notice"].condition = "From this year")
  expect not holds(no_income, no_income, kinds => kinds["Tax notice"].is_listed = false)
}

test "a list is out of date if it says to move a document to a proof that it no longer gives" {
  // The list says to use the permit for income, and to prove identity with a passport. A passport
  // still fills that gap, but now the permit has to move to address, and the bill to income.
  var kinds: Kinds = Map()
  kinds["permit"] = Kind { name: "Permit", accepted: Accepted { identity: true, income: true } }
  kinds["bill"] = Kind { name: "Bill", accepted: Accepted { address: true } }
  kinds["passport"] = Kind { name: "Passport", accepted: Accepted { identity: true } }
  sent = standard_advice(only(kinds, ["permit", "bill"]), kinds)
  kinds["permit"].accepted = Accepted { identity: true, address: true }
  kinds["bill"].accepted.income = true
  held = only(kinds, ["permit", "bill"])
  today = standard_advice(held, kinds)
  expect today.identity == sent.identity and today.address == sent.address
  expect not still_holds(sent, today, held, kinds, standard_account)
}

test "a list that suggests another statement is out of date once that wouldn't count" {
  hand: [Str] = ["Passport", "Bank statement"]
  expect holds(hand, hand, kinds => kinds["Benefits letter"].counts_each = false)
  expect not holds(hand, hand, kinds => kinds["Bank statement"].counts_each = false)

  // Another notice would now fill the gap too, but so would all that the list suggests.
  with_notice: [Str] = ["Passport", "Tax notice"]
  expect holds(with_notice, with_notice, kinds => kinds["Tax notice"].counts_each = true)
}

test "a list that had nothing to suggest is out of date once there is something" {
  kinds: Kinds = Map.of(
    [Kind { name: "Payslip", accepted: Accepted { income: true } }],
    kind => (Text(kind.name), kind),
  )
  expect not still_holds(
    standard_advice(Map(), Map()),
    standard_advice(Map(), kinds),
    Map(),
    kinds,
    standard_account,
  )
}

// The same, for an edit of the list's account.
fn holds_for(account: AccountType, hand: [Str], make_edit: fn(edit AccountType)) -> Bool {
  kinds = common_rulebook()
  held = only(kinds, hand)
  var edited = copy account
  make_edit(edit edited)
  sent = advising.advise(held, kinds, "id", account)
  still_holds(sent, advising.advise(held, kinds, "id", edited), held, kinds, edited)
}

test "a list is out of date if its account's name or proofs change, but not its description" {
  (account, hand) = (AccountType { name: "Account", needs: each(every_need) }, each(enough, []))
  needs = each(every_need)
  expect holds_for(account, hand, it => it.needs = needs) == (needs == account.needs)
  expect not holds_for(account, hand, it => it.name = "Renamed")
  expect holds_for(account, hand, it => it.description = "Reworded.")
}

test "a list is out of date if its account stops taking a kind that it says to bring or suggests" {
  expect not holds_for(standard_account, no_income, it => it.not_taken.add("Utility bill"))
  expect not holds_for(standard_account, no_income, it => it.not_taken.add("Tax notice"))
  expect holds_for(standard_account, no_income, it => it.not_taken.add("Passport"))
}

// Follows a list as a customer would, and says whether the branch would take all that they bring.
fn can_be_followed(sent: Advice, kinds: Kinds) -> Bool {
  brought = Proof.all.map(proof => sent.get(proof).kind_id())
  var attempts: List<List<Text?>> = [copy brought]
  for gap in sent.gaps() {
    for remedy in remedies(sent.get(gap)) {
      var serving = copy brought
      for move in remedy.moves { serving[Int(move.to)] = move.name }
      for paper in remedy.papers {
        serving[Int(remedy.proof)] = paper.kind_id
        attempts.push(serving)
      }
    }
  }

  attempts.all(serving => Proof.all.all(proof => {
    id = serving[Int(proof)] else return true
    kinds[id].accepted.has(proof)
  }))
}

test "after any one ruling changes, a list holds just if it can still be followed" {
  (names, hand) = (["first", "second", "unheld"], ["first", "second"])
  rulings = [each(every_ruling), each(every_ruling), each(every_ruling)]
  var then: Kinds = Map()
  for at, name in names { then[name] = Kind { name, accepted: rulings[at] } }

  sent = standard_advice(only(then, hand), then)
  for name in names {
    for accepted in every_ruling {
      var now = copy then
      now[name].accepted = accepted
      today = standard_advice(only(now, hand), now)
      has_news = sent.gaps().any(
        gap => today.covers(gap)
          or (remedies(sent.get(gap)).is_empty() and not remedies(today.get(gap)).is_empty())
      )
      expect still_holds(sent, today, only(now, hand), now, standard_account)
        == (can_be_followed(sent, now) and not has_news)
    }
  }
}
