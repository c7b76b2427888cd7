// Runs generated actions on the real server and on a plain model that was written from NOTES.md.
// The proofs stop at the functions that work out an answer. This covers the exports around them:
// that each saves what was asked, and that every screen's query passes on the right answer.
import calls { Seen }
import extra/data_table { Query }
import server/scenarios { TestClient, checkpoint, kill, start, wait }
import ../share/advice { Advice, OwnName, Remedy }
import ../share/papers { Accepted, Kind, PaperCount, Proof }
import ../share/unlisted { Verdict, Wording }
import ./account { joined }
import ./advising { remedies }
import ./descriptions { describe, described_by }
import ./desk { clerk }
import ./lapses { lapses_mailed }
import ./lists { Letter, customer_id }
import ./main { play }
import ./people { invited }
import ./rulebook { change_kind }
import ./standing { Stage, Tray }

with scenarios

// With so few of each, actions often meet on the same one.
type Who = ann | bo
type Which = Int where 0 <= it < 4

type Action =
  | toggle(Which)
  | set_count(Which, PaperCount)
  | describe
  | reword
  | remove
  | ask_for_list
  | recognize(Which)
  | query
  | decline
  | accept_as(Which, Accepted)
  | set_listed(Which, Bool)
  | set_counts_each(Which, Bool)
  | send
  | close
  | restart

data Written { title: Text, verdict: Verdict = :waiting }

data Customer {
  client: TestClient,
  id: Text,
  ticked: List<Text>,  // a kind's id for each paper of it
  written: List<Written> = [],
  stage: Stage = :asked,
  letters: List<Letter> = [],  // as they first read, newest first
  was_current: Bool = true,    // whether the newest was, before the latest action
  lapsed: List<Int> = [],      // the lists that they should have been mailed about
}

// `ids` and `kinds` are the rulebook, in order.
data Bank { sam: TestClient, cleo: TestClient, ids: List<Text>, kinds: Map<Text, Kind> }

// ## The model

fn Customer.titles(self, id: Text) -> List<Text> {
  @written.filter(it => it.verdict == :counts_as(id)).map(it => it.title)
}

// A kind's id is here once for each paper of it that counts.
fn Customer.held(self, bank: Bank) -> List<Text> {
  bank.ids.flat_map(id => {
    papers = max(@ticked.count(other => other == id), @titles(id).size)
    List.filled(if papers > 1 and not bank.kinds[id].counts_each { 1 } else { papers }, id)
  })
}

// Each proof takes the earliest description of its kind that's left.
fn Customer.own_names(self, advice: Advice) -> List<OwnName> {
  var left = copy @written, names = List<OwnName>()
  for proof in Proof.all {
    kind_id = advice.get(proof).kind_id() else continue
    at = left.find_where(it => it.verdict == :counts_as(kind_id)) else continue
    names.push(OwnName { kind_id, title: left[at].title })
    left.remove(at)
  }

  names
}

// The most of these proofs that the documents could cover, by trying every way.
fn most_covered(bank: Bank, ids: [Text], proofs: [Proof]) -> Int {
  proof = proofs.first() else return 0
  var most = most_covered(bank, ids, proofs[1..])
  for at, id in ids {
    if bank.kinds[id].accepted.has(proof) {
      most = max(most, 1 + most_covered(bank, ids[..at] + ids[at + 1..], proofs[1..]))
    }
  }

  most
}

fn Customer.has_enough(self, bank: Bank, advice: Advice, id: Text) -> Bool {
  Proof.all.count(proof => advice.get(proof).kind_id() == id)
    <= @held(bank).count(other => other == id)
}

fn Customer.is_held_back(self, bank: Bank) -> Bool {
  most_covered(bank, @held(bank), Proof.all) < 3
    and @written.any(it => it.verdict is :waiting | :unclear(_) | :answered(_))
}

// The model's kinds keep their names and conditions.
fn Customer.can_follow(self, bank: Bank, remedy: Remedy) -> Bool {
  held = @held(bank)
  can_move = remedy.moves.all(move => {
    held.any(id => bank.kinds[id].name == move.name and bank.kinds[id].accepted.has(move.to))
  })

  can_move and remedy.papers.all(paper => {
    kind = bank.kinds[paper.kind_id]
    already = held.count(id => id == paper.kind_id)
    kind.is_listed
      and kind.accepted.has(remedy.proof)
      and paper.ordinal == already + 1
      and (already == 0 or kind.counts_each)
  })
}

fn Customer.is_out_of_date(self, bank: Bank, today: Advice) -> Bool {
  letter = @letters.first() else return false
  var left = copy @written
  for own in letter.own_names {
    at = left.find(Written { title: own.title, verdict: :counts_as(own.kind_id) }) else return true
    left.remove(at)
  }

  Proof.all.any(proof => {
    if letter.advice.get(proof).kind_id() is some(id) {
      return not @has_enough(bank, letter.advice, id) or not bank.kinds[id].accepted.has(proof)
    }

    (then, now) = (remedies(letter.advice.get(proof)), remedies(today.get(proof)))
    today.covers(proof)
      or then.any(remedy => not @can_follow(bank, remedy))
      or then.is_empty() != now.is_empty()
  })
}

fn Customer.note_any_lapse(edit self, bank: Bank, action: Action) {
  is_current = not @is_out_of_date(bank, @client.send(Server.inquiry.mine()).advice)
  is_verdict = action is :recognize(_) | :query | :decline
  is_ruling = action is :accept_as(_, _) | :set_listed(_, _) | :set_counts_each(_, _)
  has_lapsed = (is_verdict or is_ruling) and @was_current and not is_current
  if has_lapsed and @stage is not :closed and not @lapsed.has(@letters.size) {
    @lapsed.push(@letters.size)
  }

  @was_current = is_current
}

// ## Acting on both

fn act(edit bank: Bank, edit customer: Customer, action: Action, step: Int) {
  match action {
    :toggle(which) => {
      (id, was_ticked) = (copy bank.ids[which], customer.ticked.has(bank.ids[which]))
      is_allowed = was_ticked or bank.kinds[id].is_listed
      expect is_taken(customer.client.post_call(Server.inquiry.tick(id, not was_ticked)))
        == is_allowed
      if was_ticked {
        customer.ticked.retain(other => other != id)
      } else if is_allowed {
        customer.ticked.push(id)
      }
    }
    :set_count(which, count) => {
      id = copy bank.ids[which]
      is_allowed = customer.ticked.has(id) and bank.kinds[id].counts_each
      expect is_taken(customer.client.post_call(Server.inquiry.set_count(id, count))) == is_allowed
      if is_allowed {
        customer.ticked = customer.ticked.filter(other => other != id) + List.filled(count, id)
      }
    }
    :describe => if customer.written.size < 10 {
      describe(customer.client, "Card {step}")
      customer.written.push(Written { title: "Card {step}" })
    }
    :reword => if described_by(customer.client).last() is some(last) {
      wording = Wording { ..last.wording, title: "Card {step}" }
      _ = customer.client.send(
        Server.descriptions.reword(last.number, calls.Edit.of(last.wording, wording))
      )
      verdict: Verdict = if last.verdict is :unclear(_) | :answered(_) {
        :answered("Which?")
      } else {
        :waiting
      }

      customer.written[customer.written.size - 1] = Written { title: "Card {step}", verdict }
    }
    :remove => if described_by(customer.client).first() is some(first) {
      customer.client.send(Server.descriptions.remove(Seen.of(first)))
      customer.written.remove(0)
    }
    :ask_for_list => {
      has_begun = not customer.ticked.is_empty() or not customer.written.is_empty()
      expect is_taken(customer.client.post_call(Server.inquiry.ask_for_list())) == has_begun
      if has_begun and customer.stage is :closed { customer.stage = :asked }
    }
    :recognize(which) => give_verdict(bank, edit customer, :counts_as(bank.ids[which]))
    :query => give_verdict(bank, edit customer, :unclear("Which?"))
    :decline => give_verdict(bank, edit customer, :declined("No."))
    :accept_as(which, accepted) => revise(edit bank, which, kind => kind.accepted = accepted)
    :set_listed(which, is_listed) => revise(edit bank, which, kind => kind.is_listed = is_listed)
    :set_counts_each(which, is_on) => revise(edit bank, which, kind => kind.counts_each = is_on)
    :send => send(bank, edit customer, "Note {step}")
    :close => {
      ticket = bank.cleo.send(Server.desk.one(customer.id)).ticket
      bank.cleo.send(Server.desk.close(Seen.of(ticket)))
      customer.stage = :closed
    }
    :restart => {
      kill()
      start([])
    }
  }
}

fn is_taken(reply: scenarios.Reply) -> Bool {
  expect reply.status() is 200 | 400
  reply.status() == 200
}

// Rules on the customer's newest description.
fn give_verdict(bank: Bank, edit customer: Customer, verdict: Verdict) {
  number = described_by(customer.client).last()?.number else return
  seen = Seen.of(bank.sam.send(Server.referrals.one(customer.id, number)))
  match verdict {
    :counts_as(id) => bank.sam.send(Server.referrals.recognize(seen, id))
    :unclear(_) => bank.sam.send(Server.referrals.ask(seen, "Which?"))
    else => bank.sam.send(Server.referrals.decline(seen, "No."))
  }

  customer.written[customer.written.size - 1].verdict = verdict
}

fn revise(edit bank: Bank, which: Which, make_edit: fn(edit Kind)) {
  id = copy bank.ids[which]
  change_kind(bank.sam, bank.kinds[id].name, make_edit)
  make_edit(edit bank.kinds[id])
}

fn send(bank: Bank, edit customer: Customer, note: Text) {
  proposal = bank.cleo.send(Server.desk.one(customer.id)).proposal
  is_allowed = customer.stage is not :closed and not customer.is_held_back(bank)
  expect is_taken(bank.cleo.post_call(Server.lists.send(Seen.of(proposal), note))) == is_allowed
  if not is_allowed { return }

  letter = copy customer.client.send(Server.lists.mine()).letters[0]
  expect letter.advice == proposal.advice and letter.note == note
  expect letter.own_names == customer.own_names(letter.advice)
  expect letter.number == customer.letters.size + 1
  customer.letters.insert(0, letter)
  customer.stage = :answered
}

// ## Comparing them

fn compare(bank: Bank, customer: Customer) {
  (mine, held) = (customer.client.send(Server.inquiry.mine()), customer.held(bank))
  expect mine.checklist.map(item => (item.id, item.kind, item.is_ticked))
    == bank.ids
      .map(id => (id, bank.kinds[id], customer.ticked.has(id)))
      .filter(((_, kind, is_ticked)) => kind.is_listed or is_ticked)
  for item in mine.checklist {
    expect item.count == max(1, customer.ticked.count(id => id == item.id))
  }

  expect mine.descriptions.map(it => Written { title: it.wording.title, verdict: it.verdict })
    == customer.written
  expect mine.own_names == customer.own_names(mine.advice)
  expect 3 - mine.advice.gaps().size == most_covered(bank, held, Proof.all)
  for proof in Proof.all {
    if mine.advice.get(proof).kind_id() is some(id) {
      expect customer.has_enough(bank, mine.advice, id) and bank.kinds[id].accepted.has(proof)
    }
  }

  (is_held_back, is_out_of_date) =
    (customer.is_held_back(bank), customer.is_out_of_date(bank, mine.advice))
  var tray: Tray = if is_held_back { :waiting } else { :to_send }
  if customer.stage is :answered and not is_out_of_date { tray = :sent }
  if customer.stage is :closed { tray = :closed }
  expect (mine.is_held_back, mine.is_out_of_date, mine.tray)
    == (is_held_back, is_out_of_date, some(tray))

  own = customer.client.send(Server.lists.mine())
  expect own.letters == customer.letters
  expect own.is_out_of_date == is_out_of_date and own.is_closed == (tray is :closed)

  at_desk = bank.cleo.send(Server.desk.one(customer.id))
  expect at_desk.proposal.advice == mine.advice and at_desk.held.map(it => it.id.kind_id) == held
  expect at_desk.proposal.own_names == mine.own_names
  expect at_desk.letters == customer.letters and at_desk.descriptions == mine.descriptions
  expect (at_desk.is_held_back, at_desk.is_out_of_date, at_desk.ticket.tray)
    == (is_held_back, is_out_of_date, tray)

  rows = bank.cleo.send(Server.desk.list(tray, Query {})).page.rows
  expect rows
      .filter(row => row.customer_id == customer.id)
      .map(row => (row.gaps, row.is_out_of_date))
    == [(mine.advice.gaps(), is_out_of_date)]
}

const first_kinds: List<Kind> = [
  Kind { name: "License", accepted: Accepted { identity: true, address: true } },
  Kind { name: "Statement", accepted: Accepted { address: true, income: true }, counts_each: true },
  Kind { name: "Passport", accepted: Accepted { identity: true } },
  Kind { name: "Payslip", accepted: Accepted { income: true } },
]

// Both customers begin with a list, which has a gap for Ann and none for Bo.
fn play_out(actions: [(Who, Action)]) {
  play(() => {
    var bank = Bank { sam: invited("sam", :specialist).0, cleo: clerk(), ids: [], kinds: Map() }
    for kind in first_kinds {
      id = bank.sam.send(Server.rulebook.add(kind))
      bank.ids.push(id)
      bank.kinds[id] = kind
    }

    var customers = Who.all.map(who => {
      (client, ticked) = (joined(who.name), bank.ids[..2 + Int(who)])
      for id in ticked { client.send(Server.inquiry.tick(id, true)) }
      client.send(Server.inquiry.ask_for_list())
      Customer { client, id: customer_id(bank.cleo, who.name), ticked }
    })

    for edit customer in customers { send(bank, edit customer, "Welcome.") }
    since = checkpoint()
    for step, (who, action) in actions {
      act(edit bank, edit customers[Int(who)], action, step)
      for edit customer in customers { customer.note_any_lapse(bank, action) }
      wait(2s)
      for at, customer in customers {
        compare(bank, customer)
        expect lapses_mailed(since, Who.all[at].name) == customer.lapsed
      }
    }
  })
}

type Actions = List<(Who, Action)> where it.size <= 40

test "the server agrees with a plain model of the desk" (actions: Actions) {
  set_time_limit(2m)
  play_out(actions)
}

test "the server agrees with the model through one inquiry's every turn" {
  turns: List<Action> = [
    :describe,
    :send,
    :toggle(0),
    :query,
    :reword,
    :recognize(0),
    :send,
    :toggle(0),
    :decline,
    :accept_as(1, Accepted { address: true }),
    :send,
    :set_listed(3, false),
    :toggle(3),
    :close,
    :send,
    :restart,
    :remove,
    :ask_for_list,
    :send,
  ]

  play_out(turns.map(action => (Who.ann, action)))
}

test "the server agrees with the model as separate papers come and go" {
  turns: List<Action> = [
    :describe,
    :recognize(1),
    :describe,
    :recognize(1),
    :send,
    :set_counts_each(1, false),
    :set_counts_each(1, true),
    :remove,
    :send,
    :set_counts_each(1, false),
    :set_counts_each(1, true),
    :set_count(0, 2),
    :set_count(1, 3),
    :send,
    :set_counts_each(1, false),
    :set_count(1, 1),
    :restart,
    :set_counts_each(1, true),
    :toggle(1),
    :set_count(1, 2),
    :toggle(1),
  ]

  play_out(turns.map(action => (Who.ann, action)))
}
