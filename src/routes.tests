// Runs generated actions on the real server and on a plain model that was written from NOTES.md.
// The proofs stop at the functions that work out an answer. This covers the exports around them:
// that each saves what was asked, and that every screen's query passes on the right answer.
import calls { Seen }
import extra/data_table { Query }
import server/scenarios { TestClient, checkpoint, kill, start, wait }
import ../share/account_types { AccountType, first_type_id, standard_account }
import ../share/advice { Advice, OwnName, Remedy }
import ../share/papers { Accepted, Kind, PaperCount, Proof }
import ../share/unlisted { Verdict, Wording }
import ./helpers {
  change_kind, change_type, clerk, close, customer_id, describe, described_by, invited, joined,
  lapses_mailed, prefer,
}
import ./lists { Letter }
import ./main { play }
import ./samples { remedies }
import ./standing { Stage, Tray }

with scenarios

// With so few of each, actions often meet on the same one.
type Who = ann | bo
type Which = Int where 0 <= it < 4
type WhichType = Int where 0 <= it < 3

type Action =
  | toggle(Which)
  | set_count(Which, PaperCount)
  | describe
  | reword
  | remove
  | ask_for_list
  | recognize(Which)
  | query
  | decline
  | accept_as(Which, Accepted)
  | set_listed(Which, Bool)
  | set_counts_each(Which, Bool)
  | choose(WhichType)
  | add_type(address: Bool, income: Bool)
  | set_needs(WhichType, address: Bool, income: Bool)
  | toggle_taken(WhichType, Which)
  | toggle_offer(WhichType)
  | rename(WhichType)
  | prefer(WhichType, Which?)
  | send
  | close
  | restart

data Written { title: Text, verdict: Verdict = :waiting }

data Customer {
  client: TestClient,
  name: Text,
  id: Text,
  ticked: List<Text>,  // a kind's id for each paper of it
  chosen: Int = 0,     // a position among the bank's types
  written: List<Written> = [],
  stage: Stage = :asked,
  letters: List<Letter> = [],  // as they first read, newest first
  sent_for: List<Offer> = [],  // the newest one's account and then its others, as they were
  was_current: Bool = true,    // whether the newest was, before the latest action
  lapsed: List<Int> = [],      // the lists that they should have been mailed about
}

data Offer { id: Text, terms: AccountType }

// `ids`, `kinds` and `types` are the rulebook, in order.
data Bank {
  sam: TestClient,
  cleo: TestClient,
  ids: List<Text>,
  kinds: Map<Text, Kind>,
  types: List<Offer>,
}

// ## The model

fn Customer.account(self, bank: Bank) -> Offer {
  bank.types[if bank.types[@chosen].terms.is_on_offer { @chosen } else { 0 }]
}

fn Offer.takes(self, bank: Bank, id: Text, proof: Proof) -> Bool {
  bank.kinds[id].accepted.has(proof) and not @terms.not_taken.has(id)
}

fn Customer.titles(self, id: Text) -> List<Text> {
  @written.filter(it => it.verdict == :counts_as(id)).map(it => it.title)
}

// A kind's id is here once for each paper of it that counts.
fn Customer.held(self, bank: Bank) -> List<Text> {
  bank.ids.flat_map(id => {
    papers = max(@ticked.count(other => other == id), @titles(id).size)
    List.filled(if papers > 1 and not bank.kinds[id].counts_each { 1 } else { papers }, id)
  })
}

// Each proof takes the earliest description of its kind that's left.
fn Customer.own_names(self, advice: Advice) -> List<OwnName> {
  var left = copy @written, names = List<OwnName>()
  for proof in Proof.all {
    kind_id = advice.get(proof).kind_id() else continue
    at = left.find_where(it => it.verdict == :counts_as(kind_id)) else continue
    names.push(OwnName { kind_id, title: left[at].title })
    left.remove(at)
  }

  names
}

// The most of these proofs that the documents could cover, by trying every way.
fn most_covered(bank: Bank, offer: Offer, ids: [Text], proofs: [Proof]) -> Int {
  proof = proofs.first() else return 0
  var most = most_covered(bank, offer, ids, proofs[1..])
  for at, id in ids {
    if offer.takes(bank, id, proof) {
      most = max(most, 1 + most_covered(bank, offer, ids[..at] + ids[at + 1..], proofs[1..]))
    }
  }

  most
}

fn Customer.gap_count(self, bank: Bank, offer: Offer) -> Int {
  proofs = offer.terms.needs.proofs()
  proofs.size - most_covered(bank, offer, @held(bank), proofs)
}

// The proofs that the documents cover, with the earlier ones first.
fn first_covered(bank: Bank, offer: Offer, ids: [Text], proofs: [Proof]) -> List<Proof> {
  var covered = List<Proof>()
  for proof in proofs {
    if most_covered(bank, offer, ids, covered + [proof]) > covered.size { covered.push(proof) }
  }

  covered
}

// The proofs that are covered with the preferred kind as identity. It's none if that can't be the
// identity, or would cost a proof.
fn Customer.covered_as_preferred(self, bank: Bank, offer: Offer) -> List<Proof>? {
  (id, held, proofs) = (try offer.terms.preferred_id, @held(bank), offer.terms.needs.proofs())
  at = try held.find(id)
  rest = first_covered(bank, offer, held[..at] + held[at + 1..], proofs[1..])
  costs_a_proof = 1 + rest.size < most_covered(bank, offer, held, proofs)
  if offer.takes(bank, id, :identity) and not costs_a_proof {
    [Proof.identity] + rest
  } else {
    none
  }
}

fn Customer.covered(self, bank: Bank, offer: Offer) -> List<Proof> {
  @covered_as_preferred(bank, offer)
    else first_covered(bank, offer, @held(bank), offer.terms.needs.proofs())
}

// Whether one more paper from the checklist would cover all of these proofs.
fn Customer.could_cover(self, bank: Bank, proofs: [Proof]) -> Bool {
  held = @held(bank)
  bank.kinds.any((id, kind) => {
    kind.is_listed
      and (kind.counts_each or not held.has(id))
      and most_covered(bank, @account(bank), held + [id], proofs) == proofs.size
  })
}

fn Customer.others(self, bank: Bank) -> List<Offer> {
  if @gap_count(bank, @account(bank)) == 0 { return [] }
  bank.types.filter(offer => offer.terms.is_on_offer and @gap_count(bank, offer) == 0)
}

fn Customer.has_enough(self, bank: Bank, advice: Advice, id: Text) -> Bool {
  Proof.all.count(proof => advice.get(proof).kind_id() == id)
    <= @held(bank).count(other => other == id)
}

fn Customer.is_held_back(self, bank: Bank) -> Bool {
  @gap_count(bank, @account(bank)) > 0
    and @written.any(it => it.verdict is :waiting | :unclear(_) | :answered(_))
}

// The model's kinds keep their names and conditions.
fn Customer.can_follow(self, bank: Bank, remedy: Remedy) -> Bool {
  (held, offer) = (@held(bank), @account(bank))
  can_move = remedy.moves.all(move => {
    held.any(id => bank.kinds[id].name == move.name and offer.takes(bank, id, move.to))
  })

  can_move and remedy.papers.all(paper => {
    kind = bank.kinds[paper.kind_id]
    already = held.count(id => id == paper.kind_id)
    kind.is_listed
      and offer.takes(bank, paper.kind_id, remedy.proof)
      and paper.ordinal == already + 1
      and (already == 0 or kind.counts_each)
  })
}

// Whether the account that some advice was `sent_for` has its name and proofs, and still takes each
// paper to bring.
fn Customer.can_bring(
  self,
  bank: Bank,
  sent_for: Offer,
  advice: Advice,
  own_names: [OwnName],
) -> Bool {
  offer = bank.types.first_where(it => it.id == sent_for.id) else never
  var left = copy @written
  for own in own_names {
    at = left.find(Written { title: own.title, verdict: :counts_as(own.kind_id) }) else return false
    left.remove(at)
  }

  offer.terms.is_on_offer
    and (offer.terms.name, offer.terms.needs) == (sent_for.terms.name, sent_for.terms.needs)
    and Proof.all.all(proof => {
      id = advice.get(proof).kind_id() else return true
      @has_enough(bank, advice, id) and offer.takes(bank, id, proof)
    })
}

fn Customer.is_out_of_date(self, bank: Bank) -> Bool {
  letter = @letters.first() else return false
  if @sent_for[0].id != @account(bank).id { return true }
  if not @can_bring(bank, @sent_for[0], letter.advice, letter.own_names) { return true }
  for at, other in letter.others {
    if not @can_bring(bank, @sent_for[at + 1], other.advice, other.own_names) { return true }
  }

  var offer = @account(bank)
  offer.terms.preferred_id = @sent_for[0].terms.preferred_id
  covered = @covered(bank, offer)
  letter.advice.gaps().any(proof => {
    then = remedies(letter.advice.get(proof))
    covered.has(proof)
      or then.any(remedy => not @can_follow(bank, remedy))
      or then.is_empty() == @could_cover(bank, covered + [proof])
      or (letter.others.is_empty() and not @others(bank).is_empty())
  })
}

fn Customer.note_any_lapse(edit self, bank: Bank, action: Action) {
  is_current = not @is_out_of_date(bank)
  if action is :prefer(_, _) { expect is_current == @was_current }
  is_verdict = action is :recognize(_) | :query | :decline
  is_ruling = action is :accept_as(_, _) | :set_listed(_, _) | :set_counts_each(_, _)
  is_type_change = action is :add_type(_, _)
    | :set_needs(_, _, _)
    | :toggle_taken(_, _)
    | :toggle_offer(_)
    | :rename(_)
  has_lapsed = (is_verdict or is_ruling or is_type_change) and @was_current and not is_current
  if has_lapsed and @stage is not :closed and not @lapsed.has(@letters.size) {
    @lapsed.push(@letters.size)
  }

  @was_current = is_current
}

// ## Acting on both

fn act(edit bank: Bank, edit customer: Customer, action: Action, step: Int) {
  match action {
    :toggle(which) => {
      (id, was_ticked) = (copy bank.ids[which], customer.ticked.has(bank.ids[which]))
      is_allowed = was_ticked or bank.kinds[id].is_listed
      expect has_succeeded(customer.client.post_call(Server.inquiry.tick(id, not was_ticked)))
        == is_allowed
      if was_ticked {
        customer.ticked.retain(other => other != id)
      } else if is_allowed {
        customer.ticked.push(id)
      }
    }
    :set_count(which, count) => {
      id = copy bank.ids[which]
      is_allowed = customer.ticked.has(id) and bank.kinds[id].counts_each
      expect has_succeeded(customer.client.post_call(Server.inquiry.set_count(id, count)))
        == is_allowed
      if is_allowed {
        customer.ticked = customer.ticked.filter(other => other != id) + List.filled(count, id)
      }
    }
    :describe => if customer.written.size < 10 {
      describe(customer.client, "Card {step}")
      customer.written.push(Written { title: "Card {step}" })
    }
    :reword => if described_by(customer.client).last() is some(last) {
      wording = Wording { ..last.wording, title: "Card {step}" }
      _ = customer.client.send(
        Server.descriptions.reword(last.number, calls.Edit.of(last.wording, wording))
      )
      verdict: Verdict = if last.verdict is :unclear(_) | :answered(_) {
        :answered("Which?")
      } else {
        :waiting
      }

      customer.written[customer.written.size - 1] = Written { title: "Card {step}", verdict }
    }
    :remove => if described_by(customer.client).first() is some(first) {
      customer.client.send(Server.descriptions.remove(Seen.of(first)))
      customer.written.remove(0)
    }
    :ask_for_list => {
      has_begun = not customer.ticked.is_empty() or not customer.written.is_empty()
      expect has_succeeded(customer.client.post_call(Server.inquiry.ask_for_list())) == has_begun
      if has_begun and customer.stage is :closed { customer.stage = :asked }
    }
    :recognize(which) => give_verdict(bank, edit customer, :counts_as(bank.ids[which]))
    :query => give_verdict(bank, edit customer, :unclear("Which?"))
    :decline => give_verdict(bank, edit customer, :declined("No."))
    :accept_as(which, accepted) => revise(edit bank, which, kind => kind.accepted = accepted)
    :set_listed(which, is_listed) => revise(edit bank, which, kind => kind.is_listed = is_listed)
    :set_counts_each(which, is_on) => revise(edit bank, which, kind => kind.counts_each = is_on)
    :choose(which) => if bank.types.get(which) is some(offer) {
      told = customer.client.send(Server.inquiry.mine()).others
        .first_where(it => it.advice.account.type_id == offer.id)
      expect has_succeeded(customer.client.post_call(Server.inquiry.choose(offer.id)))
        == offer.terms.is_on_offer
      if offer.terms.is_on_offer { customer.chosen = which }

      // What they were told of it is just what they get on choosing it.
      if told is some(other) {
        expect customer.client.send(Server.inquiry.mine()).advice == other.advice
      }
    }
    :add_type(address, income) => add_type(edit bank, "Account {step}", address, income)
    :set_needs(which, address, income) => revise_type(edit bank, which, it => {
      it.needs = Accepted { identity: true, address, income }
    })
    :toggle_taken(which, which_kind) => {
      id = copy bank.ids[which_kind]
      revise_type(edit bank, which, it => if not it.not_taken.add(id) {
        it.not_taken.swap_remove(id)
      })
    }
    :toggle_offer(which) => if which > 0 {
      revise_type(edit bank, which, it => it.is_on_offer = not it.is_on_offer)
    }
    :rename(which) => revise_type(edit bank, which, it => it.name = "Account {step}")
    :prefer(which, which_kind) => if bank.types.get(which) is some(offer) {
      id = which_kind.map(at => bank.ids[at])
      edited = AccountType { ..offer.terms, preferred_id: id }
      is_allowed = edited == offer.terms or id.map(it => bank.kinds[it].accepted.identity) != false
      change = Server.offers.change(offer.id, calls.Edit.of(offer.terms, edited))
      expect has_succeeded(bank.sam.post_call(change)) == is_allowed
      if is_allowed { bank.types[which].terms = edited }
    }
    :send => send(bank, edit customer, "Note {step}")
    :close => {
      close(bank.cleo, customer.name)
      customer.stage = :closed
    }
    :restart => {
      kill()
      start([])
    }
  }
}

fn has_succeeded(reply: scenarios.Reply) -> Bool {
  expect reply.status() is 200 | 400
  reply.status() == 200
}

// Rules on the customer's newest description.
fn give_verdict(bank: Bank, edit customer: Customer, verdict: Verdict) {
  number = described_by(customer.client).last()?.number else return
  seen = Seen.of(bank.sam.send(Server.referrals.one(customer.id, number)))
  match verdict {
    :counts_as(id) => bank.sam.send(Server.referrals.recognize(seen, id))
    :unclear(_) => bank.sam.send(Server.referrals.ask(seen, "Which?"))
    else => bank.sam.send(Server.referrals.decline(seen, "No."))
  }

  customer.written[customer.written.size - 1].verdict = verdict
}

fn revise(edit bank: Bank, which: Which, make_edit: fn(edit Kind)) {
  id = copy bank.ids[which]
  change_kind(bank.sam, bank.kinds[id].name, make_edit)
  make_edit(edit bank.kinds[id])
}

fn add_type(edit bank: Bank, name: Text, address: Bool, income: Bool) {
  terms = AccountType { name, needs: Accepted { identity: true, address, income } }
  id = bank.sam.send(Server.offers.add(terms))
  bank.types.push(Offer { id, terms })
}

fn revise_type(edit bank: Bank, which: WhichType, make_edit: fn(edit AccountType)) {
  if which >= bank.types.size { return }
  change_type(bank.sam, bank.types[which].terms.name, make_edit)
  make_edit(edit bank.types[which].terms)
}

fn send(bank: Bank, edit customer: Customer, note: Text) {
  proposal = bank.cleo.send(Server.desk.one(customer.id)).proposal
  is_allowed = customer.stage is not :closed and not customer.is_held_back(bank)
  expect has_succeeded(bank.cleo.post_call(Server.lists.send(Seen.of(proposal), note)))
    == is_allowed
  if not is_allowed { return }

  letter = copy customer.client.send(Server.lists.mine()).letters[0]
  expect letter.advice == proposal.advice
    and letter.others == proposal.others
    and letter.note == note
  expect letter.own_names == customer.own_names(letter.advice)
  expect letter.number == customer.letters.size + 1
  customer.letters.insert(0, letter)
  customer.sent_for = [customer.account(bank)] + customer.others(bank)
  customer.stage = :answered
}

// ## Comparing them

fn compare_advice(
  bank: Bank,
  customer: Customer,
  offer: Offer,
  advice: Advice,
  own_names: [OwnName],
) {
  expect (advice.account.type_id, advice.account.name) == (offer.id, Text(offer.terms.name))
  expect advice.proofs() == offer.terms.needs.proofs()
  expect advice.gaps().size == customer.gap_count(bank, offer)
  expect Proof.all.filter(proof => advice.covers(proof)) == customer.covered(bank, offer)
  if customer.covered_as_preferred(bank, offer) is not none {
    expect advice.identity.kind_id() == offer.terms.preferred_id
  }

  expect own_names == customer.own_names(advice)
  expect customer.can_bring(bank, offer, advice, own_names)
  for gap in advice.gaps() {
    expect remedies(advice.get(gap)).all(remedy => customer.can_follow(bank, remedy))
  }

  suggested = advice.gaps().flat_map(gap => remedies(advice.get(gap))).flat_map(it => it.papers)
  expect advice.one_gap_only
    == bank.ids
      .filter(id => not bank.kinds[id].counts_each and suggested.count(it => it.kind_id == id) > 1)
      .map(id => Text(bank.kinds[id].name))
}

fn compare(bank: Bank, customer: Customer) {
  (mine, held) = (customer.client.send(Server.inquiry.mine()), customer.held(bank))
  expect mine.checklist.map(item => (item.id, item.kind, item.is_ticked))
    == bank.ids
      .map(id => (id, bank.kinds[id], customer.ticked.has(id)))
      .filter(((_, kind, is_ticked)) => kind.is_listed or is_ticked)
  for item in mine.checklist {
    expect item.count == max(1, customer.ticked.count(id => id == item.id))
  }

  expect mine.descriptions.map(it => Written { title: it.wording.title, verdict: it.verdict })
    == customer.written

  (chosen, others) = (bank.types[customer.chosen].terms, customer.others(bank))
  expect mine.offers.map(it => Offer { id: it.id, terms: it.account_type })
    == bank.types.filter(it => it.terms.is_on_offer)
  expect mine.withdrawn == if chosen.is_on_offer { none } else { some(Text(chosen.name)) }
  expect mine.account_type == customer.account(bank).terms and mine.others.size == others.size
  compare_advice(bank, customer, customer.account(bank), mine.advice, mine.own_names)
  for at, other in mine.others {
    compare_advice(bank, customer, others[at], other.advice, other.own_names)
  }

  (is_held_back, is_out_of_date) = (customer.is_held_back(bank), customer.is_out_of_date(bank))
  var tray: Tray = if is_held_back { :waiting } else { :to_send }
  if customer.stage is :answered and not is_out_of_date { tray = :sent }
  if customer.stage is :closed { tray = :closed }
  expect (mine.is_held_back, mine.is_out_of_date, mine.tray)
    == (is_held_back, is_out_of_date, some(tray))

  own = customer.client.send(Server.lists.mine())
  expect own.letters == customer.letters
  expect own.is_out_of_date == is_out_of_date and own.is_closed == (tray is :closed)

  at_desk = bank.cleo.send(Server.desk.one(customer.id))
  expect at_desk.proposal.advice == mine.advice and at_desk.held.map(it => it.id.kind_id) == held
  expect at_desk.proposal.own_names == mine.own_names and at_desk.proposal.others == mine.others
  expect at_desk.not_taken == customer.account(bank).terms.not_taken
  expect at_desk.letters == customer.letters and at_desk.descriptions == mine.descriptions
  expect (at_desk.is_held_back, at_desk.is_out_of_date, at_desk.ticket.tray)
    == (is_held_back, is_out_of_date, tray)

  rows = bank.cleo.send(Server.desk.list(tray, Query {})).page.rows
  expect rows
      .filter(row => row.customer_id == customer.id)
      .map(row => (row.account_name, row.proofs, row.gaps, row.is_out_of_date))
    == [(mine.advice.account.name, mine.advice.proofs(), mine.advice.gaps(), is_out_of_date)]
}

const first_kinds: List<Kind> = [
  Kind { name: "License", accepted: Accepted { identity: true, address: true } },
  Kind { name: "Statement", accepted: Accepted { address: true, income: true }, counts_each: true },
  Kind { name: "Passport", accepted: Accepted { identity: true } },
  Kind { name: "Payslip", accepted: Accepted { income: true } },
]

// Both customers begin with a list, which has no gap for Bo. Ann's has one, and names Basic
// account.
fn play_out(actions: [(Who, Action)]) {
  play(() => {
    var bank = Bank {
      sam: invited("sam", :specialist).0,
      cleo: clerk(),
      ids: [],
      kinds: Map(),
      types: [Offer { id: first_type_id, terms: standard_account }],
    }

    add_type(edit bank, "Basic account", true, false)
    for kind in first_kinds {
      id = bank.sam.send(Server.rulebook.add(kind))
      bank.ids.push(id)
      bank.kinds[id] = kind
    }

    var customers = Who.all.map(who => {
      (client, ticked) = (joined(who.name), bank.ids[..2 + Int(who)])
      for id in ticked { client.send(Server.inquiry.tick(id, true)) }
      client.send(Server.inquiry.ask_for_list())
      Customer { client, name: who.name, id: customer_id(bank.cleo, who.name), ticked }
    })

    for edit customer in customers { send(bank, edit customer, "Welcome.") }
    since = checkpoint()
    for step, (who, action) in actions {
      act(edit bank, edit customers[Int(who)], action, step)
      for edit customer in customers { customer.note_any_lapse(bank, action) }
      wait(2s)
      for customer in customers {
        compare(bank, customer)
        expect lapses_mailed(since, customer.name) == customer.lapsed
      }
    }
  })
}

type Actions = List<(Who, Action)> where it.size <= 40

test "the server agrees with a plain model of the desk" (actions: Actions) {
  set_time_limit(2m)
  play_out(actions)
}

test "the server agrees with the model through one inquiry's every turn" {
  turns: List<Action> = [
    :describe,
    :send,
    :toggle(0),
    :query,
    :reword,
    :recognize(0),
    :send,
    :toggle(0),
    :decline,
    :accept_as(1, Accepted { address: true }),
    :send,
    :set_listed(3, false),
    :toggle(3),
    :close,
    :send,
    :restart,
    :remove,
    :ask_for_list,
    :send,
  ]

  play_out(turns.map(action => (Who.ann, action)))
}

test "the server agrees with the model as separate papers come and go" {
  turns: List<Action> = [
    :describe,
    :recognize(1),
    :describe,
    :recognize(1),
    :send,
    :set_counts_each(1, false),
    :set_counts_each(1, true),
    :remove,
    :send,
    :set_counts_each(1, false),
    :set_counts_each(1, true),
    :set_count(0, 2),
    :set_count(1, 3),
    :send,
    :set_counts_each(1, false),
    :set_count(1, 1),
    :restart,
    :set_counts_each(1, true),
    :toggle(1),
    :set_count(1, 2),
    :toggle(1),
  ]

  play_out(turns.map(action => (Who.ann, action)))
}

test "the server agrees with the model as accounts come and go" {
  turns: List<Action> = [
    :add_type(false, true),
    :send,
    :toggle_taken(2, 1),
    :toggle_taken(2, 1),
    :choose(2),
    :describe,
    :send,
    :toggle_offer(2),
    :choose(2),
    :restart,
    :recognize(1),
    :send,
    :toggle_offer(2),
    :choose(1),
    :set_needs(1, true, true),
    :toggle_taken(1, 0),
    :send,
    :rename(0),
    :toggle_offer(2),
    :toggle_taken(0, 0),
    :send,
    :add_type(false, false),
  ]

  play_out(turns.map(action => (Who.ann, action)))
}

test "the server agrees with the model as preferences come and go" {
  turns: List<Action> = [
    :toggle(2),
    :prefer(0, 1),
    :prefer(0, 0),
    :send,
    :toggle(3),
    :prefer(1, 2),
    :toggle(2),
    :toggle(1),
    :accept_as(3, Accepted { identity: true, income: true }),
    :send,
    :prefer(0, none),
    :restart,
    :set_listed(2, false),
    :send,
    :prefer(0, 0),
    :toggle_taken(0, 0),
    :toggle_taken(0, 0),
    :accept_as(0, Accepted { address: true }),
    :rename(0),
    :prefer(0, 0),
    :choose(1),
  ]

  play_out(turns.map(action => (Who.ann, action)))
}
