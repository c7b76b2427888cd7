// Where an inquiry stands. This is worked out afresh each time, so a change of ruling moves
// inquiries from tray to tray without anyone having to find them.
import ../share/account_types { AccountType }
import ../share/advice { Advice, OtherAccount, OwnName, Paper, PaperId, Remedy }
import ../share/papers { Kind, Proof }
import ./advising { Hand, Kinds, Types }
import ./promises

pub type Stage = asked | answered | closed
pub type Tray = to_send | waiting | sent | closed

// A list mustn't call a proof missing while a described document might still turn out to cover it.
pub fn is_held_back(advice: Advice, awaits_verdict: Bool) -> Bool {
  awaits_verdict and not advice.is_complete()
}

pub table tray(stage: Stage, is_out_of_date: Bool, is_held_back: Bool) -> Tray {
  :closed   | _     | _     => :closed
  :answered | false | _     => :sent
  _         | _     | true  => :waiting
  _         | _     | false => :to_send
}

// Whether a customer can still rely on a list, given the advice that they'd get today. The two may
// differ harmlessly, as when the bank has come to accept one more kind. `account` is today's.
pub fn still_holds(
  sent: Advice,
  today: Advice,
  held: Hand,
  rulebook: Kinds,
  account: AccountType,
) -> Bool {
  // Nobody is left to bring a document that won't be accepted, or to look for one that they don't
  // need.
  claim every proof: Proof {
    if result {
      match sent.get(proof) {
        :bring(paper) => held.get(paper.id()) is some(kind)
          and promises.serves(paper.kind_id, kind, proof, account)
        :gap(_) => today.get(proof) is :gap(_)
        :not_needed => not account.needs.has(proof)
      }
    }
  }

  // A list goes out of date for just the reasons that NOTES.md gives.
  claim result
    == (sent.account == today.account and every proof: Proof {
      promises.reads_true(sent.get(proof), proof, today, held, rulebook, account)
    })

  if sent.account != today.account { return false }
  Proof.all.all(proof => match sent.get(proof) {
    :bring(paper) =>
      held.get(paper.id()) is some(kind) and is_still_accepted(paper, proof, kind, account)
    :not_needed => not account.needs.has(proof)
    :gap(remedies) => {
      :gap(remedies_today) = today.get(proof) else return false

      // The list said that nothing would fill this gap.
      if remedies.is_empty() { return remedies_today.is_empty() }
      remedies.all(remedy => still_works(remedy, held, rulebook, account))
    }
  })
}

// Whether another account that a list names is still on offer, and what to bring for it still
// holds.
pub fn still_opens(sent: OtherAccount, held: Hand, types: Types) -> Bool {
  claim result == promises.would_open(sent.advice, held, types)

  type_id = sent.advice.account.type_id
  account = types.get(type_id) else return false
  today = advising.advise(held, Map(), type_id, account)
  account.is_on_offer and still_holds(sent.advice, today, held, Map(), account)
}

// Whether each described document that a list says to bring still counts as its kind. The customer
// may hold that kind in another way too, but the list points to this one. Two may share a title.
pub fn own_names_hold(sent: Advice, sent_names: [OwnName], names_today: [OwnName]) -> Bool {
  claim result == every proof: Proof {
    if promises.name_for(proof, sent, sent_names) is some(own) {
      promises.times_named(own, sent, sent_names) <= names_today.count(other => other == own)
    }
  }

  shown = sent.names_shown(sent_names)
  prove every own: OwnName {
    shown.count(other => other == own) == promises.times_named(own, sent, sent_names)
  }

  shown.all(own => shown.count(other => other == own) <= names_today.count(other => other == own))
}

fn is_still_accepted(paper: Paper, proof: Proof, kind: Kind, account: AccountType) -> Bool {
  account.uses_for(paper.kind_id, kind).has(proof)
    and kind.name == paper.name
    and kind.condition == paper.condition
}

fn still_works(remedy: Remedy, held: Hand, rulebook: Kinds, account: AccountType) -> Bool {
  can_move = remedy.moves.all(move => {
    held.any(
      (id, kind) => kind.name == move.name and account.uses_for(id.kind_id, kind).has(move.to)
    )
  })

  can_move and remedy.papers.all(paper => {
    kind = rulebook.get(paper.kind_id) else return false
    kind.is_listed
      and is_still_accepted(paper, remedy.proof, kind, account)
      and would_add_one(paper.id(), kind, held)
  })
}

fn would_add_one(id: PaperId, kind: Kind, held: Hand) -> Bool {
  is_another = id.ordinal > 1 and held.has(PaperId { ..id, ordinal: id.ordinal - 1 })
  not held.has(id) and (id.ordinal == 1 or (is_another and kind.counts_each))
}
