// Judges whether a list that was sent is out of date. NOTES.md gives the reasons in words.
import ../share/account_types { AccountType }
import ../share/advice { Advice, OtherAccount, OwnName, Paper, PaperId, Remedy }
import ../share/papers { Kind, Proof }
import ./advising { Hand, Kinds, Types }
import ./answering { TodaysAnswer }
import ./counting
import ./folders { Folder }
import ./promises
import ./state { SentList }

// A list speaks of three things: its own account's proofs, the described documents that it points
// to, and other accounts. It's current while all three hold. `today` is the folder's answer.
// `standing.assess` claims that this is false just if the list `misleads`.
pub fn is_current(
  list: SentList,
  folder: Folder,
  today: TodaysAnswer,
  kinds: Kinds,
  types: Types,
) -> Bool {
  advice_holds(list, today, kinds)
    and own_names_hold(list.advice, list.own_names, counting.own_names(folder))
    and others_hold(list, folder, today, types)
}

// ## Its own account

// A preference can move a gap from income to address. So that a change of preference can't put a
// list out of date, the list is compared with what its own preference comes to today.
fn advice_holds(list: SentList, today: TodaysAnswer, kinds: Kinds) -> Bool {
  if list.preferred_id == today.account.preferred_id {
    return still_holds(list.advice, today.advice, today.held, kinds, today.account)
  }

  as_preferred_then = AccountType { ..today.account, preferred_id: list.preferred_id }
  comparable = advising.advise(today.held, kinds, today.advice.account.type_id, as_preferred_then)
  still_holds(list.advice, comparable, today.held, kinds, today.account)
}

// Whether a customer can still rely on a list, given the advice that they'd get today. The two may
// differ harmlessly, as when the bank has come to accept one more kind. `account` is today's.
fn still_holds(
  sent: Advice,
  today: Advice,
  held: Hand,
  rulebook: Kinds,
  account: AccountType,
) -> Bool {
  // Nobody is left to bring a document that won't be accepted, or to look for one that they don't
  // need.
  claim every proof: Proof {
    if result {
      match sent.get(proof) {
        :bring(paper) => held.get(paper.id()) is some(kind)
          and promises.serves(paper.kind_id, kind, proof, account)
        :gap(_) => today.get(proof) is :gap(_)
        :not_needed => not account.needs.has(proof)
      }
    }
  }

  // A list goes out of date for just the reasons that NOTES.md gives.
  claim result
    == (sent.account == today.account and every proof: Proof {
      promises.reads_true(sent.get(proof), proof, today, held, rulebook, account)
    })

  if sent.account != today.account { return false }
  Proof.all.all(proof => match sent.get(proof) {
    :bring(paper) => can_still_bring(paper, proof, held, account)
    :not_needed => not account.needs.has(proof)
    :gap(remedies) => {
      :gap(remedies_today) = today.get(proof) else return false

      // The list said that nothing would fill this gap.
      if remedies.is_empty() { return remedies_today.is_empty() }
      remedies.all(remedy => still_works(remedy, held, rulebook, account))
    }
  })
}

fn can_still_bring(paper: Paper, proof: Proof, held: Hand, account: AccountType) -> Bool {
  held.get(paper.id()) is some(kind) and is_still_accepted(paper, proof, kind, account)
}

fn is_still_accepted(paper: Paper, proof: Proof, kind: Kind, account: AccountType) -> Bool {
  account.uses_for(paper.kind_id, kind).has(proof)
    and kind.name == paper.name
    and kind.condition == paper.condition
}

fn still_works(remedy: Remedy, held: Hand, rulebook: Kinds, account: AccountType) -> Bool {
  can_move = remedy.moves.all(move => {
    held.any(
      (id, kind) => kind.name == move.name and account.uses_for(id.kind_id, kind).has(move.to)
    )
  })

  can_move and remedy.papers.all(paper => {
    kind = rulebook.get(paper.kind_id) else return false
    kind.is_listed
      and is_still_accepted(paper, remedy.proof, kind, account)
      and would_add_one(paper.id(), kind, held)
  })
}

fn would_add_one(id: PaperId, kind: Kind, held: Hand) -> Bool {
  is_another = id.ordinal > 1 and held.has(PaperId { ..id, ordinal: id.ordinal - 1 })
  not held.has(id) and (id.ordinal == 1 or (is_another and kind.counts_each))
}

// ## Described documents

// Whether each described document that a list says to bring still counts as its kind. The customer
// may hold that kind in another way too, but the list points to this one. Two may share a title.
fn own_names_hold(sent: Advice, sent_names: [OwnName], names_today: [OwnName]) -> Bool {
  claim result == every proof: Proof {
    if promises.name_for(proof, sent, sent_names) is some(own) {
      promises.times_named(own, sent, sent_names) <= names_today.count(other => other == own)
    }
  }

  shown = sent.names_shown(sent_names)
  prove every own: OwnName {
    shown.count(other => other == own) == promises.times_named(own, sent, sent_names)
  }

  shown.all(own => shown.count(other => other == own) <= names_today.count(other => other == own))
}

// ## Other accounts

// A list that has a gap and names no other account only holds until there's one to name.
fn others_hold(list: SentList, folder: Folder, today: TodaysAnswer, types: Types) -> Bool {
  claim result == not misleads_about_others(list, folder, today, types)

  if list.others.is_empty() { return list.advice.is_complete() or today.others.is_empty() }
  names = counting.own_names(folder)
  list.others.all(other => {
    still_opens(other, today.held, types) and own_names_hold(other.advice, other.own_names, names)
  })
}

// Whether another account that a list names is still on offer, and what to bring for it still
// holds.
fn still_opens(sent: OtherAccount, held: Hand, types: Types) -> Bool {
  claim result == promises.would_open(sent.advice, held, types)

  account = types.get(sent.advice.account.type_id) else return false
  if not account.is_on_offer or account.name != sent.advice.account.name { return false }
  Proof.all.all(proof => match sent.advice.get(proof) {
    :bring(paper) => can_still_bring(paper, proof, held, account)
    :not_needed => not account.needs.has(proof)
    :gap(_) => false
  })
}

// ## What the claims mean

// Something that the list says is no longer so.
pub spec fn misleads(
  list: SentList,
  folder: Folder,
  today: TodaysAnswer,
  kinds: Kinds,
  types: Types,
) -> Bool {
  list.advice.account != today.advice.account
    or (any proof: Proof {
      not promises.reads_true(
        list.advice.get(proof),
        proof,
        advising.advise(today.held, kinds, today.advice.account.type_id, AccountType {
          ..today.account,
          preferred_id: list.preferred_id,
        }),
        today.held,
        kinds,
        today.account,
      )
    })
    or points_to_nothing(folder, list.advice, list.own_names)
    or misleads_about_others(list, folder, today, types)
}

// The advice says to bring a described document, which no longer counts as its kind.
spec fn points_to_nothing(folder: Folder, sent: Advice, own_names: [OwnName]) -> Bool {
  any proof: Proof {
    promises.name_for(proof, sent, own_names) is some(own)
      and counting.times_recognized(folder, own) < promises.times_named(own, sent, own_names)
  }
}

// What the list says of another account is no longer so, or it has a gap and should now name one.
spec fn misleads_about_others(
  list: SentList,
  folder: Folder,
  today: TodaysAnswer,
  types: Types,
) -> Bool {
  (not list.advice.is_complete() and list.others.size == 0 and today.others.size > 0)
    or any other in list.others {
      not promises.would_open(other.advice, today.held, types)
        or points_to_nothing(folder, other.advice, other.own_names)
    }
}
