// Works out what a customer's folder comes to under today's rulings.
import ../share/account_types { AccountType, first_type_id }
import ../share/advice { Advice, OtherAccount, OwnName, PaperId }
import ../share/papers { Proof }
import ./advising { Hand, Kinds, Types }
import ./counting
import ./folders { Folder }
import ./promises { Plan }

pub data TodaysAnswer {
  held: Hand,
  account: read AccountType,  // the one that they're answered for
  advice: Advice,
  own_names: List<OwnName>,  // those that the advice shows
  others: List<OtherAccount>,

  // A list mustn't call a proof missing while a described document might turn out to cover it.
  is_held_back: Bool,
}

pub fn answer(folder: Folder, kinds: Kinds, types: Types) -> TodaysAnswer {
  from types
  require types.has(first_type_id)
  spec its_id = if types.get(folder.chosen_id)?.is_on_offer == true {
    folder.chosen_id
  } else {
    first_type_id
  }

  spec its_account = types[its_id]

  // The rule on new lists calls this too, so only these claims would notice a slip in it.
  claim has_just_their_papers(result.held, folder, kinds)
  claim identical(result.account, its_account)
  claim promises.is_for(result.advice, its_id, its_account)
  claim promises.is_right(result.advice, result.held, kinds, its_account)
  claim is_complete_just_if_it_opens(result, folder, kinds, its_account)
  claim uses_only_their_own(result.advice, result.own_names, folder, kinds)
  claim every other in result.others {
    uses_only_their_own(other.advice, other.own_names, folder, kinds)
  }

  claim names_the_right_others(result, its_id, types)
  claim result.is_held_back == has_gap_and_awaits_verdict(result, folder, its_account)

  (held, all_names) = (counting.hand(folder, kinds), counting.own_names(folder))
  type_id = answered_for(folder, types)
  account = types[type_id]
  advice = advising.advise(held, kinds, type_id, account)
  prove every ids: (Text, Text, Text) {
    if could_bring(folder, ids, kinds, account) { advice.is_complete() }
  } by {
    prove first_papers(ids, account).opens(held, account)
  }

  others = if advice.is_complete() {
    []
  } else {
    advising.accounts_opened(held, types, type_id, all_names)
  }

  own_names = advice.names_shown(all_names)
  is_held_back = not advice.is_complete() and awaits_verdict(folder)
  TodaysAnswer { held, account, advice, own_names, others, is_held_back }
}

fn answered_for(folder: Folder, types: Types) -> Text {
  if types.get(folder.chosen_id) is some(chosen) and chosen.is_on_offer {
    folder.chosen_id
  } else {
    first_type_id
  }
}

fn awaits_verdict(folder: Folder) -> Bool {
  folder.descriptions.any((_, description) => not description.verdict.is_settled())
}

// ## What the claims mean

spec fn has_just_their_papers(held: Hand, folder: Folder, kinds: Kinds) -> Bool {
  every id: PaperId {
    held.get(id) == if counting.holds(folder, id, kinds) { kinds.get(id.kind_id) } else { none }
  }
}

// Nobody is told that something is missing when their papers would cover everything, or that they
// would open an account unless each proof that it needs has a separate paper that it takes.
spec fn is_complete_just_if_it_opens(
  today: TodaysAnswer,
  folder: Folder,
  kinds: Kinds,
  account: AccountType,
) -> Bool {
  if today.advice.is_complete() {
    promises.plan_in(today.advice).opens(today.held, account)
  } else {
    every ids: (Text, Text, Text) { not could_bring(folder, ids, kinds, account) }
  }
}

// No kind serves as more proofs than the customer has papers of it that count. Each name is the
// title of a description that was recognized as its kind, none is used twice, and there's at most
// one for each paper to bring.
spec fn uses_only_their_own(
  advice: Advice,
  own_names: [OwnName],
  folder: Folder,
  kinds: Kinds,
) -> Bool {
  (every id: Text {
    advice.count_of(id) <= counting.papers_that_count(folder, id, kinds)
  })
    and (every own: OwnName {
      own_names.count(other => other == own) <= counting.times_recognized(folder, own)
    })
    and promises.shows_every_name(advice, own_names)
}

// An answer with a gap names just the other accounts on offer that the papers would open, and one
// with no gap names none.
spec fn names_the_right_others(today: TodaysAnswer, own_id: Text, types: Types) -> Bool {
  (every other in today.others {
    promises.would_open(other.advice, today.held, types)
      and promises.follows_preference(other.advice, today.held, types[other.advice.account.type_id])
      and other.advice.account.type_id != own_id
  })
    and if today.advice.is_complete() {
      today.others.is_empty()
    } else {
      promises.names_all_that_open(today.others, today.held, types)
    }
}

spec fn has_gap_and_awaits_verdict(
  today: TodaysAnswer,
  folder: Folder,
  account: AccountType,
) -> Bool {
  not promises.plan_in(today.advice).opens(today.held, account)
    and any _, description in folder.descriptions {
      description.verdict is :waiting | :unclear(_) | :answered(_)
    }
}

// These kinds would serve as identity, address and income, and there's a paper for each use. The
// kind for a proof that the account doesn't need is ignored.
spec fn could_bring(
  folder: Folder,
  ids: (Text, Text, Text),
  kinds: Kinds,
  account: AccountType,
) -> Bool {
  every proof: Proof {
    if kind_for(proof, ids, account) is some(id) {
      kinds.get(id) is some(kind)
        and promises.serves(id, kind, proof, account)
        and Proof.all.count(other => kind_for(other, ids, account) == id)
          <= counting.papers_that_count(folder, id, kinds)
    }
  }
}

spec fn kind_for(proof: Proof, ids: (Text, Text, Text), account: AccountType) -> Text? {
  if not account.needs.has(proof) { return none }
  match proof {
    :identity => ids.0
    :address => ids.1
    :income => ids.2
  }
}

spec fn first_papers(ids: (Text, Text, Text), account: AccountType) -> Plan {
  (identity, address, income) = (
    kind_for(:identity, ids, account),
    kind_for(:address, ids, account),
    kind_for(:income, ids, account),
  )
  Plan {
    identity: identity.map(kind_id => PaperId { kind_id }),
    address: address.map(kind_id => PaperId {
      kind_id,
      ordinal: if identity == kind_id { 2 } else { 1 },
    }),
    income: income.map(kind_id => PaperId {
      kind_id,
      ordinal: [identity, address, income].count(id => id == kind_id),
    }),
  }
}
