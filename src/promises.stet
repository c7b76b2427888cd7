// What a customer is promised about their advice, for claims to use. It speaks of documents by id,
// and shares no code with the matching, so that a slip there can't change it too.
import ../share/account_types { AccountType }
import ../share/advice { Advice, Answer, Move, OtherAccount, OwnName, Paper, PaperId, Remedy }
import ../share/papers { Kind, Proof }
import ./advising { Hand, Kinds, Types }

// The account needs this proof, and takes this kind of document, which the bank accepts as it.
pub spec fn serves(kind_id: Text, kind: Kind, proof: Proof, account: AccountType) -> Bool {
  account.needs.has(proof) and not account.not_taken.has(kind_id) and kind.accepted.has(proof)
}

// The advice has this account's name, and speaks of just the proofs that it needs.
pub spec fn is_for(advice: Advice, type_id: Text, account: AccountType) -> Bool {
  advice.account.type_id == type_id and advice.account.name == account.name and every proof: Proof {
    (advice.get(proof) is :not_needed) == not account.needs.has(proof)
  }
}

// All that's promised of advice for someone who holds these papers.
pub spec fn is_right(advice: Advice, held: Hand, rulebook: Kinds, account: AccountType) -> Bool {
  plan_in(advice).works(held, account)
    and covers_most(advice, held, account)
    and follows_preference(advice, held, account)
    and names_what_fills_one_gap(advice, rulebook)
    and every proof: Proof {
      match advice.get(proof) {
        :bring(paper) => held.get(paper.id()) is some(kind)
          and paper.name == kind.name
          and paper.condition == kind.condition
        :gap(remedies) => all_would_fill(remedies, plan_in(advice), proof, held, rulebook, account)
          and none_is_left_out(remedies, plan_in(advice), proof, held, rulebook, account)
        :not_needed => not account.needs.has(proof)
      }
    }
}

// Nobody who goes by an earlier list is turned away, or looks for a document in vain.
pub spec fn is_safe_to_follow(
  sent: Advice,
  held: Hand,
  rulebook: Kinds,
  account: AccountType,
) -> Bool {
  plan_in(sent).works(held, account) and covers_most(sent, held, account) and every proof: Proof {
    if sent.get(proof) is :gap(remedies) {
      every remedy in remedies { still_applies(remedy, held, rulebook, account) }
    }
  }
}

// Whether every word that an earlier list has for this proof is still true. That goes by the
// rulings, and not by what would be suggested today.
pub spec fn reads_true(
  sent: Answer,
  proof: Proof,
  today: Advice,
  held: Hand,
  rulebook: Kinds,
  account: AccountType,
) -> Bool {
  match (sent, today.get(proof)) {
    (:bring(paper), _) => held.get(paper.id()) is some(kind)
      and serves(paper.kind_id, kind, proof, account)
      and paper == Paper { ..paper, name: kind.name, condition: kind.condition }
    (:not_needed, _) => not account.needs.has(proof)
    (:gap(_), :bring(_) | :not_needed) => false
    (:gap(remedies), :gap(remedies_today)) => (remedies.size > 0 or remedies_today.size == 0)
      and every remedy in remedies { still_applies(remedy, held, rulebook, account) }
  }
}

// The branch would take each of a remedy's papers, and each document that it says to move.
pub spec fn still_applies(
  remedy: Remedy,
  held: Hand,
  rulebook: Kinds,
  account: AccountType,
) -> Bool {
  (every paper in remedy.papers {
    can_be_suggested(paper, remedy.proof, rulebook, account) and is_one_more(paper.id(), held)
  })
    and every move in remedy.moves {
      any id, kind in held {
        kind.name == move.name and serves(id.kind_id, kind, move.to, account)
      }
    }
}

// The described document that a list points to for this proof, if any.
pub spec fn name_for(proof: Proof, sent: Advice, own_names: [OwnName]) -> OwnName? {
  :bring(paper) = sent.get(proof) else return none
  own_names.filter(own => own.kind_id == paper.kind_id).get(paper.ordinal - 1)
}

pub spec fn times_named(own: OwnName, sent: Advice, own_names: [OwnName]) -> Int {
  Proof.all.count(proof => name_for(proof, sent, own_names) == own)
}

pub spec fn shows_every_name(advice: Advice, own_names: [OwnName]) -> Bool {
  every id: Text {
    own_names.count(own => own.kind_id == id) <= advice.count_of(id)
  }
}

// ## Other accounts

// The advice names an account that's on offer, and has a separate paper that it takes for each
// proof that it needs, in the words of that paper's ruling.
pub spec fn would_open(advice: Advice, held: Hand, types: Types) -> Bool {
  types.get(advice.account.type_id) is some(account)
    and account.is_on_offer
    and is_for(advice, advice.account.type_id, account)
    and plan_in(advice).opens(held, account)
    and every proof: Proof {
      if advice.get(proof) is :bring(paper) {
        held.get(paper.id()) is some(kind)
          and paper.name == kind.name
          and paper.condition == kind.condition
      }
    }
}

// Every account on offer that these papers would open is named, however they'd have to be used.
pub spec fn names_all_that_open(others: [OtherAccount], held: Hand, types: Types) -> Bool {
  every type_id, account in types {
    every plan: Plan {
      if account.is_on_offer and plan.opens(held, account) {
        any other in others { other.advice.account.type_id == type_id }
      }
    }
  }
}

// ## Covering the proofs

// Any way at all of handing over documents: the id of the one that serves as each proof.
pub data Plan { identity: PaperId?, address: PaperId?, income: PaperId? }

pub spec fn Plan.get(self, proof: Proof) -> PaperId? {
  match proof {
    :identity => @identity
    :address => @address
    :income => @income
  }
}

// The branch would take it: each document is held and serves, and none serves as two proofs.
pub spec fn Plan.works(self, held: Hand, account: AccountType) -> Bool {
  (if @identity is some(id) {
    held.get(id) is some(kind) and serves(id.kind_id, kind, :identity, account)
  })
    and (if @address is some(id) {
      held.get(id) is some(kind) and serves(id.kind_id, kind, :address, account)
    })
    and (if @income is some(id) {
      held.get(id) is some(kind) and serves(id.kind_id, kind, :income, account)
    })
    and (@identity is none or (@identity != @address and @identity != @income))
    and (@address is none or @address != @income)
}

// Each proof that the account needs has a separate paper that it takes.
pub spec fn Plan.opens(self, held: Hand, account: AccountType) -> Bool {
  @works(held, account) and every proof: Proof {
    if account.needs.has(proof) { @get(proof) is not none }
  }
}

pub spec fn Plan.covered_count(self) -> Int {
  (if @identity is none { 0 } else { 1 })
    + (if @address is none { 0 } else { 1 })
    + (if @income is none { 0 } else { 1 })
}

// What the advice says to bring.
pub spec fn plan_in(advice: Advice) -> Plan {
  Plan {
    identity: if advice.identity is :bring(paper) { some(paper.id()) } else { none },
    address: if advice.address is :bring(paper) { some(paper.id()) } else { none },
    income: if advice.income is :bring(paper) { some(paper.id()) } else { none },
  }
}

// No other way of using these documents would cover more proofs.
pub spec fn covers_most(advice: Advice, held: Hand, account: AccountType) -> Bool {
  every plan: Plan {
    if plan.works(held, account) { plan.covered_count() <= plan_in(advice).covered_count() }
  }
}

// The kind that the account prefers is the identity, if there's a way to use it as that and still
// cover as many proofs.
pub spec fn follows_preference(advice: Advice, held: Hand, account: AccountType) -> Bool {
  kind_id = account.preferred_id else return true
  every plan: Plan {
    if plan.works(held, account)
        and plan.identity == PaperId { kind_id }
        and plan.covered_count() >= plan_in(advice).covered_count() {
      plan_in(advice).identity == plan.identity
    }
  }
}

// ## Filling a gap

// One more document, serving as `opened`, would have this cover `gap` and all that `current` does.
pub spec fn Plan.lacks_only(self, opened: Proof, current: Plan, gap: Proof) -> Bool {
  @get(opened) is none and every proof: Proof {
    if proof != opened and (proof == gap or current.get(proof) is not none) {
      @get(proof) is not none
    }
  }
}

// This is what a customer has if they start from `current` and make just these moves.
pub spec fn Plan.comes_from(self, current: Plan, moves: [Move], held: Hand) -> Bool {
  (every move in moves {
    @get(move.to) is some(id) and held.get(id)?.name == move.name
  })
    and every proof: Proof {
      @get(proof) is none
        or @get(proof) == current.get(proof)
        or any move in moves { move.to == proof }
    }
}

// After the remedy's moves, a new document for its proof would fill the gap and open no other.
pub spec fn makes_room(
  remedy: Remedy,
  current: Plan,
  gap: Proof,
  held: Hand,
  account: AccountType,
) -> Bool {
  any plan: Plan {
    plan.works(held, account)
      and plan.comes_from(current, remedy.moves, held)
      and plan.lacks_only(remedy.proof, current, gap)
  }
}

// The paper is a kind on the checklist that would serve as `proof`, in its ruling's own words.
// It's only another of its kind if that would count.
pub spec fn can_be_suggested(
  paper: Paper,
  proof: Proof,
  rulebook: Kinds,
  account: AccountType,
) -> Bool {
  rulebook.get(paper.kind_id) is some(kind)
    and kind.is_listed
    and (paper.ordinal == 1 or kind.counts_each)
    and serves(paper.kind_id, kind, proof, account)
    and paper.name == kind.name
    and paper.condition == kind.condition
}

// The customer doesn't have this paper, and it's only called another if they have the one before.
pub spec fn is_one_more(id: PaperId, held: Hand) -> Bool {
  not held.has(id)
    and (id.ordinal == 1
      or (id.ordinal > 1 and held.has(PaperId { ..id, ordinal: id.ordinal - 1 })))
}

// One more paper of this kind would count, and could be ticked to serve as `proof`.
pub spec fn could_add(
  kind_id: Text,
  kind: Kind,
  proof: Proof,
  held: Hand,
  account: AccountType,
) -> Bool {
  kind.is_listed
    and serves(kind_id, kind, proof, account)
    and (kind.counts_each or not held.has(PaperId { kind_id }))
}

pub spec fn suggests(remedies: [Remedy], kind_id: Text) -> Bool {
  any remedy in remedies {
    any paper in remedy.papers { paper.kind_id == kind_id }
  }
}

pub spec fn is_suggested_twice(advice: Advice, kind_id: Text) -> Bool {
  Proof.all.count(gap => advice.get(gap) is :gap(remedies) and suggests(remedies, kind_id)) > 1
}

// Nobody is sent to find a paper of one kind for each of two gaps without being told if only one
// would count, and no other kind is said to fill only one.
pub spec fn names_what_fills_one_gap(advice: Advice, rulebook: Kinds) -> Bool {
  every name: Text {
    advice.one_gap_only.has(name) == any id, kind in rulebook {
      kind.name == name and not kind.counts_each and is_suggested_twice(advice, id)
    }
  }
}

// Whatever is suggested for the gap would fill it.
pub spec fn all_would_fill(
  remedies: [Remedy],
  current: Plan,
  gap: Proof,
  held: Hand,
  rulebook: Kinds,
  account: AccountType,
) -> Bool {
  every remedy in remedies {
    makes_room(remedy, current, gap, held, account)
      and remedy.papers.size > 0
      and every paper in remedy.papers {
        can_be_suggested(paper, remedy.proof, rulebook, account) and is_one_more(paper.id(), held)
      }
  }
}

// Every kind on the checklist that would fill the gap is suggested, whatever would have to move.
pub spec fn none_is_left_out(
  remedies: [Remedy],
  current: Plan,
  gap: Proof,
  held: Hand,
  rulebook: Kinds,
  account: AccountType,
) -> Bool {
  every opened: Proof {
    every plan: Plan {
      if plan.works(held, account) and plan.lacks_only(opened, current, gap) {
        every id, kind in rulebook {
          if could_add(id, kind, opened, held, account) { suggests(remedies, id) }
        }
      }
    }
  }
}
