// Works out a customer's advice from the papers that they hold.
import ../share/account_types { AccountType }
import ../share/advice {
  AccountName, Advice, Answer, Move, OtherAccount, OwnName, Paper, PaperId, Remedy,
}
import ../share/papers { Accepted, Kind, Proof }
import ./matching { Assignment }
import ./promises { Plan }

// Kinds of document, by id.
pub type Kinds = Map<Text, Kind>

// Types of account, by id, oldest first.
pub type Types = Map<Text, AccountType>

// The papers of a customer's that count, each with its kind. A kind's papers are in their order.
pub type Hand = Map<PaperId, Kind>

// A gap's suggestions come from the kinds in `rulebook` that are on the checklist.
pub fn advise(held: Hand, rulebook: Kinds, type_id: Str, account: AccountType) -> Advice {
  claim promises.is_for(result, type_id, account)

  // The customer holds each document that they're told to bring, and the account takes it.
  claim every proof: Proof {
    if result.get(proof) is :bring(paper) {
      held.get(paper.id()) is some(kind)
        and promises.serves(paper.kind_id, kind, proof, account)
        and paper.name == kind.name
        and paper.condition == kind.condition
    }
  }

  // No document serves as two proofs.
  claim every first: Proof {
    every second: Proof {
      if first != second and result.covers(first) {
        promises.plan_in(result).get(first) != promises.plan_in(result).get(second)
      }
    }
  }

  // As many proofs are covered as can be, even if that isn't all of them.
  claim promises.covers_most(result, held, account)
  claim promises.follows_preference(result, held, account)

  // Nobody is told that something is missing when their documents would cover everything.
  claim every plan: Plan {
    if plan.opens(held, account) { result.is_complete() }
  }

  // Whatever is suggested for a gap would fill it, and every listed kind that would is suggested.
  claim every gap: Proof {
    if result.get(gap) is :gap(remedies) {
      promises.all_would_fill(remedies, promises.plan_in(result), gap, held, rulebook, account)
        and promises.none_is_left_out(
          remedies,
          promises.plan_in(result),
          gap,
          held,
          rulebook,
          account,
        )
    }
  }

  claim promises.names_what_fills_one_gap(result, rulebook)

  chosen = matching.best_preferring(documents(held, account), preferred_paper(held, account))

  // The claims speak of ids, and `best` of positions.
  prove every plan: Plan {
    if plan.works(held, account) { plan.covered_count() <= chosen.covered_count() }
  } by {
    prove by_position(plan, held).is_valid(documents(held, account))
  }

  var advice = Advice {
    account: AccountName { type_id, name: account.name },
    identity: answer(held, chosen, :identity, rulebook, account),
    address: answer(held, chosen, :address, rulebook, account),
    income: answer(held, chosen, :income, rulebook, account),
  }

  advice.one_gap_only = one_gap_only(advice, rulebook)
  advice
}

// Someone who doesn't hold the preferred kind is told just what they would be with no preference.
pub proof fn unheld_preference_changes_nothing(
  held: Hand,
  rulebook: Kinds,
  type_id: Str,
  account: AccountType,
) {
  require every id, _ in held { id.kind_id != account.preferred_id }

  spec plain = AccountType { ..account, preferred_id: none }
  claim if advise(held, rulebook, type_id, account) returns advice {
    if advise(held, rulebook, type_id, plain) returns usual { advice == usual }
  }
}

// The accounts on offer that these papers would fully cover, oldest first. They leave a gap in the
// customer's own, so that isn't tried again.
pub fn accounts_opened(
  held: Hand,
  types: Types,
  own_id: Str,
  own_names: [OwnName],
) -> List<OtherAccount> {
  proved require types.get(own_id) is some(own) and every plan: Plan { not plan.opens(held, own) }
  claim every other in result {
    promises.would_open(other.advice, held, types)
      and promises.follows_preference(other.advice, held, types[other.advice.account.type_id])
      and other.own_names == other.advice.names_shown(own_names)
  }

  claim promises.names_all_that_open(result, held, types)

  var opened = List<OtherAccount>()
  for type_id, account in types {
    if type_id == own_id or not account.is_on_offer { continue }
    advice = advise(held, Map(), type_id, account)  // The rulebook is only for suggestions.
    if advice.is_complete() {
      opened.push(OtherAccount { advice, own_names: advice.names_shown(own_names) })
    }
  }

  opened
}

// An Assignment counts documents in this order.
fn documents(held: Hand, account: AccountType) -> List<Accepted> {
  held.map((id, kind) => account.uses_for(id.kind_id, kind))
}

// Where the first paper of the kind that the account prefers is, if they hold one.
fn preferred_paper(held: Hand, account: AccountType) -> Size? {
  kind_id = try account.preferred_id
  Size(try held.position(PaperId { kind_id }))
}

fn answer(
  held: Hand,
  chosen: Assignment,
  proof: Proof,
  rulebook: Kinds,
  account: AccountType,
) -> Answer {
  proved require chosen.is_best(documents(held, account))
  claim (result is :bring(_)) == chosen.covers(proof)
  claim (result is :not_needed) == not account.needs.has(proof)

  if not account.needs.has(proof) { return :not_needed }
  match chosen.get(proof) {
    some(at) => :bring(paper(held.key_at(at), held.value_at(at)))
    none => :gap(remedies_for(held, chosen, proof, rulebook, account))
  }
}

// Each kind is suggested once, in the way that moves the fewest documents.
fn remedies_for(
  held: Hand,
  chosen: Assignment,
  gap: Proof,
  rulebook: Kinds,
  account: AccountType,
) -> List<Remedy> {
  proved require chosen.is_best(documents(held, account)) and not chosen.covers(gap)
  claim promises.all_would_fill(result, by_id(chosen, held), gap, held, rulebook, account)
  claim promises.none_is_left_out(result, by_id(chosen, held), gap, held, rulebook, account)

  var found = List<Remedy>(), known = Set<Text>()
  ways = ways_to_fill(held, chosen, gap, account)
  for at, way in ways {
    // What's been found is right, and each kind that an earlier way could use is suggested.
    invariant promises.all_would_fill(found, by_id(chosen, held), gap, held, rulebook, account)
    invariant every id: Text { known.has(id) == promises.suggests(found, id) }

    invariant every done in ways[..at] {
      every id, kind in rulebook {
        if promises.could_add(id, kind, done.proof, held, account) { known.has(id) }
      }
    }

    papers = new_papers(held, rulebook, way.proof, account, edit known)
    if not papers.is_empty() { found.push(Remedy { ..way, papers }) }
  }

  found
}

// Each proof that a new document could serve as, with no papers yet. The fewest moves come first.
fn ways_to_fill(held: Hand, chosen: Assignment, gap: Proof, account: AccountType) -> List<Remedy> {
  proved require chosen.is_best(documents(held, account)) and not chosen.covers(gap)
  claim every way in result {
    promises.makes_room(way, by_id(chosen, held), gap, held, account)
  }

  claim every opened: Proof {
    every plan: Plan {
      if plan.works(held, account) and plan.lacks_only(opened, by_id(chosen, held), gap) {
        any way in result { way.proof == opened }
      }
    }
  }

  var ways = Proof.all.filter_map(proof => way_to_fill(held, chosen, gap, proof, account))
  ways.sort_by(way => way.moves.size)
  ways
}

fn way_to_fill(
  held: Hand,
  chosen: Assignment,
  gap: Proof,
  opened: Proof,
  account: AccountType,
) -> Remedy? {
  proved require chosen.is_best(documents(held, account)) and not chosen.covers(gap)
  claim if result is some(way) {
    way.proof == opened and promises.makes_room(way, by_id(chosen, held), gap, held, account)
  }

  claim if result is none {
    every plan: Plan {
      not (plan.works(held, account) and plan.lacks_only(opened, by_id(chosen, held), gap))
    }
  }

  found = matching.make_room(documents(held, account), chosen, gap, opened)
  prove every plan: Plan {
    if plan.works(held, account) and plan.lacks_only(opened, by_id(chosen, held), gap) {
      found is not none
    }
  } by {
    prove by_position(plan, held).is_valid(documents(held, account))
  }

  moved = try found
  Remedy { proof: opened, papers: [], moves: moves(held, chosen, moved) }
}

fn moves(held: Hand, before: Assignment, after: Assignment) -> List<Move> {
  proved require every proof: Proof {
    if after.get(proof) is some(at) { at < held.size }
  }

  claim by_id(after, held).comes_from(by_id(before, held), result, held)

  Proof.all.filter_map(to => {
    at = try after.get(to)
    if before.get(to) == at { none } else { Move { to, name: held.value_at(at).name } }
  })
}

// One more paper of each kind on the checklist that would serve as `proof`, apart from the kinds
// that are already `known`.
fn new_papers(
  held: Hand,
  rulebook: Kinds,
  proof: Proof,
  account: AccountType,
  edit known: Set<Text>,
) -> List<Paper> {
  claim every found in result {
    promises.can_be_suggested(found, proof, rulebook, account)
      and promises.is_one_more(found.id(), held)
      and not (old known).has(found.kind_id)
  }

  claim every id: Text {
    known.has(id) == ((old known).has(id) or any found in result { found.kind_id == id })
  }

  claim every id, kind in rulebook {
    if promises.could_add(id, kind, proof, held, account) { known.has(id) }
  }

  var papers = List<Paper>()
  for id, kind in rulebook {
    // The prover can find this by itself, but only after a long search.
    invariant every found in papers {
      promises.can_be_suggested(found, proof, rulebook, account)
        and promises.is_one_more(found.id(), held)
        and not (old known).has(found.kind_id)
    }

    if not kind.is_listed or not account.uses_for(id, kind).has(proof) { continue }
    next = next_paper(held, id)
    if (next.ordinal == 1 or kind.counts_each) and known.add(id) { papers.push(paper(next, kind)) }
  }

  papers
}

// Each gap's suggestions are worked out alone, so two may name a kind of which only one paper
// counts.
fn one_gap_only(advice: Advice, rulebook: Kinds) -> List<Text> {
  claim every name: Text {
    result.has(name) == any id, kind in rulebook {
      kind.name == name and not kind.counts_each and promises.is_suggested_twice(advice, id)
    }
  }

  repeated = suggested_twice(advice)
  rulebook.filter_map((id, kind) => {
    if not kind.counts_each and repeated.has(id) { Text(kind.name) } else { none }
  })
}

fn suggested_twice(advice: Advice) -> Set<Str> {
  claim every id: Text { result.has(id) == promises.is_suggested_twice(advice, id) }

  if advice.gaps().size < 2 { return Set() }
  identity = kinds_suggested(advice.identity)
  address = kinds_suggested(advice.address)
  income = kinds_suggested(advice.income)
  address.intersection(income).union(identity.filter(id => address.has(id) or income.has(id)))
}

fn kinds_suggested(answer: Answer) -> Set<Str> {
  claim every id: Text {
    result.has(id) == (answer is :gap(found) and promises.suggests(found, id))
  }

  :gap(remedies) = answer else return Set()
  Set.of(remedies.flat_map(remedy => remedy.papers.map(found => found.kind_id[..])))
}

fn next_paper(held: Hand, kind_id: Str) -> PaperId {
  claim result.kind_id == kind_id and promises.is_one_more(result, held)
  claim (result.ordinal == 1) == not held.has(PaperId { kind_id })

  var next = PaperId { kind_id }
  while held.has(next) { next.ordinal += 1 }
  next
}

fn paper(id: PaperId, kind: Kind) -> Paper {
  Paper { kind_id: id.kind_id, ordinal: id.ordinal, name: kind.name, condition: kind.condition }
}

// ## Between ids and positions, for the proofs

spec fn by_position(plan: Plan, held: Hand) -> Assignment {
  Assignment {
    identity: if plan.identity is some(id) { held.keys().find(id) } else { none },
    address: if plan.address is some(id) { held.keys().find(id) } else { none },
    income: if plan.income is some(id) { held.keys().find(id) } else { none },
  }
}

spec fn by_id(assignment: Assignment, held: Hand) -> Plan {
  Plan {
    identity: if assignment.identity is some(at) { held.keys().get(at) } else { none },
    address: if assignment.address is some(at) { held.keys().get(at) } else { none },
    income: if assignment.income is some(at) { held.keys().get(at) } else { none },
  }
}
