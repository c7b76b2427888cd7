// Assigns documents to proofs. A document is its position in a list that says what each one is
// accepted as.
import ../share/papers { Accepted, Proof }

// The document that serves as each proof, if there is one.
pub data Assignment { identity: Size? = none, address: Size? = none, income: Size? = none }

pub fn Assignment.get(self, proof: Proof) -> Size? {
  match proof {
    :identity => @identity
    :address => @address
    :income => @income
  }
}

pub fn Assignment.covers(self, proof: Proof) -> Bool { @get(proof) is not none }

// Each document is accepted as the proof that it serves as, and none serves as two.
pub spec fn Assignment.is_valid(self, documents: [Accepted]) -> Bool {
  (if @identity is some(at) { at < documents.size and documents[at].identity })
    and (if @address is some(at) { at < documents.size and documents[at].address })
    and (if @income is some(at) { at < documents.size and documents[at].income })
    and (@identity is none or (@identity != @address and @identity != @income))
    and (@address is none or @address != @income)
}

pub spec fn Assignment.covered_count(self) -> Int {
  (if @identity is none { 0 } else { 1 })
    + (if @address is none { 0 } else { 1 })
    + (if @income is none { 0 } else { 1 })
}

pub spec fn Assignment.is_best(self, documents: [Accepted]) -> Bool {
  @is_valid(documents) and every other: Assignment {
    if other.is_valid(documents) { other.covered_count() <= @covered_count() }
  }
}

// Covers as many proofs as can be. Of the assignments that do, it prefers one that covers identity,
// and then address.
pub fn best(documents: [Accepted]) -> Assignment {
  claim result.is_best(documents)
  claim every other: Assignment {
    if other.is_valid(documents) and other.covers(:identity) { result.covers(:identity) }
  }

  claim every other: Assignment {
    if other.is_valid(documents)
        and other.covers(:address)
        and other.covers(:identity) == result.covers(:identity) {
      result.covers(:address)
    }
  }

  // The other proofs can use up only two documents, so it's enough to try the first three, or none.
  first = first_spare(documents, :identity, none, none)
  second = first_spare(documents, :identity, first, none)
  third = first_spare(documents, :identity, first, second)
  found = better(
    better(best_with(documents, first), best_with(documents, second)),
    better(best_with(documents, third), best_with(documents, none)),
  )

  // Any other assignment can swap its proof of identity for one of those three.
  prove every other: Assignment {
    if other.is_valid(documents) { score(other) <= score(found) }
  } by {
    prove every identity in [first, second, third] {
      swapped = Assignment { ..other, identity }
      if swapped.is_valid(documents) { score(swapped) <= score(found) }
    }
  }

  // A document would be worth more as identity than as anything else.
  prove if first is not none { found.covers(:identity) } by {
    prove every other in [
      Assignment { ..found, identity: first },
      Assignment { ..found, identity: first, address: none },
      Assignment { ..found, identity: first, income: none },
    ] {
      if other.is_valid(documents) { score(other) <= score(found) }
    }
  }

  found
}

// The same, but `preferred` serves as identity unless fewer proofs would then be covered.
pub fn best_preferring(documents: [Accepted], preferred: Size?) -> Assignment {
  proved require if preferred is some(at) { at < documents.size }
  claim result.is_best(documents)
  claim if preferred is some(at)
      and any other: Assignment { other.identity == at and other.is_best(documents) } {
    result.identity == at
  } else {
    result == best(documents)
  }

  usual = best(documents)
  at = preferred else return usual
  if not documents[at].identity { return usual }
  wanted = best_with(documents, at)
  if proofs_covered(wanted) < proofs_covered(usual) { usual } else { wanted }
}

fn proofs_covered(assignment: Assignment) -> Int {
  Proof.all.count(proof => assignment.covers(proof))
}

// The best assignment that has this document, or none, as its proof of identity.
fn best_with(documents: [Accepted], identity: Size?) -> Assignment {
  proved require Assignment { identity }.is_valid(documents)
  claim result.is_valid(documents)
  claim every other: Assignment {
    if other.is_valid(documents) and other.identity == identity { score(other) <= score(result) }
  }

  // Income can use up only one document, so it's enough to try two.
  first = first_spare(documents, :address, identity, none)
  second = first_spare(documents, :address, identity, first)
  better(with_income(documents, identity, first), with_income(documents, identity, second))
}

fn with_income(documents: [Accepted], identity: Size?, address: Size?) -> Assignment {
  Assignment { identity, address, income: first_spare(documents, :income, identity, address) }
}

fn better(first: Assignment, second: Assignment) -> Assignment {
  if score(second) > score(first) { second } else { first }
}

// Any two proofs score more than any one.
fn score(assignment: Assignment) -> Int {
  (if assignment.covers(:identity) { 12 } else { 0 })
    + (if assignment.covers(:address) { 11 } else { 0 })
    + (if assignment.covers(:income) { 10 } else { 0 })
}

// The first document that's accepted as `proof`, apart from two that are in use.
fn first_spare(documents: [Accepted], proof: Proof, used: Size?, also_used: Size?) -> Size? {
  for at, document in documents {
    if document.has(proof) and at != used and at != also_used { return at }
  }

  none
}

// ## Filling a gap

// Moves documents along so that they cover `gap` and leave `opened` for a new document to fill. It
// returns none if they can't. If `opened` is the gap itself, nothing has to move.
pub fn make_room(
  documents: [Accepted],
  current: Assignment,
  gap: Proof,
  opened: Proof,
) -> Assignment? {
  proved require current.is_best(documents) and not current.covers(gap)
  claim if result is some(moved) {
    moved.is_valid(documents) and moved.trades(current, gap, opened)
  }

  claim if result is none {
    every other: Assignment {
      not (other.is_valid(documents) and other.trades(current, gap, opened))
    }
  }

  // No spare document is accepted for the gap, or `current` wouldn't be the best.
  prove every at in 0..documents.size {
    if documents[at].has(gap) {
      any proof: Proof { current.get(proof) == some(at) }
    }
  } by {
    prove not current.replacing(gap, at).is_valid(documents)
  }

  if opened == gap { return current }
  freed = try current.get(opened)

  // Any such trade has to use the freed document, for the same reason.
  prove every other: Assignment {
    if other.is_valid(documents) and other.trades(current, gap, opened) {
      any proof: Proof { other.get(proof) == some(freed) }
    }
  } by {
    prove not other.replacing(opened, freed).is_valid(documents)
  }

  emptied = current.replacing(opened, none)
  if documents[freed].has(gap) { return emptied.replacing(gap, freed) }

  // The freed document may be able to relieve the third proof's, which then fills the gap.
  third = third_proof(gap, opened)
  relieved = try current.get(third)
  if documents[freed].has(third) and documents[relieved].has(gap) {
    return emptied.replacing(third, freed).replacing(gap, relieved)
  }

  none
}

// Whether this covers what `current` does and `gap` as well, apart from `opened`.
spec fn Assignment.trades(self, current: Assignment, gap: Proof, opened: Proof) -> Bool {
  (opened == gap or current.covers(opened)) and every proof: Proof {
    @covers(proof) == (proof != opened and (proof == gap or current.covers(proof)))
  }
}

fn Assignment.replacing(self, proof: Proof, document: Size?) -> Assignment {
  match proof {
    :identity => Assignment { ..self, identity: document }
    :address => Assignment { ..self, address: document }
    :income => Assignment { ..self, income: document }
  }
}

table third_proof(first: Proof, second: Proof) -> Proof {
  :address or :income  | :address or :income  => :identity
  :identity or :income | :identity or :income => :address
  _                    | _                    => :income
}
