// Works out a customer's advice from the kinds of document that they hold.
import ../share/advice { Advice, Answer, Move, Paper, Remedy }
import ../share/papers { Accepted, Kind, Proof }
import ./matching { Assignment }
import ./promises { Plan }

// Kinds of document, by id.
pub type Kinds = Map<Text, Kind>

// A gap's suggestions come from the kinds in `rulebook` that are on the checklist.
pub fn advise(held: Kinds, rulebook: Kinds) -> Advice {
  // The customer holds each document that they're told to bring, and the bank accepts it.
  claim every proof: Proof {
    if result.get(proof) is :bring(paper) {
      held.get(paper.kind_id) is some(kind)
        and kind.accepted.has(proof)
        and paper.name == kind.name
        and paper.condition == kind.condition
    }
  }

  // No document serves as two proofs.
  claim every first: Proof {
    every second: Proof {
      if first != second and result.covers(first) {
        result.get(first).kind_id() != result.get(second).kind_id()
      }
    }
  }

  // As many proofs are covered as can be, even if that isn't all three.
  claim promises.covers_most(result, held)

  // Nobody is told that something is missing when three of their documents would cover everything.
  claim every a, for_identity in held {
    every b, for_address in held {
      every c, for_income in held {
        if a != b
            and a != c
            and b != c
            and for_identity.accepted.identity
            and for_address.accepted.address
            and for_income.accepted.income {
          result.is_complete()
        }
      }
    }
  }

  hand = Hand { ids: held.keys(), kinds: held.values() }
  chosen = matching.best(hand.documents())

  // The claims speak of ids, and `best` of positions.
  prove every a in 0..held.size {
    every b in 0..held.size {
      every c in 0..held.size {
        if Assignment { identity: a, address: b, income: c }.is_valid(hand.documents()) {
          chosen.covered_count() == 3
        }
      }
    }
  }

  prove every plan: Plan {
    if plan.works(held) { plan.covered_count() <= chosen.covered_count() }
  } by {
    prove hand.positions(plan).is_valid(hand.documents())
  }

  Advice {
    identity: hand.answer(chosen, :identity, rulebook),
    address: hand.answer(chosen, :address, rulebook),
    income: hand.answer(chosen, :income, rulebook),
  }
}

// The kinds that a customer holds, in the order that an Assignment counts them.
data Hand { ids: List<Text>, kinds: List<Kind> } where ids.size == kinds.size

fn Hand.documents(self) -> List<Accepted> { @kinds.map(kind => kind.accepted) }

spec fn Hand.positions(self, plan: Plan) -> Assignment {
  Assignment {
    identity: if plan.identity is some(id) { @ids.find(id) } else { none },
    address: if plan.address is some(id) { @ids.find(id) } else { none },
    income: if plan.income is some(id) { @ids.find(id) } else { none },
  }
}

fn Hand.answer(self, chosen: Assignment, proof: Proof, rulebook: Kinds) -> Answer {
  proved require chosen.is_best(@documents())
  claim (result is :bring(_)) == chosen.covers(proof)

  match chosen.get(proof) {
    some(at) => :bring(paper(@ids[at], @kinds[at]))
    none => :gap(@remedies(chosen, proof, rulebook))
  }
}

// Each kind is suggested once, in the way that moves the fewest documents.
fn Hand.remedies(self, chosen: Assignment, gap: Proof, rulebook: Kinds) -> List<Remedy> {
  proved require chosen.is_best(@documents()) and not chosen.covers(gap)

  var remedies = List<Remedy>(), known = Set.of(@ids)
  for proof in Proof.all {
    moved = matching.make_room(@documents(), chosen, gap, proof) else continue
    remedies.push(Remedy { proof, papers: [], moves: @moves(chosen, moved) })
  }

  remedies.sort_by(remedy => remedy.moves.size)
  for edit remedy in remedies {
    for id, kind in rulebook {
      if kind.is_listed and kind.accepted.has(remedy.proof) and known.add(id) {
        remedy.papers.push(paper(id, kind))
      }
    }
  }

  remedies.retain(remedy => not remedy.papers.is_empty())
  remedies
}

fn Hand.moves(self, before: Assignment, after: Assignment) -> List<Move> {
  Proof.all.filter_map(to => {
    at = try after.get(to)
    if before.get(to) == at { none } else { Move { to, name: @kinds[at].name } }
  })
}

fn paper(kind_id: Str, kind: Kind) -> Paper {
  Paper { kind_id, name: kind.name, condition: kind.condition }
}
