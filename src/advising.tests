import ./samples {
  common_rulebook, every_need, every_ruling, one_each, only, remedies, standard_advice,
}

// The advice for someone who holds these of the common kinds.
fn advice_for(names: [Str]) -> Advice {
  kinds = common_rulebook()
  standard_advice(only(kinds, names), kinds)
}

fn names(remedy: Remedy) -> List<Text> { remedy.papers.map(paper => paper.name) }

test "a passport fills a gap in address, by freeing a license" {
  advice = advice_for(["Driving license", "Payslip"])
  expect advice.identity.kind_id() == "Driving license" and advice.gaps() == [Proof.address]
  [direct, by_moving] = remedies(advice.address) else never
  expect direct.proof is :address and direct.moves.is_empty() and names(direct).has("Utility bill")
  expect names(by_moving) == ["Passport", "National ID card", "Refugee travel document"]
  expect by_moving.moves == [Move { to: :address, name: "Driving license" }]
}

test "a passport can fill a gap in income, if two documents move along" {
  [_, by_moving_one, by_moving_both] =
    remedies(advice_for(["Driving license", "Bank statement"]).income) else never
  expect by_moving_both.proof is :identity and names(by_moving_both).has("Passport")
  expect by_moving_both.moves == [
    Move { to: :address, name: "Driving license" },
    Move { to: :income, name: "Bank statement" },
  ]
  expect by_moving_one.proof is :address and names(by_moving_one).has("Utility bill")
}

test "a gap has no remedies if the bank accepts nothing for it" {
  expect standard_advice(Map(), Map())
    == Advice { identity: :gap([]), address: :gap([]), income: :gap([]) }
}

// ## A slow model, which shares no code with the matching

fn can_cover(documents: [Accepted], proofs: [Proof]) -> Bool {
  proof = proofs.first() else return true
  for at, document in documents {
    if document.has(proof) and can_cover(documents[..at] + documents[at + 1..], proofs[1..]) {
      return true
    }
  }

  false
}

fn numbered(prefix: Str, documents: [Accepted]) -> Kinds {
  var kinds: Kinds = Map()
  for at, accepted in documents {
    kinds["{prefix} {at}"] = Kind { name: "{prefix} {at}", accepted }
  }

  kinds
}

test "nothing more could be covered, and just the kinds that would fill a gap are suggested" {
  documents = [each(every_ruling), each(every_ruling), each(every_ruling), each(every_ruling)]
  (held, unheld) = (numbered("held", documents), numbered("unheld", every_ruling))
  var suggestible = copy held
  for id, kind in unheld { suggestible[id] = kind }

  account = AccountType { name: "Account", needs: each(every_need) }
  advice = advise(one_each(held), suggestible, "id", account)
  expect advice.proofs() == account.needs.proofs()
  covered = Proof.all.filter(proof => advice.covers(proof))
  for gap in advice.gaps() {
    expect not can_cover(documents, covered + [gap])

    // Nor could it be covered by giving up the proofs that come after it.
    expect not can_cover(documents, covered.filter(proof => Int(proof) < Int(gap)) + [gap])
    suggested = remedies(advice.get(gap)).flat_map(names)
    would_fill =
      unheld.keys().filter(id => can_cover(documents + [unheld[id].accepted], covered + [gap]))
    expect suggested.sorted() == would_fill
    for remedy in remedies(advice.get(gap)) { check_moves(advice, gap, remedy, suggestible) }
  }
}

test "to an account, a kind that it doesn't take is as good as one that isn't in the rulebook" {
  kinds = numbered("kind", [each(every_ruling), each(every_ruling), each(every_ruling)])
  account = AccountType { name: "Account", needs: each(every_need) }
  for refused in kinds.keys() {
    var held = copy kinds, rest = copy kinds
    held.retain((id, _) => id != "kind 2")
    choosy = AccountType { ..account, not_taken: Set.of([refused]) }
    advice = advise(one_each(held), kinds, "id", choosy)
    held.retain((id, _) => id != refused)
    rest.retain((id, _) => id != refused)
    expect advice == advise(one_each(held), rest, "id", account)
  }
}

// Follows a remedy as a customer would, and checks what they'd end up with.
fn check_moves(advice: Advice, gap: Proof, remedy: Remedy, kinds: Kinds) {
  for suggested in remedy.papers {
    var serving = Proof.all.map(proof => advice.get(proof).kind_id())
    for move in remedy.moves { serving[Int(move.to)] = move.name }
    serving[Int(remedy.proof)] = suggested.kind_id

    used = serving.filter_map(id => id)
    expect Set.of(used).size == used.size and serving[Int(gap)] is not none
    for proof in Proof.all {
      if serving[Int(proof)] is some(id) { expect kinds[id].accepted.has(proof) }
    }
  }
}

test "with several papers of a kind, ties go by the rulebook, and one more is suggested if it helps" {
  set_time_limit(2m)
  var kinds = numbered("kind", [each(every_ruling), each(every_ruling), each(every_ruling)])
  for id in kinds.keys() { kinds[id].counts_each = true }
  account = AccountType { name: "Account", needs: each(every_need) }
  for counts in 0..64 {
    check_separate_papers(hand_of(kinds, counts), kinds, account)
  }
}

// Each digit of `counts`, in base four, is how many papers of a kind are held.
fn hand_of(kinds: Kinds, counts: Int) -> Hand {
  var held: Hand = Map()
  for at, kind_id in kinds.keys() {
    for ordinal in 1..=counts / 4.pow(at) % 4 {
      held[PaperId { kind_id, ordinal }] = kinds[kind_id]
    }
  }

  held
}

fn check_separate_papers(held: Hand, kinds: Kinds, account: AccountType) {
  (advice, documents) =
    (advise(held, kinds, "id", account), held.values().map(kind => kind.accepted))
  covered = Proof.all.filter(proof => advice.covers(proof))
  check_ties(advice, held, held.keys(), covered)
  for gap in advice.gaps() {
    expect not can_cover(documents, covered.filter(proof => Int(proof) < Int(gap)) + [gap])
  }

  check_suggestions(advice, held, kinds)
}

// Each proof has the first of the papers that leaves enough for those after it.
fn check_ties(advice: Advice, held: Hand, papers: [PaperId], covered: [Proof]) {
  var left: List<PaperId> = papers
  for at, proof in covered {
    :bring(used) = advice.get(proof) else never
    expect some(used.id()) == left.first_where(id => {
      others = left.filter(other => other != id).map(other => held[other].accepted)
      held[id].accepted.has(proof) and can_cover(others, covered[at + 1..])
    })

    left.retain(id => id != used.id())
  }
}

fn check_suggestions(advice: Advice, held: Hand, kinds: Kinds) {
  documents = held.values().map(kind => kind.accepted)
  covered = Proof.all.filter(proof => advice.covers(proof))
  for gap in advice.gaps() {
    suggested = remedies(advice.get(gap)).flat_map(remedy => remedy.papers)
    expect suggested.map(found => found.kind_id).sorted()
      == kinds.keys().filter(id => can_cover(documents + [kinds[id].accepted], covered + [gap]))
    for found in suggested {
      expect found.ordinal == held.count((id, _) => id.kind_id == found.kind_id) + 1
    }
  }
}

// The most proofs that the documents could cover, with the earlier proofs first.
fn best_cover(documents: [Accepted], proofs: [Proof]) -> List<Proof> {
  var covered = List<Proof>()
  for proof in proofs {
    if can_cover(documents, covered + [proof]) { covered.push(proof) }
  }

  covered
}

// A document that would have to move for both gaps has its own warning, which warnings.tests tries.
test "whoever finds a paper of one kind for each gap that suggests it fills them, or was warned" {
  var kinds = numbered("kind", [each(every_ruling), each(every_ruling), each(every_ruling)])
  kinds["kind 0"].counts_each = each(true, false)
  kinds["kind 2"].counts_each = each(true, false)
  account = AccountType { name: "Account", needs: each(every_need) }

  // They hold at most one paper of each of the first two kinds.
  for counts in [0, 1, 4, 5] {
    held = hand_of(kinds, counts)
    advice = advise(held, kinds, "id", account)
    for id, kind in kinds {
      ways = advice.gaps()
        .flat_map(gap => remedies(advice.get(gap)))
        .filter(remedy => names(remedy).has(id))
      found =
        List.filled(if kind.counts_each { ways.size } else { min(ways.size, 1) }, kind.accepted)
      covered = best_cover(held.values().map(it => it.accepted) + found, advice.proofs())
      filled = covered.size - Proof.all.count(proof => advice.covers(proof))
      if advice.one_gap_only.has(id) {
        expect filled == 1 and ways.size > 1
      } else {
        expect filled == ways.size or ways.all(remedy => not remedy.moves.is_empty())
      }
    }
  }
}

test "a preferred paper is the identity unless that costs a proof, and otherwise nothing changes" {
  set_time_limit(2m)
  var kinds = numbered("kind", [each(every_ruling), each(every_ruling), each(every_ruling)])
  for id in kinds.keys() { kinds[id].counts_each = true }
  account = AccountType { name: "Account", needs: each(every_need) }
  for counts in 0..64 {
    for kind_id in kinds.keys() {
      check_preference(hand_of(kinds, counts), kinds, account, kind_id)
    }
  }
}

fn check_preference(held: Hand, kinds: Kinds, account: AccountType, kind_id: Text) {
  (wanted, needed) = (PaperId { kind_id }, account.needs.proofs())
  advice = advise(held, kinds, "id", AccountType { ..account, preferred_id: kind_id })
  documents = held.values().map(kind => kind.accepted)
  left = held.keys().filter(id => id != wanted)
  rest = best_cover(left.map(id => held[id].accepted), needed[1..])
  if not held.has(wanted)
      or not kinds[kind_id].accepted.identity
      or 1 + rest.size < best_cover(documents, needed).size {
    expect advice == advise(held, kinds, "id", account)
    return
  }

  expect advice.identity is :bring(used) and used.id() == wanted
  expect Proof.all.filter(proof => advice.covers(proof))[1..] == rest
  check_ties(advice, held, left, rest)
  check_suggestions(advice, held, kinds)
}
