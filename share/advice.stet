// What a customer is told: a document to bring for each proof that an account needs, or else what
// would fill the gap. It has its own copy of every name and condition, so it still reads the same
// after a ruling changes.
import ./account_types { first_type_id }
import ./papers { Proof }

// One of a customer's separate papers. Those of each kind count from 1.
pub data PaperId { kind_id: Text, ordinal: Int = 1 }

// A paper to bring, or one to find. That's the next after those of its kind that are already held.
pub data Paper { key kind_id: Text, ordinal: Int = 1, name: Text, condition: Text }

pub fn Paper.id(self) -> PaperId { PaperId { kind_id: @kind_id, ordinal: @ordinal } }

// The title under which a customer described a document of this kind.
pub data OwnName { kind_id: Text, title: Text }

// The one that's shown beside this paper. A kind's first name is for its first paper, and so on.
pub fn Paper.own_name(self, own_names: [OwnName]) -> OwnName? {
  own_names.filter(own => own.kind_id == @kind_id).get(@ordinal - 1)
}

// A document that the customer holds, and the proof that it would serve as instead.
pub data Move { key to: Proof, name: Text }

// Any of `papers` would fill a gap by serving as `proof`. If that isn't the gap itself, `moves`
// says how the customer's own documents would shift along to cover it.
pub data Remedy { key proof: Proof, papers: List<Paper>, moves: List<Move> }

pub type Answer = bring(Paper) | gap(List<Remedy>) | not_needed

pub fn Answer.kind_id(self) -> Text? {
  if self is :bring(paper) { paper.kind_id } else { none }
}

// The account that some advice is for. What was saved before there were types has these defaults.
pub data AccountName { type_id: Text = first_type_id, name: Text = "Standard account" }

// A kind's first proof has its first paper, and so on, so no paper serves as two proofs.
pub data Advice {
  account: AccountName = AccountName {},
  identity: Answer,
  address: Answer,
  income: Answer,

  // The names of the kinds that are suggested for several gaps, and count once.
  one_gap_only: List<Text> = [],
}
  where is_next_paper(identity, none, none)
    and is_next_paper(address, identity.kind_id(), none)
    and is_next_paper(income, identity.kind_id(), address.kind_id())

// `used` and `also_used` are the kinds that serve as the proofs before this answer's.
pub fn is_next_paper(answer: Answer, used: Text?, also_used: Text?) -> Bool {
  :bring(paper) = answer else return true
  paper.ordinal == 1 + [used, also_used].count(kind_id => kind_id == paper.kind_id)
}

pub fn Advice.get(self, proof: Proof) -> read Answer {
  match proof {
    :identity => @identity
    :address => @address
    :income => @income
  }
}

pub fn Advice.covers(self, proof: Proof) -> Bool { @get(proof) is :bring(_) }
pub fn Advice.gaps(self) -> List<Proof> { Proof.all.filter(proof => @get(proof) is :gap(_)) }

// The proofs that its account needs.
pub fn Advice.proofs(self) -> List<Proof> {
  Proof.all.filter(proof => @get(proof) is not :not_needed)
}

// How many papers of this kind there are to bring.
pub fn Advice.count_of(self, kind_id: Str) -> Int {
  Proof.all.count(proof => @get(proof) is :bring(paper) and paper.kind_id == kind_id)
}

// Those of the names that are shown, in the order of their proofs.
pub fn Advice.names_shown(self, own_names: [OwnName]) -> List<OwnName> {
  claim every id: Text { result.count(own => own.kind_id == id) <= @count_of(id) }
  claim every own: OwnName {
    result.count(other => other == own) <= own_names.count(other => other == own)
  }

  shown = Proof.all.filter_map(proof => {
    :bring(paper) = @get(proof) else return none
    paper.own_name(own_names)
  })

  // Each proof takes its name from a different place among those of its kind.
  prove every own: OwnName {
    shown.count(other => other == own) <= own_names.count(other => other == own)
  } by {
    of_kind = own_names.filter(other => other.kind_id == own.kind_id)
    count_three(of_kind, own, place(@identity, own), place(@address, own), place(@income, own))
    prove of_kind.count(other => other == own) <= own_names.count(other => other == own)
  }

  shown
}

spec fn place(answer: Answer, own: OwnName) -> Int {
  if answer is :bring(paper) and paper.kind_id == own.kind_id { paper.ordinal - 1 } else { -1 }
}

// A lemma: each different place that has a name adds to its count.
proof fn count_three(names: [OwnName], own: OwnName, a: Int, b: Int, c: Int) {
  claim names.count(other => other == own)
    >= (if names.get(a) == own { 1 } else { 0 })
      + (if names.get(b) == own and b != a { 1 } else { 0 })
      + (if names.get(c) == own and c != a and c != b { 1 } else { 0 })

  if names.size > 0 { count_three(names[..names.size - 1], own, a, b, c) }
}

pub fn Advice.is_complete(self) -> Bool {
  @identity is not :gap(_) and @address is not :gap(_) and @income is not :gap(_)
}

// Another account that a customer's papers would open, and what to bring for it.
pub data OtherAccount { advice: Advice, own_names: List<OwnName> } where advice.is_complete()
