// What a customer is told: a document to bring for each proof, or else what would fill the gap. It
// has its own copy of every name and condition, so it still reads the same after a ruling changes.
import ./papers { Proof }

pub data Paper { key kind_id: Text, name: Text, condition: Text }

// The title under which a customer described a document of this kind.
pub data OwnName { kind_id: Text, title: Text }

// The one that a list shows beside this paper. Several descriptions may count as one kind.
pub fn Paper.own_name(self, own_names: [OwnName]) -> OwnName? {
  own_names.first_where(own => own.kind_id == @kind_id)
}

// A document that the customer holds, and the proof that it would serve as instead.
pub data Move { key to: Proof, name: Text }

// Any of `papers` would fill a gap by serving as `proof`. If that isn't the gap itself, `moves`
// says how the customer's own documents would shift along to cover it.
pub data Remedy { key proof: Proof, papers: List<Paper>, moves: List<Move> }

pub type Answer = bring(Paper) | gap(List<Remedy>)

pub fn Answer.kind_id(self) -> Text? {
  if self is :bring(paper) { paper.kind_id } else { none }
}

// No document serves as two proofs.
pub data Advice { identity: Answer, address: Answer, income: Answer }
  where are_apart(identity, address) and are_apart(identity, income) and are_apart(address, income)

pub fn are_apart(first: Answer, second: Answer) -> Bool {
  first.kind_id() is none or first.kind_id() != second.kind_id()
}

pub fn Advice.get(self, proof: Proof) -> read Answer {
  match proof {
    :identity => @identity
    :address => @address
    :income => @income
  }
}

pub fn Advice.covers(self, proof: Proof) -> Bool { @get(proof) is :bring(_) }
pub fn Advice.gaps(self) -> List<Proof> { Proof.all.filter(proof => not @covers(proof)) }

// How many papers of this kind there are to bring.
pub fn Advice.count_of(self, kind_id: Str) -> Int {
  Proof.all.count(proof => @get(proof) is :bring(paper) and paper.kind_id == kind_id)
}

// Those of the names that are shown, in the order of their proofs.
pub fn Advice.names_shown(self, own_names: [OwnName]) -> List<OwnName> {
  claim every id: Text { result.count(own => own.kind_id == id) <= @count_of(id) }

  Proof.all.filter_map(proof => {
    :bring(paper) = @get(proof) else return none
    paper.own_name(own_names)
  })
}

pub fn Advice.is_complete(self) -> Bool {
  @covers(:identity) and @covers(:address) and @covers(:income)
}
