// What a customer is promised about their advice, for claims to use. It speaks of documents by id,
// and shares no code with the matching, so that a slip there can't change it too.
import ../share/advice { Advice, Paper }
import ../share/papers { Proof }
import ./advising { Kinds }

// Any way at all of handing over documents: the id of the one that serves as each proof.
pub data Plan { identity: Text?, address: Text?, income: Text? }

pub spec fn Plan.get(self, proof: Proof) -> Text? {
  match proof {
    :identity => @identity
    :address => @address
    :income => @income
  }
}

// The branch would take it: each document is held and accepted, and none serves as two proofs.
pub spec fn Plan.works(self, held: Kinds) -> Bool {
  (if @identity is some(id) { held.get(id) is some(kind) and kind.accepted.identity })
    and (if @address is some(id) { held.get(id) is some(kind) and kind.accepted.address })
    and (if @income is some(id) { held.get(id) is some(kind) and kind.accepted.income })
    and (@identity is none or (@identity != @address and @identity != @income))
    and (@address is none or @address != @income)
}

pub spec fn Plan.covered_count(self) -> Int {
  (if @identity is none { 0 } else { 1 })
    + (if @address is none { 0 } else { 1 })
    + (if @income is none { 0 } else { 1 })
}

// What the advice says to bring.
pub spec fn plan_in(advice: Advice) -> Plan {
  Plan {
    identity: if advice.identity is :bring(paper) { some(paper.kind_id) } else { none },
    address: if advice.address is :bring(paper) { some(paper.kind_id) } else { none },
    income: if advice.income is :bring(paper) { some(paper.kind_id) } else { none },
  }
}

// No other way of using these documents would cover more proofs.
pub spec fn covers_most(advice: Advice, held: Kinds) -> Bool {
  every plan: Plan {
    if plan.works(held) { plan.covered_count() <= plan_in(advice).covered_count() }
  }
}
