// How the three proofs look, wherever they're shown.
import icons { Icon }
import ../../share/papers { Accepted, Proof }

pub view ProofIcon(proof: Proof) {
  match proof {
    :identity => <Icon name={icons.user_round}/>
    :address => <Icon name={icons.house}/>
    :income => <Icon name={icons.wallet}/>
  }
}

// A proof's icon in a ring, which is filled once that proof is covered.
pub view Seal(proof: Proof, is_covered: Bool) {
  <span class="seal proof-{proof.name}" class.gap={not is_covered}><ProofIcon proof={proof}/></span>
}

pub view ProofBadges(accepted: Accepted) {
  <span class="proof-badges">
    for proof in accepted.proofs() {
      <span class="badge proof-{proof.name}">{proof.label}</span>
    }
    if accepted.proofs().is_empty() { <span class="badge">"Not accepted"</span> }
  </span>
}

// Stands in for those badges where the customer's account doesn't take a kind.
pub view NotTaken() {
  <span class="proof-badges">
    <span class="badge warning">"This account doesn't take it"</span>
  </span>
}
