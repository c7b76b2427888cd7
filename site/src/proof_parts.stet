// How the three proofs look, wherever they're shown.
import icons { Icon }
import ../../share/papers { Accepted, Proof }

pub view ProofIcon(proof: Proof) {
  match proof {
    :identity => <Icon name={icons.user_round}/>
    :address => <Icon name={icons.house}/>
    :income => <Icon name={icons.wallet}/>
  }
}

pub view ProofBadges(accepted: Accepted) {
  <span class="proof-badges">
    for proof in accepted.proofs() {
      <span class="badge proof-{proof.name}">{proof.label}</span>
    }
    if accepted.proofs().is_empty() { <span class="badge">"Not accepted"</span> }
  </span>
}
