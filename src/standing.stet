// Where an inquiry stands. This is worked out afresh each time, so a change of ruling moves
// inquiries from tray to tray without anyone having to find them.
import ../share/advice { Advice, Answer, OwnName, Paper, Remedy }
import ../share/papers { Proof }
import ./advising { Kinds }

pub type Stage = asked | answered | closed
pub type Tray = to_send | waiting | sent | closed

// A list mustn't call a proof missing while a described document might still turn out to cover it.
pub fn is_held_back(advice: Advice, awaits_verdict: Bool) -> Bool {
  awaits_verdict and not advice.is_complete()
}

pub table tray(stage: Stage, is_out_of_date: Bool, is_held_back: Bool) -> Tray {
  :closed   | _     | _     => :closed
  :answered | false | _     => :sent
  _         | _     | true  => :waiting
  _         | _     | false => :to_send
}

// Whether a customer can still rely on a list, given the advice that they'd get today. The two may
// differ harmlessly, as when the bank has come to accept one more kind.
pub fn still_holds(sent: Advice, today: Advice, held: Kinds) -> Bool {
  // Nobody is left to bring a document that won't be accepted, or to look for one that they don't
  // need.
  claim every proof: Proof {
    if result {
      match sent.get(proof) {
        :bring(paper) => held.get(paper.kind_id)?.accepted.has(proof) == true
        :gap(_) => not today.covers(proof)
      }
    }
  }

  // A list goes out of date for just the reasons that NOTES.md gives.
  claim result == every proof: Proof { reads_true(sent.get(proof), proof, today, held) }

  Proof.all.all(proof => match sent.get(proof) {
    :bring(paper) => is_still_accepted(paper, proof, held)
    :gap(remedies) =>
      today.get(proof) is :gap(remedies_today) and still_offered(remedies, remedies_today)
  })
}

// Whether each described document that a list says to bring still counts as its kind. The customer
// may hold that kind in another way too, but the list points to this one.
pub fn own_names_hold(sent: Advice, sent_names: [OwnName], names_today: [OwnName]) -> Bool {
  claim result == every proof: Proof {
    if sent.get(proof) is :bring(paper) {
      if sent_names.first_where(own => own.kind_id == paper.kind_id) is some(own) {
        names_today.has(own)
      }
    }
  }

  Proof.all.all(proof => {
    :bring(paper) = sent.get(proof) else return true
    own = paper.own_name(sent_names) else return true
    names_today.has(own)
  })
}

// Whether every word that a list has for this proof is still true.
pub spec fn reads_true(sent: Answer, proof: Proof, today: Advice, held: Kinds) -> Bool {
  match (sent, today.get(proof)) {
    (:bring(paper), _) => held.get(paper.kind_id) is some(kind)
      and kind.accepted.has(proof)
      and paper == Paper { kind_id: paper.kind_id, name: kind.name, condition: kind.condition }
    (:gap(_), :bring(_)) => false
    (:gap(remedies), :gap(remedies_today)) => (remedies.size > 0 or remedies_today.size == 0)
      and every remedy in remedies {
        any same in remedies_today {
          same.proof == remedy.proof
            and same.moves == remedy.moves
            and every paper in remedy.papers { same.papers.has(paper) }
        }
      }
  }
}

fn is_still_accepted(paper: Paper, proof: Proof, held: Kinds) -> Bool {
  kind = held.get(paper.kind_id) else return false
  kind.accepted.has(proof) and kind.name == paper.name and kind.condition == paper.condition
}

fn still_offered(sent: [Remedy], today: [Remedy]) -> Bool {
  // The list said that nothing would fill this gap.
  if sent.is_empty() { return today.is_empty() }
  sent.all(remedy => today.any(other => includes(other, remedy)))
}

fn includes(whole: Remedy, part: Remedy) -> Bool {
  whole.proof == part.proof
    and whole.moves == part.moves
    and part.papers.all(paper => whole.papers.has(paper))
}
