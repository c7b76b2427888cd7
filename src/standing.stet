// Where an inquiry stands. This is worked out afresh each time, so a change of ruling moves
// inquiries from tray to tray without anyone having to find them.
import ../share/advice { Advice }

pub type Stage = asked | answered | closed
pub type Tray = to_send | waiting | sent | closed

// A list mustn't call a proof missing while a described document might still turn out to cover it.
pub fn is_held_back(advice: Advice, awaits_verdict: Bool) -> Bool {
  awaits_verdict and not advice.is_complete()
}

pub table tray(stage: Stage, is_held_back: Bool) -> Tray {
  :closed   | _     => :closed
  :answered | _     => :sent
  :asked    | true  => :waiting
  :asked    | false => :to_send
}
