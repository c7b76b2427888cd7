// What's said at the foot of some advice, so that nobody counts on one paper for two proofs.
import locale
import ../../share/advice { Advice, OwnName }
import ../../share/papers { Proof }

// Each of these draws nothing unless it applies.
pub view Warnings(advice: Advice, own_names: List<OwnName>) {
  <KindUsedTwice advice={advice}/>
  <MayBeEnteredTwice advice={advice} own_names={own_names}/>
  <SeveralGaps advice={advice}/>
  <SuggestedForTwoGaps names={advice.one_gap_only}/>
  <MovedForTwoGaps advice={advice}/>
}

view KindUsedTwice(advice: Advice) {
  for proof in Proof.all {
    if advice.get(proof) is :bring(paper) and paper.ordinal == 2 {
      served = Proof.all.filter(other => advice.get(other).kind_id() == paper.kind_id)
      count = if served.size == 2 { "two" } else { "three" }
      each_use = locale.list(served.map(other => Text("one for {other.name}")))
      <p class="verdict separate">
        <b>"{paper.name}: bring {count} separate papers, "</b>"{each_use}."
      </p>
    }
  }
}

// Nothing can tell whether a described document is also one of the others to bring.
view MayBeEnteredTwice(advice: Advice, own_names: List<OwnName>) {
  if Proof.all.count(proof => advice.covers(proof)) > 1
      and not advice.names_shown(own_names).is_empty() {
    <p class="verdict">
      "These must all be separate papers. One that you entered twice, such as by ticking it and describing it, can serve only once."
    </p>
  }
}

view SeveralGaps(advice: Advice) {
  if advice.gaps().size > 1 {
    <p class="muted">
      "Each gap needs a document of its own, since one can't serve as two proofs."
    </p>
  }
}

// `names` are those of the kinds that count once.
view SuggestedForTwoGaps(names: List<Text>) {
  if not names.is_empty() {
    can = if names.size == 1 { "can" } else { "can each" }
    <p class="verdict">"{locale.list(names)} {can} fill only one gap, however many you have."</p>
  }
}

view MovedForTwoGaps(advice: Advice) {
  for name in moved_for_two_gaps(advice) {
    <p class="verdict">
      "Your {name} can serve as only one proof, so use it for at most one of these gaps."
    </p>
  }
}

// Each gap's remedies are worked out alone, so two gaps may each say to move the same document.
fn moved_for_two_gaps(advice: Advice) -> List<Text> {
  Proof.all.filter_map(proof => {
    :bring(paper) = advice.get(proof) else return none
    gap_count = Proof.all.count(
      gap => advice.get(gap) is :gap(remedies)
        and remedies.any(remedy => remedy.moves.any(move => move.name == paper.name))
    )
    if gap_count > 1 { paper.name } else { none }
  })
}
