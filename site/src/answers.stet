// A customer's advice, proof by proof.
import icons { Icon }
import locale
import ../../share/advice { Advice, OtherAccount, OwnName, Remedy }
import ../../share/papers { Proof }
import ./proof_parts { Seal }

pub fn headline(advice: Advice) -> Text {
  if advice.is_complete() { "Your papers will do" } else { tally(advice) }
}

pub fn tally(advice: Advice) -> Text {
  needed = advice.proofs().size
  "{needed - advice.gaps().size} of {needed.with_noun("proof", "proofs")} covered"
}

pub fn paper_label(kind_name: Str, ordinal: Int) -> Text {
  if ordinal > 1 { "Another {kind_name}" } else { kind_name }
}

// `is_brief` lists what would fill a gap by name alone, to fit in a narrow column. While a
// described document `awaits_verdict`, nothing is called missing, since that may be the one.
pub view Answers(
  advice: Advice,
  own_names: List<OwnName>,
  awaits_verdict: Bool = false,
  is_brief: Bool = false,
) {
  <ul class="answers">
    for proof in advice.proofs() {
      <li class="proof-{proof.name}" class.gap={not advice.covers(proof)}>
        <Seal proof={proof} is_covered={advice.covers(proof)}/>
        <div>
          <h3>{proof.label}</h3>
          match advice.get(proof) {
            :bring(paper) => {
              <p class="outcome"><Icon name={icons.check}/>{paper.name}</p>
              if paper.own_name(own_names) is some(own) {
                <p>"The one that you described as “{own.title}”"</p>
              }
              if not paper.condition.is_blank() { <p class="muted">{paper.condition}</p> }
            }
            :gap(remedies) => {
              <p class="outcome">
                if awaits_verdict { "Not covered yet" } else { "Missing" }
              </p>
              <Remedies remedies={remedies} is_brief={is_brief}/>
            }
            :not_needed => {}
          }
        </div>
      </li>
    }
  </ul>
  <SeparatePapers advice={advice}/>
  if Proof.all.count(proof => advice.covers(proof)) > 1
      and not advice.names_shown(own_names).is_empty() {
    <p class="verdict">
      "These must all be separate papers. One that you entered twice, such as by ticking it and describing it, can serve only once."
    </p>
  }
  if advice.gaps().size > 1 {
    <p class="muted">
      "Each gap needs a document of its own, since one can't serve as two proofs."
    </p>
  }
  if not advice.one_gap_only.is_empty() {
    can = if advice.one_gap_only.size == 1 { "can" } else { "can each" }
    <p class="verdict">
      "{locale.list(advice.one_gap_only)} {can} fill only one gap, however many you have."
    </p>
  }
  for name in moved_for_two_gaps(advice) {
    <p class="verdict">
      "Your {name} can serve as only one proof, so use it for at most one of these gaps."
    </p>
  }
}

// `button` is drawn under each one's name.
pub view OtherAccounts(others: List<OtherAccount>, button: view(OtherAccount)) {
  for other in others key other.advice.account.type_id {
    <section class="stack other-account">
      <div class="stack its-name">
        <h3>"Your papers would open {other.advice.account.name}"</h3>
        button(other)
      </div>
      <div class="stack its-papers">
        <Answers advice={other.advice} own_names={other.own_names}/>
      </div>
    </section>
  }
}

// Says so if a kind serves as more than one proof.
view SeparatePapers(advice: Advice) {
  for proof in Proof.all {
    if advice.get(proof) is :bring(paper) and paper.ordinal == 2 {
      served = Proof.all.filter(other => advice.get(other).kind_id() == paper.kind_id)
      count = if served.size == 2 { "two" } else { "three" }
      each_use = locale.list(served.map(other => Text("one for {other.name}")))
      <p class="verdict separate">
        <b>"{paper.name}: bring {count} separate papers, "</b>"{each_use}."
      </p>
    }
  }
}

// Each gap's remedies are worked out alone, so two gaps may each say to move the same document.
fn moved_for_two_gaps(advice: Advice) -> List<Text> {
  Proof.all.filter_map(proof => {
    :bring(paper) = advice.get(proof) else return none
    gap_count = Proof.all.count(
      gap => advice.get(gap) is :gap(remedies)
        and remedies.any(remedy => remedy.moves.any(move => move.name == paper.name))
    )
    if gap_count > 1 { paper.name } else { none }
  })
}

view Remedies(remedies: List<Remedy>, is_brief: Bool) {
  if remedies.first() is some(simplest) {
    <Suggestions remedy={simplest} is_first={true} is_brief={is_brief}/>
    if is_brief and remedies.size > 1 {
      <details>
        <summary>"More ways, by rearranging"</summary>
        for remedy in remedies[1..] { <Suggestions remedy={remedy} is_brief={true}/> }
      </details>
    } else {
      for remedy in remedies[1..] { <Suggestions remedy={remedy} is_brief={false}/> }
    }
  } else {
    <p class="remedy">
      "Nothing else on our checklist would fill this gap. Describe any other document that you hold."
    </p>
  }
}

view Suggestions(remedy: Remedy, is_brief: Bool, is_first: Bool = false) {
  <div class="remedy">
    <p>{introduction(remedy, is_first)}</p>
    <ul class={if is_brief { "names" } else { "with-conditions" }}>
      for paper in remedy.papers {
        <li>
          {paper_label(paper.name, paper.ordinal)} if not is_brief {
            <small>{paper.condition}</small>
          }
        </li>
      }
    </ul>
  </div>
}

fn introduction(remedy: Remedy, is_first: Bool) -> Text {
  if remedy.moves.is_empty() { return "Any one of these would do:" }
  moves = remedy.moves.map(move => "{move.name} for {move.to.name}").join(" and your ")
  opening = if is_first { "Use" } else { "Or use" }
  "{opening} your {moves}, and prove {remedy.proof.name} with one of these:"
}
