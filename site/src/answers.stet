// A customer's advice, proof by proof.
import icons { Icon }
import ../../share/advice { Advice, OtherAccount, OwnName, Remedy }
import ./proof_parts { Seal }
import ./warnings { Warnings }

pub fn headline(advice: Advice) -> Text {
  if advice.is_complete() { "Your papers will do" } else { tally(advice) }
}

pub fn tally(advice: Advice) -> Text {
  needed = advice.proofs().size
  "{needed - advice.gaps().size} of {needed.with_noun("proof", "proofs")} covered"
}

pub fn paper_label(kind_name: Str, ordinal: Int) -> Text {
  if ordinal > 1 { "Another {kind_name}" } else { kind_name }
}

// `is_brief` lists what would fill a gap by name alone, to fit in a narrow column. While a
// described document `awaits_verdict`, nothing is called missing, since that may be the one.
pub view Answers(
  advice: Advice,
  own_names: List<OwnName>,
  awaits_verdict: Bool = false,
  is_brief: Bool = false,
) {
  <ul class="answers">
    for proof in advice.proofs() {
      <li class="proof-{proof.name}" class.gap={not advice.covers(proof)}>
        <Seal proof={proof} is_covered={advice.covers(proof)}/>
        <div>
          <h3>{proof.label}</h3>
          match advice.get(proof) {
            :bring(paper) => {
              <p class="outcome"><Icon name={icons.check}/>{paper.name}</p>
              if paper.own_name(own_names) is some(own) {
                <p>"The one that you described as “{own.title}”"</p>
              }
              if not paper.condition.is_blank() { <p class="muted">{paper.condition}</p> }
            }
            :gap(remedies) => {
              <p class="outcome">
                if awaits_verdict { "Not covered yet" } else { "Missing" }
              </p>
              <Remedies remedies={remedies} is_brief={is_brief}/>
            }
            :not_needed => {}
          }
        </div>
      </li>
    }
  </ul>
  <Warnings advice={advice} own_names={own_names}/>
}

// `button` is drawn under each one's name.
pub view OtherAccounts(others: List<OtherAccount>, button: view(OtherAccount)) {
  for other in others key other.advice.account.type_id {
    <section class="stack other-account">
      <div class="stack its-name">
        <h3>"Your papers would open {other.advice.account.name}"</h3>
        button(other)
      </div>
      <div class="stack its-papers">
        <Answers advice={other.advice} own_names={other.own_names}/>
      </div>
    </section>
  }
}

view Remedies(remedies: List<Remedy>, is_brief: Bool) {
  if remedies.first() is some(simplest) {
    <Suggestions remedy={simplest} is_first={true} is_brief={is_brief}/>
    if is_brief and remedies.size > 1 {
      <details>
        <summary>"More ways, by rearranging"</summary>
        for remedy in remedies[1..] { <Suggestions remedy={remedy} is_brief={true}/> }
      </details>
    } else {
      for remedy in remedies[1..] { <Suggestions remedy={remedy} is_brief={false}/> }
    }
  } else {
    <p class="remedy">
      "Nothing else on our checklist would fill this gap. Describe any other document that you hold."
    </p>
  }
}

view Suggestions(remedy: Remedy, is_brief: Bool, is_first: Bool = false) {
  <div class="remedy">
    <p>{introduction(remedy, is_first)}</p>
    <ul class={if is_brief { "names" } else { "with-conditions" }}>
      for paper in remedy.papers {
        <li>
          {paper_label(paper.name, paper.ordinal)} if not is_brief {
            <small>{paper.condition}</small>
          }
        </li>
      }
    </ul>
  </div>
}

fn introduction(remedy: Remedy, is_first: Bool) -> Text {
  if remedy.moves.is_empty() { return "Any one of these would do:" }
  moves = remedy.moves.map(move => "{move.name} for {move.to.name}").join(" and your ")
  opening = if is_first { "Use" } else { "Or use" }
  "{opening} your {moves}, and prove {remedy.proof.name} with one of these:"
}
