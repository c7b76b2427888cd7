// A described document and its verdict, as customers and staff both see them.
import ../../share/unlisted { Verdict }
import ../../src/descriptions { Described }
import ./proof_parts { NotTaken, ProofBadges }

// `not_taken` has the kinds that the customer's account doesn't take. `children` is drawn at the
// foot, for buttons.
pub view DescriptionCard(described: Described, not_taken: Set<Text>, children: view()) {
  live is_taken = not (described.verdict is :counts_as(kind_id) and not_taken.has(kind_id))

  <article class="card description">
    <header class="row">
      <h3>{described.wording.title}</h3>
      <VerdictBadge verdict={described.verdict}/>
    </header>
    <p class="written">{described.wording.details}</p>
    match described.verdict {
      :unclear(question) => <p class="verdict"><b>"The specialist asks: "</b>{question}</p>
      :answered(question) => <p class="verdict"><b>"The specialist had asked: "</b>{question}</p>
      :declined(reason) => <p class="verdict"><b>"Why not: "</b>{reason}</p>
      else => {}
    }
    if described.kind is some(kind) {
      <p class="verdict">
        <b>"Counts as: "</b>"{kind.name} "
        if @is_taken { <ProofBadges accepted={kind.accepted}/> } else { <NotTaken/> }
      </p>
    }
    children()
  </article>
}

pub view VerdictBadge(verdict: Verdict) {
  match verdict {
    :waiting | :answered(_) => <span class="status primary">"With the specialist"</span>
    :unclear(_) => <span class="status warning">"More detail needed"</span>
    :counts_as(_) => <span class="status success">"Recognized"</span>
    :declined(_) => <span class="status danger">"Not accepted"</span>
  }
}
