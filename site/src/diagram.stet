// Draws a customer's documents beside an account's proofs. A solid line shows what a document is
// used for, and a dotted one what else it's accepted as.
import ../../share/papers { Accepted, Proof }
import ./proof_parts { Seal }

pub data Drawn { name: Text, accepted: Accepted, used_for: Proof?, is_taken: Bool = true }

pub view Diagram(documents: List<Drawn>, proofs: List<Proof>) {
  // Putting the documents in the order of their proofs keeps the solid lines from crossing.
  live in_order =
    documents.sorted_by(document => document.used_for.map(proof => Int(proof)) else Proof.all.size)

  <figure class="diagram">
    <ul>
      for row, document in @in_order key row {
        <li class.spare={document.used_for is none}>
          <div><b>{document.name}</b> <small>{use_of(document)}</small></div>
        </li>
      }
    </ul>
    <svg viewBox="0 0 100 100" preserveAspectRatio="none" aria-hidden="true">
      for row, document in @in_order key row {
        for at, proof in proofs if document.is_taken and document.accepted.has(proof) key proof {
          (from, to) = (middle(row, @in_order.size), middle(at, proofs.size))
          <path
            class="proof-{proof.name}"
            class.used={document.used_for == proof}
            d="M0 {from} C50 {from} 50 {to} 100 {to}"
          />
        }
      }
    </svg>
    <ul aria-hidden="true">
      for proof in proofs {
        <li>
          <Seal proof={proof} is_covered={documents.any(document => document.used_for == proof)}/>
          <span class="wide-only">{proof.label}</span>
        </li>
      }
    </ul>
  </figure>
}

// How far down the middle of a row is, in percent. A column's rows are all of one height.
fn middle(row: Int, row_count: Int) -> F64 { F64((2 * row + 1) * 500 / row_count) / 10.0 }

fn use_of(document: Drawn) -> Text {
  if document.used_for is some(proof) { return "Used for {proof.name}" }
  if not document.is_taken { return "This account doesn't take it" }
  if document.accepted.proofs().is_empty() { "Not accepted" } else { "Spare" }
}
