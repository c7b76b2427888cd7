// What a visitor sees: what the desk is for, and the form to sign in or join.
import ../../share/papers { Accepted, Proof }
import ./diagram { Diagram, Drawn }
import ./layout { Brand }
import ./sign_in { SignInForm }

const example: List<Drawn> = [
  Drawn { name: "Passport", accepted: Accepted { identity: true }, used_for: :identity },
  Drawn {
    name: "Driving license",
    accepted: Accepted { identity: true, address: true },
    used_for: :address,
  },
  Drawn {
    name: "Bank statement",
    accepted: Accepted { address: true, income: true },
    used_for: :income,
  },
]

pub view Welcome() {
  <main class="welcome">
    <div class="stack">
      <Brand/>
      <h1>"New here? The papers you have may be enough."</h1>
      <p class="lead">
        "Find out whether you can open an account before you come to the branch. We never ask for a document's number."
      </p>
    </div>
    <SignInForm/>
    <div class="stack">
      <ol class="steps">
        <li><b>"Tick what you hold. "</b>"A specialist looks at anything that isn't listed."</li>
        <li>
          <b>"See how it fits. "</b>"We try every way to cover the proofs that your account needs."
        </li>
        <li>
          <b>"Get your list. "</b>"A clerk tells you what to bring, and what would fill any gap."
        </li>
      </ol>
      <div class="card stack answer">
        <small class="muted">"An example"</small>
        <Diagram documents={example} proofs={Proof.all}/>
      </div>
    </div>
  </main>
}
