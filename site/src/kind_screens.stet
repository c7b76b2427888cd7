// Adding a kind of document, and the screen with one kind's ruling and its history.
import editing { Draft }
import locale
import router
import widgets/toasts
import ../../share/papers { Group, Kind, Proof }
import ../../src/account
import ../../src/rulebook { ShownRuling }
import ./layout { BackLink, Field, Shell }
import ./proof_parts { ProofBadges, ProofIcon }

view NewKindScreen() at "/rulebook/new" in Shell {
  var draft = Draft<Kind>.blank()

  <title>"Add a kind of document"</title>
  <BackLink href="/rulebook">"Rulebook"</BackLink>
  <h1>"Add a kind of document"</h1>
  <div class="with-aside">
    <form
      class="card"
      edits={edit @draft}
      key={1}
      on.submit={
        _ = await Server.rulebook.add(form)
        toasts.show("It's in the rulebook.", kind: :success)
        router.push("/rulebook")
      }
    >
      <KindFields kind={edit @draft}/>
      <footer>
        <button class="primary">"Add to the rulebook"</button>
        <button type="button" on.click={router.push("/rulebook")}>"Cancel"</button>
      </footer>
    </form>
  </div>
}

view KindScreen(id: Text) at "/rulebook/{id}" in Shell {
  live page = await Server.rulebook.entry(id)
  live me = await Server.account.me()

  <title>{@page.kind.name}</title>
  <BackLink href="/rulebook">"Rulebook"</BackLink>
  <h1>{@page.kind.name}</h1>
  <div class="with-aside">
    if @me.allowed.has(:rule) { <KindEditor id={id} kind={@page.kind}/> }
    <section class="stack">
      <h2>"Rulings, newest first"</h2>
      <ol class="history">
        for ruling in @page.history { <PastRuling ruling={ruling} name_now={@page.kind.name}/> }
      </ol>
    </section>
  </div>
}

view KindEditor(id: Text, kind: Kind) {
  var draft = Draft.of(kind)

  <form
    class="card"
    edits={edit @draft}
    key={id}
    on.submit={
      await Server.rulebook.change(id, form)
      toasts.show("The ruling is saved.", kind: :success)
    }
  >
    <KindFields kind={edit @draft}/>
    <p class="muted">
      "A change applies to every inquiry at once. Lists that were sent keep their wording."
    </p>
    <footer><button class="primary">"Save the ruling"</button></footer>
  </form>
}

pub view KindFields(edit kind: Draft<Kind>) {
  <Field label="Name" value={edit @kind.name} required autocomplete="off"/>
  <fieldset>
    <legend>"Accepted as proof of"</legend>
    <div class="choices three">
      <ProofBox proof={:identity} is_accepted={edit @kind.accepted.identity}/>
      <ProofBox proof={:address} is_accepted={edit @kind.accepted.address}/>
      <ProofBox proof={:income} is_accepted={edit @kind.accepted.income}/>
    </div>
  </fieldset>
  <Field
    label="Condition, if any"
    value={edit @kind.condition}
    placeholder="Such as how recent it has to be"
  />
  <label>
    "Heading on the checklist"
    <select value={edit @kind.group}>
      for group in Group.all { <option value={group.name}>{group.label}</option> }
    </select>
  </label>
  <label>
    <input type="checkbox" role="switch" checked={edit @kind.is_listed}/>
    "Show it on every customer's checklist"
  </label>
  <label>
    <input type="checkbox" role="switch" checked={edit @kind.counts_each}/>
    "Separate papers of this kind each count"
  </label>
}

pub view ProofBox(proof: Proof, edit is_accepted: Draft<Bool>) {
  <label class="choice proof-{proof.name}">
    <input type="checkbox" checked={edit @is_accepted}/>
    <ProofIcon proof={proof}/>
    {proof.label}
  </label>
}

view PastRuling(ruling: ShownRuling, name_now: Str) {
  live kind = ruling.kind

  <li>
    <ProofBadges accepted={@kind.accepted}/>
    if not @kind.condition.is_blank() { <p>{@kind.condition}</p> }
    if @kind.name != name_now { <p>"Then called “{@kind.name}”"</p> }
    if not @kind.is_listed { <p>"Off the checklist"</p> }
    if @kind.counts_each { <p>"Separate papers each count"</p> }
    <small class="muted">"{ruling.specialist}, {locale.date_time(ruling.at)}"</small>
  </li>
}
