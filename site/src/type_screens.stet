// Adding a type of account, and the screen with one type and its history.
import editing { Draft }
import locale
import router
import widgets/toasts
import ../../share/account_types { AccountType, first_type_id, standard_account }
import ../../src/account
import ../../src/offers
import ../../src/rulebook { Entry }
import ./kind_names { name_of, names_of }
import ./layout { BackLink, Shell }
import ./proof_parts { ProofBadges }
import ./type_fields { TypeFields }

view NewTypeScreen() at "/rulebook/types/new" in Shell {
  live kinds = await Server.rulebook.entries()
  var draft = Draft<AccountType>.blank()

  <title>"Add a type of account"</title>
  <BackLink href="/rulebook?part=types">"Rulebook"</BackLink>
  <h1>"Add a type of account"</h1>
  <div class="with-aside">
    <form
      class="card"
      edits={edit @draft}
      key={1}
      on.submit={
        _ = await Server.offers.add(form)
        toasts.show("It's in the rulebook.", kind: :success)
        router.push("/rulebook?part=types")
      }
    >
      <TypeFields account_type={edit @draft} saved={none} kinds={@kinds} is_first={false}/>
      <footer>
        <button class="primary">"Add to the rulebook"</button>
        <button type="button" on.click={router.push("/rulebook?part=types")}>"Cancel"</button>
      </footer>
    </form>
  </div>
}

view TypeScreen(id: Text) at "/rulebook/types/{id}" in Shell {
  live page = await Server.offers.entry(id)
  live kinds = await Server.rulebook.entries()
  live me = await Server.account.me()
  live name = @page.account_type.name

  <title>{@name}</title>
  <BackLink href="/rulebook?part=types">"Rulebook"</BackLink>
  <h1>{@name}</h1>
  <div class="with-aside">
    if @me.allowed.has(:rule) {
      <TypeEditor id={id} saved={@page.account_type} kinds={@kinds}/>
    }
    <section class="stack">
      <h2>"Changes, newest first"</h2>
      <ol class="history">
        for ruling in @page.history {
          <PastType past={ruling.account_type} name_now={@name} kinds={@kinds}>
            "{ruling.specialist}, {locale.date_time(ruling.at)}"
          </PastType>
        }
        if id == first_type_id {
          <PastType past={standard_account} name_now={@name} kinds={@kinds}>
            "As it started"
          </PastType>
        }
      </ol>
    </section>
  </div>
}

view TypeEditor(id: Text, saved: AccountType, kinds: List<Entry>) {
  var draft = Draft.of(saved)

  <form
    class="card"
    edits={edit @draft}
    key={id}
    on.submit={
      await Server.offers.change(id, form)
      toasts.show("The change is saved.", kind: :success)
    }
  >
    <TypeFields
      account_type={edit @draft}
      saved={saved}
      kinds={kinds}
      is_first={id == first_type_id}
    />
    <p class="muted">
      "A change applies to every inquiry at once. Lists that were sent keep their wording."
    </p>
    <footer><button class="primary">"Save the change"</button></footer>
  </form>
}

// `children` says who made it so.
view PastType(past: AccountType, name_now: Str, kinds: List<Entry>, children: view()) {
  <li>
    <ProofBadges accepted={past.needs}/>
    if not past.description.is_blank() { <p>{past.description}</p> }
    if past.name != name_now { <p>"Then called “{past.name}”"</p> }
    if not past.not_taken.is_empty() { <p>"Doesn't take: {names_of(past.not_taken, kinds)}"</p> }
    if name_of(past.preferred_id, kinds) is some(name) { <p>"Prefers as identity: {name}"</p> }
    if not past.is_on_offer { <p>"Off offer"</p> }
    <small class="muted">children()</small>
  </li>
}
