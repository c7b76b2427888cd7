// The rulebook's types of account: their table, adding one, and one type with its history.
import editing { Draft }
import fields
import locale
import router
import text_search
import extra/data_table { DataTable }
import widgets/combobox { Option }
import widgets/toasts
import ../../share/account_types { AccountType, first_type_id, standard_account }
import ../../share/papers { Accepted, Proof }
import ../../src/account
import ../../src/offers { TypeEntry }
import ../../src/rulebook { Entry }
import ./kind_screens { ProofBox }
import ./layout { BackLink, Field, Shell }
import ./proof_parts { ProofBadges, ProofIcon }

// A type as the table sorts and searches it.
data TypeRow {
  id: Text,
  name: Text,
  description: Text,
  needs: Accepted,
  not_taken: Text,
  preferred: Text,
  is_on_offer: Bool,
}

TypeRow is fields.Fields

fn TypeRow.new(entry: TypeEntry, kinds: [Entry]) -> TypeRow {
  AccountType { name, description, needs, not_taken, is_on_offer, preferred_id } =
    entry.account_type
  TypeRow {
    id: entry.id,
    name,
    description,
    needs,
    not_taken: names_of(not_taken, kinds),
    preferred: name_of(preferred_id, kinds) else "",
    is_on_offer,
  }
}

fn names_of(kind_ids: Set<Text>, kinds: [Entry]) -> Text {
  kinds.filter(entry => kind_ids.has(entry.id)).map(entry => entry.kind.name).join(", ")
}

fn name_of(kind_id: Text?, kinds: [Entry]) -> Text? {
  kinds.first_where(entry => entry.id == kind_id)?.kind.name
}

pub view TypeTable(types: List<TypeEntry>, kinds: List<Entry>) {
  live columns = [
    data_table.column("name", "Account"),
    data_table.column("description", "Description", sortable: false, cell_class: "wrap"),
    data_table.column("proofs", "Needs", has_data: false),
    data_table.column("not_taken", "Doesn't take", sortable: false, cell_class: "wrap"),
    data_table.column("preferred", "Prefers as identity", sortable: false, cell_class: "wrap"),
  ]
  live rows = types.map(entry => TypeRow(entry, kinds))
  live table = data_table.table(@rows, row => row.id, @columns)

  <DataTable table={@table} label="Types of account">
    view cell(row, field) {
      match field {
        "name" => {
          <a class="row-link" href="/rulebook/types/{row.id}">{row.name}</a>
          if not row.is_on_offer { " " <span class="badge">"Off offer"</span> }
        }
        "proofs" => <ProofBadges accepted={row.needs}/>
        else => "{@table.cell_text(row, field)}"
      }
    }
  </DataTable>
}

view NewTypeScreen() at "/rulebook/types/new" in Shell {
  live kinds = await Server.rulebook.entries()
  var draft = Draft<AccountType>.blank()

  <title>"Add a type of account"</title>
  <BackLink href="/rulebook?part=types">"Rulebook"</BackLink>
  <h1>"Add a type of account"</h1>
  <div class="with-aside">
    <form
      class="card"
      edits={edit @draft}
      key={1}
      on.submit={
        _ = await Server.offers.add(form)
        toasts.show("It's in the rulebook.", kind: :success)
        router.push("/rulebook?part=types")
      }
    >
      <TypeFields account_type={edit @draft} saved={none} kinds={@kinds} is_first={false}/>
      <footer>
        <button class="primary">"Add to the rulebook"</button>
        <button type="button" on.click={router.push("/rulebook?part=types")}>"Cancel"</button>
      </footer>
    </form>
  </div>
}

view TypeScreen(id: Text) at "/rulebook/types/{id}" in Shell {
  live page = await Server.offers.entry(id)
  live kinds = await Server.rulebook.entries()
  live me = await Server.account.me()
  live name = @page.account_type.name

  <title>{@name}</title>
  <BackLink href="/rulebook?part=types">"Rulebook"</BackLink>
  <h1>{@name}</h1>
  <div class="with-aside">
    if @me.allowed.has(:rule) {
      <TypeEditor id={id} saved={@page.account_type} kinds={@kinds}/>
    }
    <section class="stack">
      <h2>"Changes, newest first"</h2>
      <ol class="history">
        for ruling in @page.history {
          <PastType past={ruling.account_type} name_now={@name} kinds={@kinds}>
            "{ruling.specialist}, {locale.date_time(ruling.at)}"
          </PastType>
        }
        if id == first_type_id {
          <PastType past={standard_account} name_now={@name} kinds={@kinds}>
            "As it started"
          </PastType>
        }
      </ol>
    </section>
  </div>
}

view TypeEditor(id: Text, saved: AccountType, kinds: List<Entry>) {
  var draft = Draft.of(saved)

  <form
    class="card"
    edits={edit @draft}
    key={id}
    on.submit={
      await Server.offers.change(id, form)
      toasts.show("The change is saved.", kind: :success)
    }
  >
    <TypeFields
      account_type={edit @draft}
      saved={saved}
      kinds={kinds}
      is_first={id == first_type_id}
    />
    <p class="muted">
      "A change applies to every inquiry at once. Lists that were sent keep their wording."
    </p>
    <footer><button class="primary">"Save the change"</button></footer>
  </form>
}

view TypeFields(
  edit account_type: Draft<AccountType>,
  saved: read AccountType?,
  kinds: List<Entry>,
  is_first: Bool,
) {
  <Field label="Name" value={edit @account_type.name} required autocomplete="off"/>
  <Field label="A line that describes it" value={edit @account_type.description}/>
  <fieldset>
    <legend>"Needs proof of"</legend>
    <div class="choices three">
      <label class="choice proof-identity">
        <input type="checkbox" checked disabled/>
        <ProofIcon proof={:identity}/>
        {Proof.identity.label}
      </label>
      <ProofBox proof={:address} is_accepted={edit @account_type.needs.address}/>
      <ProofBox proof={:income} is_accepted={edit @account_type.needs.income}/>
    </div>
  </fieldset>
  <div>
    <KindsNotTaken kind_ids={edit @account_type.not_taken} kinds={kinds}/>
    if saved is some(theirs) {
      <Theirs kinds={kinds.filter(entry => theirs.not_taken.has(entry.id))}/>
    }
  </div>
  <div>
    <PreferredKind kind_id={edit @account_type.preferred_id} kinds={kinds}/>
    if saved is some(theirs) {
      <Theirs kinds={kinds.filter(entry => theirs.preferred_id == entry.id)}/>
    }
  </div>
  if is_first {
    <p class="muted">"Customers start on this account, so it's always on offer."</p>
  } else {
    <label>
      <input type="checkbox" role="switch" checked={edit @account_type.is_on_offer}/>
      "Offer it to customers"
    </label>
  }
}

// Text that hasn't been picked isn't in the draft, so it has to stop the form. The form only heeds
// the problem of an input that names its part.
view KindsNotTaken(edit kind_ids: Draft<Set<Text>>, kinds: List<Entry>) {
  var typed = ""
  live chosen = @kind_ids.value() else Set()
  live options = kinds.map(option_for)

  <div class="stack tight" form-part={edit @kind_ids}>
    <label for="not-taken">"Documents that it doesn't take, if any"</label>
    <combobox.MultiSelect
      id="not-taken"
      chosen={@options.filter(option => @chosen.has(option.value))}
      options={@options.filter(option => text_search.contains(option.label, @typed))}
      on.search={@typed = value}
      on.change={@kind_ids.set(Set.of(value.map(option => option.value)))}
      placeholder="Search the rulebook"
      form-part={edit @kind_ids}
      form-problem={
        if not @typed.is_blank() { "Pick a document from the list, or clear this text." }
      }
    />
  </div>
}

// The kind that's saved is shown even if it's no longer accepted as identity, and so isn't offered.
view PreferredKind(edit kind_id: Draft<Text?>, kinds: List<Entry>) {
  var typed = ""
  live chosen = kinds.first_where(entry => entry.id == @kind_id.value())
  live options = kinds.filter(
    entry => entry.kind.accepted.identity and text_search.contains(entry.kind.name, @typed)
  )

  // With the part on its input alone, the form would quote someone else's choice by its id.
  <div form-part={edit @kind_id}>
    <label>
      "Document that it prefers as identity, if any"
      <combobox.SelectField
        value={edit @kind_id}
        options={@options.map(option_for)}
        saved={@chosen.map(option_for)}
        on.search={@typed = value}
        not_an_option="Choose a document that's accepted as identity, or leave this blank."
        placeholder="Search the rulebook"
      />
    </label>
  </div>
}

// Names the kinds that are saved in a picker. The form only says that someone else has changed
// them, and style.css shows this just while that notice is before it.
view Theirs(kinds: List<Entry>) {
  live names = kinds.map(entry => Text("“{entry.kind.name}”"))

  <p class="theirs" role="alert">
    if @names.is_empty() {
      "Someone else left this empty."
    } else {
      "Someone else saved {locale.list(@names)}."
    }
  </p>
}

fn option_for(entry: Entry) -> Option { Option { value: entry.id, label: entry.kind.name } }

// `children` says who made it so.
view PastType(past: AccountType, name_now: Str, kinds: List<Entry>, children: view()) {
  <li>
    <ProofBadges accepted={past.needs}/>
    if not past.description.is_blank() { <p>{past.description}</p> }
    if past.name != name_now { <p>"Then called “{past.name}”"</p> }
    if not past.not_taken.is_empty() { <p>"Doesn't take: {names_of(past.not_taken, kinds)}"</p> }
    if name_of(past.preferred_id, kinds) is some(name) { <p>"Prefers as identity: {name}"</p> }
    if not past.is_on_offer { <p>"Off offer"</p> }
    <small class="muted">children()</small>
  </li>
}
