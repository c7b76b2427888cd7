// The fields of a type of account, both for adding one and for editing one.
import editing { Draft }
import locale
import text_search
import widgets/combobox { Option }
import ../../share/account_types { AccountType }
import ../../share/papers { Proof }
import ../../src/rulebook { Entry }
import ./kind_screens { ProofBox }
import ./layout { Field }
import ./proof_parts { ProofIcon }

pub view TypeFields(
  edit account_type: Draft<AccountType>,
  saved: read AccountType?,
  kinds: List<Entry>,
  is_first: Bool,
) {
  <Field label="Name" value={edit @account_type.name} required autocomplete="off"/>
  <Field label="A line that describes it" value={edit @account_type.description}/>
  <fieldset>
    <legend>"Needs proof of"</legend>
    <div class="choices three">
      <label class="choice proof-identity">
        <input type="checkbox" checked disabled/>
        <ProofIcon proof={:identity}/>
        {Proof.identity.label}
      </label>
      <ProofBox proof={:address} is_accepted={edit @account_type.needs.address}/>
      <ProofBox proof={:income} is_accepted={edit @account_type.needs.income}/>
    </div>
  </fieldset>
  <div>
    <KindsNotTaken kind_ids={edit @account_type.not_taken} kinds={kinds}/>
    if saved is some(theirs) {
      <Theirs kinds={kinds.filter(entry => theirs.not_taken.has(entry.id))}/>
    }
  </div>
  <div>
    <PreferredKind kind_id={edit @account_type.preferred_id} kinds={kinds}/>
    if saved is some(theirs) {
      <Theirs kinds={kinds.filter(entry => theirs.preferred_id == entry.id)}/>
    }
  </div>
  if is_first {
    <p class="muted">"Customers start on this account, so it's always on offer."</p>
  } else {
    <label>
      <input type="checkbox" role="switch" checked={edit @account_type.is_on_offer}/>
      "Offer it to customers"
    </label>
  }
}

// ## The two pickers of kinds

// Text that hasn't been picked isn't in the draft, so it has to stop the form. The form only heeds
// the problem of an input that names its part.
view KindsNotTaken(edit kind_ids: Draft<Set<Text>>, kinds: List<Entry>) {
  var typed = ""
  live chosen = @kind_ids.value() else Set()
  live options = kinds.map(option_for)

  <div class="stack tight" form-part={edit @kind_ids}>
    <label for="not-taken">"Documents that it doesn't take, if any"</label>
    <combobox.MultiSelect
      id="not-taken"
      chosen={@options.filter(option => @chosen.has(option.value))}
      options={@options.filter(option => text_search.contains(option.label, @typed))}
      on.search={@typed = value}
      on.change={@kind_ids.set(Set.of(value.map(option => option.value)))}
      placeholder="Search the rulebook"
      form-part={edit @kind_ids}
      form-problem={
        if not @typed.is_blank() { "Pick a document from the list, or clear this text." }
      }
    />
  </div>
}

// The kind that's saved is shown even if it's no longer accepted as identity, and so isn't offered.
view PreferredKind(edit kind_id: Draft<Text?>, kinds: List<Entry>) {
  var typed = ""
  live chosen = kinds.first_where(entry => entry.id == @kind_id.value())
  live options = kinds.filter(
    entry => entry.kind.accepted.identity and text_search.contains(entry.kind.name, @typed)
  )

  // With the part on its input alone, the form would quote someone else's choice by its id.
  <div form-part={edit @kind_id}>
    <label>
      "Document that it prefers as identity, if any"
      <combobox.SelectField
        value={edit @kind_id}
        options={@options.map(option_for)}
        saved={@chosen.map(option_for)}
        on.search={@typed = value}
        not_an_option="Choose a document that's accepted as identity, or leave this blank."
        placeholder="Search the rulebook"
      />
    </label>
  </div>
}

// Names the kinds that are saved in a picker. The form only says that someone else has changed
// them, and style.css shows this just while that notice is before it.
view Theirs(kinds: List<Entry>) {
  live names = kinds.map(entry => Text("“{entry.kind.name}”"))

  <p class="theirs" role="alert">
    if @names.is_empty() {
      "Someone else left this empty."
    } else {
      "Someone else saved {locale.list(@names)}."
    }
  </p>
}

fn option_for(entry: Entry) -> Option { Option { value: entry.id, label: entry.kind.name } }
