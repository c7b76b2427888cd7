// The staff's tables of what the bank accepts.
import fields
import icons { Icon }
import extra/data_table { DataTable }
import widgets/tabs
import ../../share/papers { Accepted, Proof }
import ../../src/account
import ../../src/offers
import ../../src/rulebook { Entry }
import ./layout { Shell }
import ./type_screens { TypeTable }

table Part | label: Str {
  kinds    | "Kinds of document"
  types    | "Types of account"
}

view RulebookScreen(edit part: Part = :kinds) at "/rulebook" in Shell {
  live entries = await Server.rulebook.entries()
  live types = await Server.offers.entries()
  live me = await Server.account.me()

  <title>"Rulebook"</title>
  <header>
    <hgroup>
      <h1>"Rulebook"</h1>
      <p>"What the bank accepts each kind of document as, and what each type of account needs."</p>
    </hgroup>
    if @me.allowed.has(:rule) {
      match @part {
        :kinds => <a class="button primary" href="/rulebook/new">
          <Icon name={icons.plus}/>"Add a kind"
        </a>
        :types => <a class="button primary" href="/rulebook/types/new">
          <Icon name={icons.plus}/>"Add a type"
        </a>
      }
    }
  </header>
  <tabs.Tabs
    id="parts"
    aria-label="Rulebook"
    items={Part.all}
    selected={@part}
    on.select={@part = value}
  >
    view label(each_part) { {each_part.label} }
  </tabs.Tabs>
  <tabs.Panel id="parts">
    if @part is :types {
      <TypeTable types={@types} kinds={@entries}/>
    } else if @entries.is_empty() {
      <EmptyRulebook may_rule={@me.allowed.has(:rule)}/>
    } else {
      <KindTable entries={@entries}/>
    }
  </tabs.Panel>
}

view EmptyRulebook(may_rule: Bool) {
  <div class="empty">
    <Icon name={icons.book_open}/>
    <h2>"The rulebook is empty"</h2>
    if may_rule {
      <p>
        "Customers have nothing to tick yet. Add kinds one at a time, or start from common ones and check each ruling against the bank's policy."
      </p>
      <button on.click={await Server.rulebook.add_common()}>"Start from common documents"</button>
    } else {
      <p>"A specialist hasn't added any kinds of document yet."</p>
    }
  </div>
}

// An entry as the table sorts, searches and filters it.
data KindRow {
  id: Text,
  name: Text,
  group: Text,
  accepted: Accepted,
  condition: Text,
  is_listed: Bool,
}

KindRow is fields.Fields

fn KindRow.new(entry: Entry) -> KindRow {
  papers.Kind { name, group, accepted, condition, is_listed, counts_each: _ } = entry.kind
  KindRow { id: entry.id, name, group: group.label, accepted, condition, is_listed }
}

view KindTable(entries: List<Entry>) {
  live columns = [
    data_table.column("name", "Document"),
    data_table.column("group", "Heading", filter: true),
    data_table.column("accepted.identity", "Identity"),
    data_table.column("accepted.address", "Address"),
    data_table.column("accepted.income", "Income"),
    data_table.column("condition", "Condition", sortable: false, cell_class: "wrap"),
  ]
  live rows = entries.map(entry => KindRow(entry))
  live table = data_table.table(@rows, row => row.id, @columns, default_sort: "name")

  <DataTable table={@table} label="Kinds of document">
    view cell(row, field) {
      match field {
        "name" => {
          <a class="row-link" href="/rulebook/{row.id}">{row.name}</a>
          if not row.is_listed { " " <span class="badge">"Off the checklist"</span> }
        }
        "accepted.identity" => <Mark accepted={row.accepted} proof={:identity}/>
        "accepted.address" => <Mark accepted={row.accepted} proof={:address}/>
        "accepted.income" => <Mark accepted={row.accepted} proof={:income}/>
        else => "{@table.cell_text(row, field)}"
      }
    }
  </DataTable>
}

view Mark(accepted: Accepted, proof: Proof) {
  if accepted.has(proof) {
    <span class="badge proof-{proof.name}">"Yes"</span>
  } else {
    <span class="muted">"No"</span>
  }
}
