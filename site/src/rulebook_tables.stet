// The rulebook's two tables.
import fields
import extra/data_table { DataTable }
import ../../share/account_types { AccountType }
import ../../share/papers { Accepted, Proof }
import ../../src/offers { TypeEntry }
import ../../src/rulebook { Entry }
import ./kind_names { name_of, names_of }
import ./proof_parts { ProofBadges }

// ## Kinds of document

// An entry as the table sorts, searches and filters it.
data KindRow {
  id: Text,
  name: Text,
  group: Text,
  accepted: Accepted,
  condition: Text,
  is_listed: Bool,
}

KindRow is fields.Fields

fn KindRow.new(entry: Entry) -> KindRow {
  papers.Kind { name, group, accepted, condition, is_listed, counts_each: _ } = entry.kind
  KindRow { id: entry.id, name, group: group.label, accepted, condition, is_listed }
}

pub view KindTable(entries: List<Entry>) {
  live columns = [
    data_table.column("name", "Document"),
    data_table.column("group", "Heading", filter: true),
    data_table.column("accepted.identity", "Identity"),
    data_table.column("accepted.address", "Address"),
    data_table.column("accepted.income", "Income"),
    data_table.column("condition", "Condition", sortable: false, cell_class: "wrap"),
  ]
  live rows = entries.map(entry => KindRow(entry))
  live table = data_table.table(@rows, row => row.id, @columns, default_sort: "name")

  <DataTable table={@table} label="Kinds of document">
    view cell(row, field) {
      match field {
        "name" => {
          <a class="row-link" href="/rulebook/{row.id}">{row.name}</a>
          if not row.is_listed { " " <span class="badge">"Off the checklist"</span> }
        }
        "accepted.identity" => <Mark accepted={row.accepted} proof={:identity}/>
        "accepted.address" => <Mark accepted={row.accepted} proof={:address}/>
        "accepted.income" => <Mark accepted={row.accepted} proof={:income}/>
        else => "{@table.cell_text(row, field)}"
      }
    }
  </DataTable>
}

view Mark(accepted: Accepted, proof: Proof) {
  if accepted.has(proof) {
    <span class="badge proof-{proof.name}">"Yes"</span>
  } else {
    <span class="muted">"No"</span>
  }
}

// ## Types of account

// A type as the table sorts and searches it.
data TypeRow {
  id: Text,
  name: Text,
  description: Text,
  needs: Accepted,
  not_taken: Text,
  preferred: Text,
  is_on_offer: Bool,
}

TypeRow is fields.Fields

fn TypeRow.new(entry: TypeEntry, kinds: [Entry]) -> TypeRow {
  AccountType { name, description, needs, not_taken, is_on_offer, preferred_id } =
    entry.account_type
  TypeRow {
    id: entry.id,
    name,
    description,
    needs,
    not_taken: names_of(not_taken, kinds),
    preferred: name_of(preferred_id, kinds) else "",
    is_on_offer,
  }
}

pub view TypeTable(types: List<TypeEntry>, kinds: List<Entry>) {
  live columns = [
    data_table.column("name", "Account"),
    data_table.column("description", "Description", sortable: false, cell_class: "wrap"),
    data_table.column("proofs", "Needs", has_data: false),
    data_table.column("not_taken", "Doesn't take", sortable: false, cell_class: "wrap"),
    data_table.column("preferred", "Prefers as identity", sortable: false, cell_class: "wrap"),
  ]
  live rows = types.map(entry => TypeRow(entry, kinds))
  live table = data_table.table(@rows, row => row.id, @columns)

  <DataTable table={@table} label="Types of account">
    view cell(row, field) {
      match field {
        "name" => {
          <a class="row-link" href="/rulebook/types/{row.id}">{row.name}</a>
          if not row.is_on_offer { " " <span class="badge">"Off offer"</span> }
        }
        "proofs" => <ProofBadges accepted={row.needs}/>
        else => "{@table.cell_text(row, field)}"
      }
    }
  </DataTable>
}
