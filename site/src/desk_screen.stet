// The clerks' trays of inquiries.
import extra/data_table { Query }
import widgets/relative_time { RelativeTime }
import widgets/tabs
import ../../src/desk { DeskRow }
import ../../src/standing { Tray }
import ./layout { Shell }
import ./proof_parts { Seal }

pub table tray_label(tray: Tray) -> Str {
  :to_send => "To send"
  :waiting => "Awaiting a ruling"
  :sent    => "Sent"
  :closed  => "Closed"
}

view DeskScreen(
  edit tray: Tray = :to_send,
  edit search: Text = "",
  edit sort: Text = "",
  edit page: Int = 1,
  edit page_size: Int = 25,
) at "/desk" in Shell {
  live query = Query { search: @search, sort: @sort, page: @page, page_size: @page_size }

  // An awaited query can only use the screen's parameters, so this can't be passed `@query`.
  live found = await Server.desk.list(@tray, Query {
    search: @search,
    sort: @sort,
    page: @page,
    page_size: @page_size,
  })

  live columns = [
    data_table.column("name", "Customer"),
    data_table.column("account_name", "Account", sortable: false),
    data_table.column("covered", "Covered", has_data: false),
    data_table.column("gaps", "Still needed", has_data: false),
    data_table.column("asked_at", "Asked"),
  ]
  live table = data_table.table(
    @found.page.rows,
    row => row.customer_id,
    @columns,
    @query,
    default_sort: "asked_at",
    server_total: @found.page.total,
    is_loading: @found.page.query != @query,
    on.query: (@search, _, @sort, @page, @page_size) = value.parts(),
  )

  <title>"Inquiry desk"</title>
  <hgroup>
    <h1>"Inquiry desk"</h1>
    <p>"Customers who have asked for a list of what to bring."</p>
  </hgroup>
  <tabs.Tabs
    id="trays"
    aria-label="Trays"
    items={Tray.all}
    selected={@tray}
    on.select={(@tray, @page) = (value, 1)}
  >
    view label(each_tray) {
      "{tray_label(each_tray)} " <span class="badge">"{@found.counts[Int(each_tray)]}"</span>
    }
  </tabs.Tabs>
  <tabs.Panel id="trays" class="stack">
    <data_table.Search table={@table}/>
    <data_table.Table table={@table} label="Inquiries" empty="There's nothing in this tray.">
      view cell(row, field) { <DeskCell row={row} field={field}/> }
    </data_table.Table>
    <data_table.Footer table={@table}/>
  </tabs.Panel>
}

view DeskCell(row: DeskRow, field: Str) {
  match field {
    "name" => {
      <a class="row-link" href="/desk/{row.customer_id}">{row.name}</a>
      if row.is_out_of_date { " " <span class="badge warning">"List out of date"</span> }
    }
    "account_name" => "{row.account_name}"
    "covered" => {
      <span
        class="seals"
        role="img"
        aria-label="{row.proofs.size - row.gaps.size} of {row.proofs.size}"
      >
        for proof in row.proofs {
          <Seal proof={proof} is_covered={not row.gaps.has(proof)}/>
        }
      </span>
    }
    "gaps" => if row.gaps.is_empty() {
      "Nothing"
    } else {
      {row.gaps.map(proof => proof.label).join(", ")}
    }
    else => <RelativeTime at={row.asked_at} is_past={true}/>
  }
}
