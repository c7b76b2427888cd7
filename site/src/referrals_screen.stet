// The specialist's queue.
import extra/data_table { Query }
import widgets/relative_time { RelativeTime }
import widgets/tabs
import ../../src/referrals { Pile }
import ./layout { Shell }

table pile_label(pile: Pile) -> Str {
  :waiting => "Waiting for you"
  :asked   => "Asked the customer"
  :ruled   => "Ruled on"
}

view ReferralsScreen(
  edit pile: Pile = :waiting,
  edit search: Text = "",
  edit sort: Text = "",
  edit page: Int = 1,
  edit page_size: Int = 25,
) at "/referrals" in Shell {
  live query = Query { search: @search, sort: @sort, page: @page, page_size: @page_size }

  // An awaited query can only use the screen's parameters, so this can't be passed `@query`.
  live found = await Server.referrals.list(@pile, Query {
    search: @search,
    sort: @sort,
    page: @page,
    page_size: @page_size,
  })

  live columns = [
    data_table.column("title", "Document", sortable: false),
    data_table.column("details", "Description", sortable: false, width: 600),
    data_table.column("written_at", "Described"),
  ]
  live table = data_table.table(
    @found.page.rows,
    row => "{row.customer_id}/{row.number}",
    @columns,
    @query,
    default_sort: "written_at",
    server_total: @found.page.total,
    is_loading: @found.page.query != @query,
    on.query: (@search, _, @sort, @page, @page_size) = value.parts(),
  )

  <title>"Unfamiliar documents"</title>
  <hgroup>
    <h1>"Unfamiliar documents"</h1>
    <p>"What customers hold that isn't on the checklist, in their own words."</p>
  </hgroup>
  <tabs.Tabs
    id="piles"
    aria-label="Piles"
    items={Pile.all}
    selected={@pile}
    on.select={(@pile, @page) = (value, 1)}
  >
    view label(each_pile) {
      "{pile_label(each_pile)} " <span class="badge">"{@found.counts[Int(each_pile)]}"</span>
    }
  </tabs.Tabs>
  <tabs.Panel id="piles" class="stack">
    <data_table.Search table={@table}/>
    <data_table.Table table={@table} label="Descriptions" empty="There's nothing in this pile.">
      view cell(row, field) {
        match field {
          "title" => <a class="row-link" href="/referrals/{row.customer_id}/{row.number}">
            {row.title}
          </a>
          "details" => "{row.details}"
          else => <RelativeTime at={row.written_at} is_past={true}/>
        }
      }
    </data_table.Table>
    <data_table.Footer table={@table}/>
  </tabs.Panel>
}
