// Every request and statement that the reader may see, a page at a time.
import extra/data_table { Query }
import ../../share/oman_time
import ../../src/account
import ../../src/request_lists { ListedRequest }
import ./layout { Shell }
import ./request_rows { RequestBadges }

view StatementsScreen(
  edit search: Text = "",
  edit filter: Text = "",
  edit sort: Text = "",
  edit page: Int = 1,
  edit page_size: Int = 25,
) at "/statements" in Shell {
  live is_officer = await Server.account.is_officer()
  live query = Query {
    search: @search,
    filter: @filter,
    sort: @sort,
    page: @page,
    page_size: @page_size,
  }

  // This can't use @query, since it's sent before the view is there, from its parameters alone.
  live found = await Server.request_lists.all(Query {
    search: @search,
    filter: @filter,
    sort: @sort,
    page: @page,
    page_size: @page_size,
  })

  live columns = [
    data_table.column("site", "Site"),
    data_table.column("client", "Client", sortable: false, hidden: not @is_officer),
    data_table.column("days", "Days"),
    data_table.column("requested", "Requested"),
    data_table.column("status", "Status", sortable: false, filter: true),
    data_table.column("minutes", "Cut off for", sortable: false, numeric: true),
  ]
  live table = data_table.table(
    @found.rows,
    request => request.id,
    @columns,
    @query,
    default_sort: "-requested",
    server_total: @found.total,
    is_loading: @found.query != @query,
    on.query: (@search, @filter, @sort, @page, @page_size) = value.parts(),
  )

  <title>"Statements"</title>
  <hgroup>
    <h1>"Statements"</h1>
    <p>
      if @is_officer {
        "Every client's requests, and the statements that answered them."
      } else {
        "Your requests, and the statements that answered them. To request one, open its site."
      }
    </p>
  </hgroup>
  <data_table.DataTable
    table={@table}
    label="Statements"
    empty="No statement has been requested yet."
  >
    view cell(request, field) { <RequestCell request={request} field={field}/> }
  </data_table.DataTable>
}

view RequestCell(request: ListedRequest, field: Str) {
  match field {
    "site" => <a class="row-link" href="/statements/{request.id}"><bdi>{request.site}</bdi></a>
    "client" => <bdi>{request.client}</bdi>
    "days" => "{request.period.label()}"
    "requested" => "{oman_time.text(request.made_at)}"
    "status" => <RequestBadges request={request}/>
    else => if request.minutes is some(minutes) { "{oman_time.hours_text(minutes)}" }
  }
}
