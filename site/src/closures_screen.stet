// The log of closures, a page at a time.
import icons { Icon }
import extra/data_table { Query }
import ../../share/oman_time
import ../../src/account
import ../../src/closures { LoggedClosure }
import ../../src/crossings
import ./badges { StandingBadge }
import ./closure_forms { NewClosure }
import ./layout { Shell }

view ClosuresScreen(
  edit search: Text = "",
  edit filter: Text = "",
  edit sort: Text = "",
  edit page: Int = 1,
  edit page_size: Int = 25,
) at "/closures" in Shell {
  live is_officer = await Server.account.is_officer()
  live register = await Server.crossings.list()
  live query = Query {
    search: @search,
    filter: @filter,
    sort: @sort,
    page: @page,
    page_size: @page_size,
  }

  // This can't use @query, since it's sent before the view is there, from its parameters alone.
  live found = await Server.closures.list(Query {
    search: @search,
    filter: @filter,
    sort: @sort,
    page: @page,
    page_size: @page_size,
  })

  live columns = [
    data_table.column("crossing", "Crossing"),
    data_table.column("wadi", "Wadi", sortable: false),
    data_table.column("closed", "Closed"),
    data_table.column("reopened", "Reopened"),
    data_table.column("length", "Length", numeric: true),
  ]
  live table = data_table.table(
    @found.rows,
    closure => closure.id,
    @columns,
    @query,
    default_sort: "-closed",
    server_total: @found.total,
    is_loading: @found.query != @query,
    on.query: (@search, @filter, @sort, @page, @page_size) = value.parts(),
  )
  var is_recording = false

  <title>"Closures"</title>
  <header>
    <hgroup>
      <h1>"Closures"</h1>
      <p>"When each crossing closed and reopened, as the flood unit's officers recorded it."</p>
    </hgroup>
    if @is_officer {
      <button class="primary" on.click={@is_recording = true}>
        <Icon name={icons.plus}/>"Record a closure"
      </button>
    }
  </header>
  <data_table.DataTable table={@table} label="Closures" empty="No closures have been recorded yet.">
    view cell(closure, field) { <ClosureCell closure={closure} field={field}/> }
  </data_table.DataTable>
  if @is_recording {
    <NewClosure register={@register} on.close={@is_recording = false}/>
  }
}

view ClosureCell(closure: LoggedClosure, field: Str) {
  match field {
    "crossing" => {
      <a class="row-link" href="/closures/{closure.id}"><bdi>{closure.crossing}</bdi></a>
      " "
      <StandingBadge standing={closure.standing}/>
    }
    "wadi" => <bdi>{closure.wadi}</bdi>
    "closed" => "{oman_time.text(closure.span.start)}"
    "reopened" => "{oman_time.text(closure.span.end)}"
    else => <span class.struck={closure.standing is :withdrawn}>
      {oman_time.hours_text(closure.span.minutes())}
    </span>
  }
}
