// Every site that the reader may see, which for an officer is all of them.
import extra/data_table { FilterOption }
import ../../share/filing { SiteKind }
import ../../src/site_lists
import ./badges { ReviewBadge }
import ./layout { Shell }

view SitesScreen() at "/sites" in Shell {
  live sites = await Server.site_lists.all()
  live kinds = SiteKind.all.map(kind => FilterOption { value: kind.name, label: kind.label })
  live columns = [
    data_table.column("name", "Site"),
    data_table.column("client", "Client"),
    data_table.column("place", "Place"),
    data_table.column("kind", "Kind", options: @kinds),
    data_table.column("review", "Status", filter: true),
    data_table.column("route_count", "Routes"),
  ]
  live table = data_table.table(@sites, site => site.id, @columns, default_sort: "name")

  <title>"Sites"</title>
  <h1>"Sites"</h1>
  <data_table.DataTable table={@table} label="Sites" empty="No site has been listed yet.">
    view cell(site, field) {
      match field {
        "name" => <a class="row-link" href="/sites/{site.id}"><bdi>{site.name}</bdi></a>
        "review" => <ReviewBadge review={site.review}/>
        else => <bdi>{@table.cell_text(site, field)}</bdi>
      }
    }
  </data_table.DataTable>
}
