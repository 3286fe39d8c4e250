// Draws each of a site's routes as a road, from the site through its crossings to the main road.
import icons { Icon }
import ../../share/cut_off { RouteRecord }
import ../../share/filing { Filing }
import ../../share/route_dates { Dates }
import ../../src/crossings { ListedCrossing }
import ./crossing_lookup { crossing_name }

pub view RouteList(filing: Filing, register: List<ListedCrossing>) {
  <ul class="routes">
    for i, route in filing.routes key i {
      <RouteRow
        name={route.name}
        dates={route.dates}
        crossings={route.crossing_ids.map(id => crossing_name(register, id))}
      />
    }
  </ul>
}

pub view RouteRecords(routes: List<RouteRecord>) {
  <ul class="routes">
    for i, route in routes key i {
      <RouteRow
        name={route.name}
        dates={route.dates}
        crossings={route.crossings.map(crossing => crossing.name)}
      />
    }
  </ul>
}

view RouteRow(name: Str, dates: Dates, crossings: List<Text>) {
  <li>
    <strong><bdi>{name}</bdi></strong>
    if dates.label() is some(label) { <span class="route-dates">{label}</span> }
    <ol class="road">
      <li class="place"><Icon name={icons.map_pin}/>"Site"</li>
      for i, crossing in crossings key i {
        <li class="crossing"><Icon name={icons.waves}/><bdi>{crossing}</bdi></li>
      }
      if crossings.is_empty() { <li class="dry">"No crossings, so always open"</li> }
      <li class="place">"Main road"</li>
    </ol>
  </li>
}
