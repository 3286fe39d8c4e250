// The parts that show a site's hours, wherever they appear.
import ../../share/cut_off { Tally }
import ../../share/findings { Findings, Overrun }
import ../../share/floods
import ../../share/oman_time
import ../../share/period
import ../../share/spans { Span }
import ./route_list { RouteRecords }
import ./timeline { Timeline }

pub view TallyStats(tally: Tally) {
  live longest = tally.periods.map(it => it.minutes()).max() else 0

  <dl class="stats">
    <div>
      <dt>"Time with no road out"</dt>
      <dd class="cut-off-total">{oman_time.hours_text(tally.minutes)}</dd>
    </div>
    <div><dt>"Times cut off"</dt><dd>"{tally.periods.size}"</dd></div>
    <div><dt>"Longest"</dt><dd>{oman_time.hours_text(@longest)}</dd></div>
  </dl>
}

// The periods, and the routes and closures that they come from. An officer sees the same before
// they issue a statement as its reader does afterward.
pub view Evidence(found: Findings, overrun: Overrun) {
  if not found.tally.periods.is_empty() { <PeriodTable periods={found.tally.periods}/> }
  <OverrunSentences overrun={overrun}/>
  for flood in floods.floods(found) key flood.span.start {
    <div class="stack keep-together">
      <h3>"Closures of {period.days_of(flood.span).label()}"</h3>
      <Timeline chart={floods.chart_for(flood, found)} found={found}/>
    </div>
  }
  <div class="stack keep-together">
    <h3>
      if found.has_dates { "Routes in use on these days" } else { "Routes" }
      ", as approved by "
      <bdi>{found.approved_by}</bdi>
      " on {oman_time.text(found.approved_at)}"
    </h3>
    <RouteRecords routes={found.routes}/>
  </div>
}

// This is part of a statement, so it's a plain table, which nobody can sort, filter or page.
pub view PeriodTable(periods: List<Span>) {
  <table class="periods">
    <thead><tr><th>"Cut off from"</th><th>"Until"</th><th class="number">"Length"</th></tr></thead>
    <tbody>
      for span in periods key span.start {
        <tr>
          <td>{oman_time.text(span.start)}</td>
          <td>{oman_time.text(span.end)}</td>
          <td class="number">{oman_time.hours_text(span.minutes())}</td>
        </tr>
      }
    </tbody>
  </table>
}

// These go under the table, which cuts a period short at the ends of the days.
pub view OverrunSentences(overrun: Overrun) {
  if overrun.from is none and overrun.until is none { return }
  <div class="overrun">
    if overrun.from is some(from) {
      <p>"This site was already cut off before these days, from {oman_time.text(from)}."</p>
    }
    if overrun.until is some(until) {
      <p>"This site was still cut off after these days, until {oman_time.text(until)}."</p>
    }
  </div>
}
