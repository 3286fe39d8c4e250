// A site's hours, flood by flood.
import ../../share/findings { Findings }
import ../../share/floods { Flood }
import ../../share/oman_time
import ../../share/period { Period }
import ../../share/spans { Span }
import ../../src/hours { Range }
import ./findings_view { PeriodTable, TallyStats }
import ./timeline { Timeline }

table range_label(range: Range) -> Str {
  :past_month  => "30 days"
  :past_year   => "12 months"
  :all_records => "All records"
}

pub view SiteHours(found: Findings, edit range: Range, may_request: Bool, on.request: Period) {
  live newest_first = floods.floods(found).reversed()

  <section id="hours">
    <header>
      <hgroup><h2>"Hours cut off"</h2><p>{found.period.label()}</p></hgroup>
      <div class="segmented" role="group" aria-label="How far back">
        for choice in Range.all {
          <button aria-pressed={choice == @range} on.click={@range = choice}>
            {range_label(choice)}
          </button>
        }
      </div>
    </header>
    <TallyStats tally={found.tally}/>
    if @newest_first.is_empty() {
      routes = if found.has_dates { "a route in use" } else { "these routes" }
      <p class="empty">"No crossing on {routes} was closed in this time."</p>
    }
    for i, flood in @newest_first key flood.span.start {
      <FloodCard flood={flood} found={found} starts_open={i == 0}>
        if flood.may_begin_before(found.period) {
          <p class="alert warning">
            "Any hours before {oman_time.day_text(found.period.first)} are left out. Choose a longer range to see all of this flood."
          </p>
        } else if may_request and days_cut_off(flood) is some(days) {
          <div>
            <button on.click={on.request(days)}>"Request a statement for {days.label()}"</button>
          </div>
        }
      </FloodCard>
    }
  </section>
}

fn days_cut_off(flood: Flood) -> Period? {
  (first, last) = (try flood.cut_off.first(), try flood.cut_off.last())
  period.days_of(Span { start: first.start, end: last.end })
}

view FloodCard(flood: Flood, found: Findings, starts_open: Bool, children: view()) {
  live chart = floods.chart_for(flood, found)

  <details class="flood" open={starts_open}>
    <summary>
      <span>
        "Flood of {period.days_of(flood.span).label()}"
        if flood.may_begin_before(found.period) { ", which may have begun earlier" }
      </span>
      if flood.cut_off.is_empty() {
        <span class="badge">"Never cut off"</span>
      } else {
        <span class="badge danger">
          "Cut off for {oman_time.hours_text(spans.total_minutes(flood.cut_off))}"
        </span>
      }
    </summary>
    <div class="stack">
      <Timeline chart={@chart} found={found}/>
      if found.tally.periods.any(
        it => it.overlaps(@chart.drawn()) and not it.overlaps(flood.span)
      ) {
        <p class="muted">
          "This also shows time cut off that belongs to another flood, and is counted there."
        </p>
      }
      if not flood.cut_off.is_empty() { <PeriodTable periods={flood.cut_off}/> }
      children()
    </div>
  </details>
}
