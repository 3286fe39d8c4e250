// The parts that show a site's hours, wherever they appear.
import ../../share/cut_off { Tally }
import ../../share/oman_time
import ../../share/spans { Span }

pub view TallyStats(tally: Tally) {
  live longest = tally.periods.map(period => period.minutes()).max() else 0

  <dl class="stats">
    <div>
      <dt>"Time with no road out"</dt>
      <dd class="cut-off-total">{oman_time.hours_text(tally.minutes)}</dd>
    </div>
    <div><dt>"Times cut off"</dt><dd>"{tally.periods.size}"</dd></div>
    <div><dt>"Longest"</dt><dd>{oman_time.hours_text(@longest)}</dd></div>
  </dl>
}

// This is part of a statement, so it's a plain table, which nobody can sort, filter or page.
pub view PeriodTable(periods: List<Span>) {
  <table class="periods">
    <thead><tr><th>"Cut off from"</th><th>"Until"</th><th class="number">"Length"</th></tr></thead>
    <tbody>
      for period in periods key period.start {
        <tr>
          <td>{oman_time.text(period.start)}</td>
          <td>{oman_time.text(period.end)}</td>
          <td class="number">{oman_time.hours_text(period.minutes())}</td>
        </tr>
      }
    </tbody>
  </table>
}
