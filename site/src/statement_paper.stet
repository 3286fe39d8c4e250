// An issued statement, as it's printed. It draws only what was saved with the statement.
import browser
import icons { Icon }
import ../../share/oman_time
import ../../src/statements { Document }
import ./findings_view { Evidence }

pub view StatementPaper(document: Document) {
  live found = document.findings

  // A statement from before routes had dates has to keep its words.
  live route = if @found.has_dates { "approved route in use" } else { "approved route" }
  var check_address = "/check"

  // Only the browser knows the name that people reach this site by.
  task find_address { @check_address = "{window.origin}/check" }

  <article class="paper light">
    <div class="letterhead">
      <div>
        <p class="issuer"><Icon name={icons.waves}/>"Flood unit"</p>
        <h2>"Statement of hours cut off"</h2>
      </div>
      <p class="serial">{document.number}</p>
    </div>
    <dl class="facts">
      <div><dt>"Client"</dt><dd><bdi>{document.client}</bdi></dd></div>
      <div><dt>{@found.kind.label}</dt><dd><bdi>{@found.site}</bdi></dd></div>
      <div><dt>"Place"</dt><dd><bdi>{@found.place}</bdi></dd></div>
      <div><dt>"Days covered"</dt><dd>{@found.period.label()}</dd></div>
    </dl>
    <p class="verdict">
      if @found.tally.minutes == 0 {
        "The flood unit's records show no time on these days when every {@route} from this site to the main road was blocked."
      } else {
        "On these days, flooded crossings blocked every {@route} from this site to the main road for "
        <strong>{oman_time.hours_text(@found.tally.minutes)}</strong>
        "."
      }
    </p>
    <Evidence found={@found} overrun={document.overrun}/>
    <div>
      <h3>"Purpose, in the client's words"</h3>
      <p><bdi>{document.purpose}</bdi></p>
    </div>
    <p class="small-print">
      "Times are Oman's (UTC+4). A site counts as cut off only while every {@route} has at least one closed crossing, and closures that overlap are counted once. The flood unit confirms the hours, and not their effect on the client's work."
    </p>
    <dl class="facts sign-off">
      <div><dt>"Issued by"</dt><dd><bdi>{document.officer}</bdi></dd></div>
      <div><dt>"Issued on"</dt><dd>{oman_time.text(document.issued_at)}</dd></div>
      <div><dt>"Check code"</dt><dd class="code">{document.code}</dd></div>
    </dl>
    <p class="small-print">
      "Anyone who has the check code can confirm this statement at {@check_address}."
    </p>
  </article>
}
