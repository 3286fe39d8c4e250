// Where a buyer or an employer confirms a statement that they've been handed.
import ../../share/oman_time
import ../../src/confirming { Confirmation }
import ./field { Field }
import ./findings_view { OverrunSentences, PeriodTable }
import ./layout { Lobby }
import ./statement_warnings { CheckPageWarnings }

view CheckScreen() at "/check" in Lobby {
  var confirmed: Confirmation? = none

  <title>"Check a statement"</title>
  <hgroup>
    <h1>"Check a statement"</h1>
    <p>"Enter the check code from the foot of a statement, to see what the flood unit issued."</p>
  </hgroup>
  <form
    on.submit={
      @confirmed = none
      @confirmed = await Server.confirming.by_code(form)
    }
  >
    <Field
      label="Check code"
      name="code"
      placeholder="XXXX-XXXX-XXXX-XXXX"
      autocomplete="off"
      data-never-store=""
      required
    />
    <div><button class="primary">"Check"</button></div>
  </form>
  <div role="status">
    if @confirmed is some(confirmed) { <Confirmed statement={confirmed}/> }
  </div>
}

view Confirmed(statement: Confirmation) {
  <div class="card stack">
    <p class="alert success">
      "The flood unit issued statement {statement.number} on {oman_time.text(statement.issued_at)}."
    </p>
    <CheckPageWarnings warnings={statement.warnings} total={statement.tally.minutes}/>
    <dl class="facts">
      <div><dt>"Client"</dt><dd><bdi>{statement.client}</bdi></dd></div>
      <div>
        <dt>"Site"</dt><dd><bdi>{statement.site}</bdi> ", " <bdi>{statement.place}</bdi></dd>
      </div>
      <div><dt>"Days covered"</dt><dd>{statement.period.label()}</dd></div>
      <div>
        <dt>"Time with no road out"</dt><dd>{oman_time.hours_text(statement.tally.minutes)}</dd>
      </div>
    </dl>
    if not statement.tally.periods.is_empty() { <PeriodTable periods={statement.tally.periods}/> }
    <OverrunSentences overrun={statement.overrun}/>
  </div>
}
