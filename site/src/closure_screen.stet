// One closure, with every version of it.
import calls
import ../../share/oman_time
import ../../src/account
import ../../src/closures { Version }
import ./badges { StandingBadge }
import ./closure_forms { ClosureEditor }
import ./layout { Shell }
import ./reason_dialog { ReasonDialog }

view ClosureScreen(id: Text) at "/closures/{id}" in Shell {
  live is_officer = await Server.account.is_officer()
  live file = await Server.closures.one(id)
  live closure = @file.logged
  live decision = calls.deciding_on(@file.report)
  var is_correcting = false
  var is_withdrawing = false

  <title>"Closure of {@closure.crossing}"</title>
  <header>
    <hgroup>
      <h1>
        "Closure of "
        <bdi>{@closure.crossing}</bdi> " "
        <StandingBadge standing={@closure.standing}/>
      </h1>
      <p><bdi>{@closure.wadi}</bdi></p>
    </hgroup>
    if @is_officer and @closure.standing is not :withdrawn {
      <button class="ghost" on.click={@is_withdrawing = true}>"Withdraw"</button>
      <button class="primary" on.click={@is_correcting = true}>"Correct"</button>
    }
  </header>
  if @closure.standing is :withdrawn {
    <p class="alert warning">
      "This closure was withdrawn, so it doesn't count toward anyone's hours."
    </p>
  }
  <dl class="stats">
    <div><dt>"Closed"</dt><dd>{oman_time.text(@closure.span.start)}</dd></div>
    <div><dt>"Reopened"</dt><dd>{oman_time.text(@closure.span.end)}</dd></div>
    <div><dt>"Length"</dt><dd>{oman_time.hours_text(@closure.span.minutes())}</dd></div>
  </dl>
  <section>
    <h2>"History"</h2>
    <ol class="list">
      for i, version in @file.versions key i { <VersionRow version={version} is_first={i == 0}/> }
    </ol>
  </section>

  if @is_correcting {
    <ClosureEditor id={id} report={@file.report} on.close={@is_correcting = false}/>
  }
  if @is_withdrawing {
    <ReasonDialog
      title="Withdraw this closure?"
      detail="It will stay on file, but will no longer count. No issued statement changes."
      accept="Withdraw the closure"
      on.accept={await Server.closures.withdraw(id, @decision.seen, value)}
      on.close={@is_withdrawing = false}
    />
  }
}

view VersionRow(version: Version, is_first: Bool) {
  live verb = if is_first {
    "Recorded"
  } else if version.is_withdrawn {
    "Withdrawn"
  } else {
    "Corrected"
  }

  <li>
    <div>
      <strong>"{@verb} by " <bdi>{version.officer}</bdi></strong>
      if not version.is_withdrawn {
        <small>"{oman_time.text(version.span.start)} to {oman_time.text(version.span.end)}"</small>
        if not version.source.is_blank() { <small>"Source: " <bdi>{version.source}</bdi></small> }
      }
      if not is_first { <small>"Reason: " <bdi>{version.reason}</bdi></small> }
    </div>
    <span class="muted">{oman_time.text(oman_time.minute_of(version.at))}</span>
  </li>
}
