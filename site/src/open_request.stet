// A request that has no statement, because it's waiting or was declined.
import calls
import router
import widgets/dialog
import ../../share/findings { Overrun }
import ../../share/oman_time
import ../../share/route_dates
import ../../src/requests { Basis, RequestFile }
import ../../src/statements
import ./client_email { ClientEmail }
import ./findings_view { Evidence, TallyStats }
import ./reason_dialog { ReasonDialog }

pub view OpenRequest(id: Text, request: RequestFile, is_officer: Bool) {
  live decision = calls.deciding_on(request.basis_digest)
  live shows_email = is_officer and request.objection is none
  var is_declining = false

  fn issue(basis: Basis) {
    hours = oman_time.hours_text(basis.findings.tally.minutes)
    var detail = "Check that every closure on these days has been recorded. A statement can't be changed once it's issued."
    if not basis.own_closures.is_empty() { detail = "{own_closures_text(basis)} {detail}" }

    if await dialog.confirm("Issue a statement for {hours}?", detail: detail, accept: "Issue it") {
      await Server.statements.issue(id, @decision.seen)
    }
  }

  fn cancel() {
    if await dialog.confirm("Cancel this request?", accept: "Cancel it", decline: "Keep it") {
      await Server.requests.cancel(id)
      router.push("/sites/{request.site_id}")
    }
  }

  <title>"Request for {request.site_name}"</title>
  <header>
    <hgroup>
      <h1>"Request for a statement"</h1>
      <p><a href="/sites/{request.site_id}"><bdi>{request.site_name}</bdi></a></p>
    </hgroup>
    if request.may_cancel {
      <button on.click={await cancel()}>"Cancel the request"</button>
    }
    if request.may_decide {
      <button on.click={@is_declining = true}>"Decline"</button>
      if request.basis is some(basis) and request.day_without_route is none {
        <button class="primary" on.click={await issue(basis)}>"Issue the statement"</button>
      }
    }
  </header>
  <RequestNotice request={request}/>
  if is_officer and request.basis is some(basis) and not basis.own_closures.is_empty() {
    <OwnClosuresWarning basis={basis}/>
  }
  <dl class="facts">
    <div class.whole-row={@shows_email}>
      <dt>"Client"</dt>
      <dd>
        <bdi>{request.client}</bdi>
        if @shows_email { <ClientEmail client_id={request.client_id}/> }
      </dd>
    </div>
    <div><dt>"Days"</dt><dd>{request.period.label()}</dd></div>
    <div><dt>"Requested on"</dt><dd>{oman_time.text(request.made_at)}</dd></div>
    <div class="whole-row"><dt>"Purpose"</dt><dd><bdi>{request.purpose}</bdi></dd></div>
  </dl>
  if request.basis is some(basis) {
    <section>
      <h2>"What the records show now"</h2>
      <TallyStats tally={basis.findings.tally}/>
      <div class="card stack evidence">
        <Evidence found={basis.findings} overrun={basis.overrun}/>
      </div>
    </section>
  }

  if @is_declining {
    <ReasonDialog
      title="Decline this request?"
      detail="Tell the client why. They can ask again."
      accept="Decline it"
      on.accept={await Server.requests.decline(id, value)}
      on.close={@is_declining = false}
    />
  }
}

fn own_closures_text(basis: Basis) -> Text {
  count = basis.own_closures.size.with_noun("closure", "closures")
  beyond = if basis.overrun == Overrun {} {
    ""
  } else {
    ", or in the time cut off just before or after them"
  }

  "This client recorded or corrected {count} on these routes and days{beyond}."
}

view OwnClosuresWarning(basis: Basis) {
  <div class="alert warning own-closures">
    <strong>{own_closures_text(basis)}</strong>
    <ol>
      for closure in basis.own_closures {
        <li>
          <a href="/closures/{closure.id}"><bdi>{closure.crossing}</bdi></a>
          ", {oman_time.text(closure.span.start)} to {oman_time.text(closure.span.end)}"
        </li>
      }
    </ol>
  </div>
}

view RequestNotice(request: RequestFile) {
  if request.day_without_route is some(day) {
    <p class="alert danger">
      "{route_dates.no_route_text(day)} This request can be declined or cancelled, but not issued."
    </p>
  }
  if request.objection is some(objection) {
    <p class="alert danger">
      <span>
        <bdi>{objection.officer}</bdi> " declined this request: “" <bdi>{objection.reason}</bdi> "”"
      </span>
    </p>
  } else if request.basis is none {
    <p class="alert warning">
      "This site's approval has been withdrawn. No statement can be issued until its routes are approved again."
    </p>
  } else if request.basis?.has_unapproved_change == true {
    <p class="alert warning">
      "This site has a change that isn't approved. The hours below go by its approved routes."
    </p>
  } else if request.may_cancel and request.day_without_route is none {
    <p class="alert">"Waiting for an officer to check the records and issue your statement."</p>
  }
}
