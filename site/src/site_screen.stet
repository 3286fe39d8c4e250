// One site: where its routes stand, and what its client or an officer can do about them.
import calls
import router
import widgets/dialog
import ../../share/filing { Filing, SiteKind }
import ../../share/oman_time
import ../../share/period { Period }
import ../../src/account
import ../../src/crossings { ListedCrossing }
import ../../src/hours { Range }
import ../../src/request_lists
import ../../src/sites { Review, ShownObjection, SiteFile }
import ./change_effect { ChangeEffect }
import ./client_email { ClientEmail }
import ./layout { Shell }
import ./reason_dialog { ReasonDialog }
import ./request_form { RequestDialog }
import ./request_rows { RequestList }
import ./route_list { RouteList }
import ./site_hours { SiteHours }

view SiteScreen(id: Text, edit range: Range = :past_year) at "/sites/{id}" in Shell {
  live is_officer = await Server.account.is_officer()
  live register = await Server.crossings.list()
  live site = await Server.sites.one(id)
  live found = await Server.hours.of_site(id, @range)
  live requests = await Server.request_lists.of_site(id)
  live named = @site.approval?.filing else @site.filing
  live decision = calls.deciding_on(@site.version)
  var is_sending_back = false
  var is_withdrawing = false
  var is_requesting = false
  var suggested_days: Period? = none

  fn start_request(days: Period?) { (@is_requesting, @suggested_days) = (true, days) }

  fn remove() {
    if await dialog.confirm("Remove {@named.name}?", accept: "Remove it", is_destructive: true) {
      await Server.sites.remove(@decision.seen)
      router.push("/")
    }
  }

  <title>{@named.name}</title>
  <header>
    <hgroup>
      <h1><bdi>{@named.name}</bdi></h1>
      <p>
        "{@named.kind.label} · " <bdi>{@named.place}</bdi> " · " <bdi>{@site.client}</bdi>
        if @is_officer { <ClientEmail client_id={@site.client_id}/> }
      </p>
    </hgroup>
    if @site.may_remove {
      <button class="ghost" on.click={await remove()}>"Remove"</button>
    }
    if @site.may_change {
      <a class="button" href="/sites/{id}/edit">"Change routes"</a>
      if @site.approval is not none {
        <button class="primary" on.click={start_request(none)}>"Request a statement"</button>
      }
    }
  </header>

  if not @site.objections.is_empty() { <Objections objections={@site.objections}/> }
  if @site.review is not :approved {
    <UnapprovedFiling site={@site} register={@register}>
      if @is_officer and @site.review is :waiting and @site.approval is not none {
        <ChangeEffect version={@site.version}/>
      }
      if @site.may_decide and @site.review is :waiting {
        <div class="row">
          <button class="primary" on.click={await Server.sites.approve(@decision.seen)}>
            "Approve these routes"
          </button>
          <button on.click={@is_sending_back = true}>"Send back"</button>
        </div>
      }
    </UnapprovedFiling>
  }
  if @found is some(found) {
    <SiteHours
      found={found}
      range={edit @range}
      may_request={@site.may_change}
      on.request={start_request(value)}
    />
  }
  if not @requests.is_empty() {
    <section><h2>"Statements"</h2><RequestList requests={@requests}/></section>
  }
  if @site.approval is some(approval) {
    <section id="approved">
      <header>
        <hgroup>
          <h2>"Approved routes"</h2>
          <p>"Approved by " <bdi>{approval.officer}</bdi> " on {oman_time.text(approval.at)}"</p>
        </hgroup>
        if @site.may_decide {
          <button class="ghost" on.click={@is_withdrawing = true}>"Withdraw approval"</button>
        }
      </header>
      <RouteList filing={approval.filing} register={@register}/>
    </section>
  }

  if @is_requesting {
    <RequestDialog site_id={id} suggested={@suggested_days} on.close={@is_requesting = false}/>
  }
  if @is_sending_back {
    <ReasonDialog
      title="Send these routes back?"
      detail="Tell the client what to change. They can then send the list again."
      accept="Send them back"
      on.accept={await Server.sites.send_back(@decision.seen, value)}
      on.close={@is_sending_back = false}
    />
  }
  if @is_withdrawing {
    <ReasonDialog
      title="Withdraw this approval?"
      detail="The site will get no new statements until its routes are approved again. Those already issued don't change."
      accept="Withdraw it"
      on.accept={await Server.sites.withdraw_approval(@decision.seen, value)}
      on.close={@is_withdrawing = false}
    />
  }
}

// These aren't part of the unapproved list, since a client can go back to the approved one.
view Objections(objections: List<ShownObjection>) {
  <div id="objections" class="alert warning">
    <strong>"Why an approval was withdrawn, or a list was sent back"</strong>
    <ol>
      for i, objection in objections key i {
        <li>
          <bdi>{objection.officer}</bdi>
          " wrote on {oman_time.text(objection.at)}: “"
          <bdi>{objection.reason}</bdi>
          "”"
        </li>
      }
    </ol>
  </div>
}

// The client's latest list, while it waits for an officer or after one has sent it back.
view UnapprovedFiling(site: SiteFile, register: List<ListedCrossing>, children: view()) {
  <div id="unapproved" class="card stack">
    <hgroup>
      <h2>
        if site.approval is none { "Listed routes " } else { "Changed routes " }
        <ReviewBadge review={site.review}/>
      </h2>
      <p>
        "Sent on {oman_time.text(site.sent_at)}. They don't count until an officer approves them."
      </p>
    </hgroup>
    if site.approval is some(approval) and details(approval.filing) != details(site.filing) {
      <p class="alert">
        <span>
          "The site's details change too, to: "
          <bdi>{site.filing.name}</bdi>
          " · {site.filing.kind.label} · "
          <bdi>{site.filing.place}</bdi>
        </span>
      </p>
    }
    <RouteList filing={site.filing} register={register}/>
    children()
  </div>
}

fn details(filing: Filing) -> (Text, SiteKind, Text) { (filing.name, filing.kind, filing.place) }

pub view ReviewBadge(review: Review) {
  match review {
    :waiting => <span class="badge warning">"Waiting for approval"</span>
    :approved => <span class="badge success">"Approved"</span>
    :sent_back => <span class="badge danger">"Sent back"</span>
  }
}
