// A client's latest list, while it waits for an officer or after one has sent it back.
import calls { Seen }
import ../../share/filing { Filing, SiteKind }
import ../../share/oman_time
import ../../src/crossings { ListedCrossing }
import ../../src/sites { SiteFile, SiteVersion }
import ./badges { ReviewBadge }
import ./change_effect { ChangeEffect }
import ./reason_dialog { ReasonDialog }
import ./route_list { RouteList }

pub view UnapprovedRoutes(
  site: SiteFile,
  seen: Seen<SiteVersion>,
  register: List<ListedCrossing>,
  is_officer: Bool,
) {
  var is_sending_back = false

  if site.review is not :approved {
    <FilingCard site={site} register={register}>
      if is_officer and site.review is :waiting and site.approval is not none {
        <ChangeEffect version={site.version}/>
      }
      if site.may_decide and site.review is :waiting {
        <div class="row">
          <button class="primary" on.click={await Server.sites.approve(seen)}>
            "Approve these routes"
          </button>
          <button on.click={@is_sending_back = true}>"Send back"</button>
        </div>
      }
    </FilingCard>
  }

  // This stays open if another officer decides first.
  if @is_sending_back {
    <ReasonDialog
      title="Send these routes back?"
      detail="Tell the client what to change. They can then send the list again."
      accept="Send them back"
      on.accept={await Server.sites.send_back(seen, value)}
      on.close={@is_sending_back = false}
    />
  }
}

view FilingCard(site: SiteFile, register: List<ListedCrossing>, children: view()) {
  <div id="unapproved" class="card stack">
    <hgroup>
      <h2>
        if site.approval is none { "Listed routes " } else { "Changed routes " }
        <ReviewBadge review={site.review}/>
      </h2>
      <p>
        "Sent on {oman_time.text(site.sent_at)}. They don't count until an officer approves them."
      </p>
    </hgroup>
    if site.approval is some(approval) and details(approval.filing) != details(site.filing) {
      <p class="alert">
        <span>
          "The site's details change too, to: "
          <bdi>{site.filing.name}</bdi>
          " · {site.filing.kind.label} · "
          <bdi>{site.filing.place}</bdi>
        </span>
      </p>
    }
    <RouteList filing={site.filing} register={register}/>
    children()
  </div>
}

fn details(filing: Filing) -> (Text, SiteKind, Text) { (filing.name, filing.kind, filing.place) }
