// An officer's first screen.
import icons { Icon }
import extra/data_table { Query }
import ../../share/oman_time
import ../../src/closures { LoggedClosure }
import ../../src/crossings
import ../../src/request_lists { ListedRequest }
import ../../src/site_lists { ListedSite }
import ./badges { StandingBadge }
import ./closure_forms { NewClosure }
import ./request_rows { RequestList }

pub view Desk(sites: List<ListedSite>, requests: List<ListedRequest>) {
  live register = Server.crossings.list()
  live latest = Server.closures.list(Query { page_size: 5 })
  var is_recording = false

  <title>"Desk"</title>
  <header>
    <hgroup><h1>"Desk"</h1><p>"What clients are waiting for, oldest first."</p></hgroup>
    <button class="primary" on.click={@is_recording = true}>
      <Icon name={icons.plus}/>"Record a closure"
    </button>
  </header>
  <div class="columns" style.--column-width="22rem">
    <section id="requests">
      <h2>"Statements to issue ({requests.size})"</h2>
      if requests.is_empty() { <p class="empty">"No requests are waiting."</p> }
      <RequestList requests={requests}/>
    </section>
    <section id="routes">
      <h2>"Routes to approve ({sites.size})"</h2>
      if sites.is_empty() { <p class="empty">"No routes are waiting."</p> }
      <ul class="list">
        for site in sites { <WaitingSite site={site}/> }
      </ul>
    </section>
  </div>
  if @latest is some(latest) { <LatestClosures latest={latest.rows}/> }
  if @is_recording {
    <NewClosure register={@register else []} on.close={@is_recording = false}/>
  }
}

view WaitingSite(site: ListedSite) {
  <li>
    <div>
      <a href="/sites/{site.id}"><bdi>{site.name}</bdi> ", " <bdi>{site.place}</bdi></a>
      <small>"Sent by " <bdi>{site.client}</bdi> " on {oman_time.text(site.sent_at)}"</small>
    </div>
  </li>
}

view LatestClosures(latest: List<LoggedClosure>) {
  <section id="closures">
    <header><h2>"Latest closures"</h2><a href="/closures">"See all"</a></header>
    if latest.is_empty() {
      <div class="empty">
        <p>
          "None have been recorded. Begin by " <a href="/crossings">"adding the crossings"</a> "."
        </p>
      </div>
    }
    <ul class="list">
      for closure in latest {
        <li>
          <div>
            <a href="/closures/{closure.id}"><bdi>{closure.crossing}</bdi></a>
            <small>
              "{oman_time.text(closure.span.start)} to {oman_time.text(closure.span.end)}"
            </small>
          </div>
          <StandingBadge standing={closure.standing}/>
          <strong>{oman_time.hours_text(closure.span.minutes())}</strong>
        </li>
      }
    </ul>
  </section>
}
