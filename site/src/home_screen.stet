// The first screen. A client gets their sites, and an officer gets what's waiting for a decision.
import icons { Icon }
import extra/data_table { Query }
import ../../share/oman_time
import ../../share/period
import ../../src/account
import ../../src/request_lists
import ../../src/site_lists { OwnSite }
import ./badges { ReviewBadge }
import ./desk { Desk }
import ./layout { Shell }
import ./request_rows { RequestList }
import ./steps { Steps }

view Home() at "/" in Shell {
  live is_officer = await Server.account.is_officer()
  live own_sites = await Server.site_lists.mine()
  live waiting_sites = await Server.site_lists.waiting()
  live waiting_requests = await Server.request_lists.waiting()
  live latest = await Server.request_lists.all(Query { page_size: 5 })

  if @is_officer {
    <Desk sites={@waiting_sites} requests={@waiting_requests}/>
  } else {
    <OwnSites sites={@own_sites}/>
    if not @latest.rows.is_empty() {
      <section>
        <header><h2>"Latest statements"</h2><a href="/statements">"See all"</a></header>
        <RequestList requests={@latest.rows}/>
      </section>
    }
  }
}

view OwnSites(sites: List<OwnSite>) {
  <title>"My sites"</title>
  <header>
    <h1>"My sites"</h1>
    <a class="button primary" href="/new-site"><Icon name={icons.plus}/>"Add a site"</a>
  </header>
  if sites.is_empty() {
    <div class="card stack">
      <h2>"Start by adding your farm or work site"</h2>
      <Steps/>
    </div>
  }
  <div class="site-cards">
    for own in sites key own.site.id { <SiteCard own={own}/> }
  </div>
}

view SiteCard(own: OwnSite) {
  live site = own.site

  <a class="card site-card" href="/sites/{@site.id}" aria-label={@site.name}>
    <div>
      <h2><bdi>{@site.name}</bdi></h2>
      <p class="muted">"{@site.kind.label} · " <bdi>{@site.place}</bdi></p>
    </div>
    if own.past_year is some(tally) {
      <div>
        <p class="figure" class.cut-off-total={tally.minutes > 0}>
          {oman_time.hours_text(tally.minutes)}
        </p>
        <p class="muted">"cut off in the past 12 months"</p>
        if tally.periods.last() is some(last) {
          <p class="muted">"Last on {period.days_of(last).label()}"</p>
        }
      </div>
    } else {
      <p class="muted">"Its hours will show here once its routes are approved."</p>
    }
    <div class="row">
      <ReviewBadge review={@site.review}/>
      <span class="muted">{@site.route_count.with_noun("route", "routes")}</span>
    </div>
  </a>
}
