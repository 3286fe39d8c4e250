// One site: where its routes stand, and what its client or an officer can do about them.
import calls
import ../../share/period { Period }
import ../../src/account
import ../../src/crossings
import ../../src/hours { Range }
import ../../src/request_lists
import ../../src/sites
import ./approved_routes { ApprovedRoutes }
import ./layout { Shell }
import ./request_form { RequestDialog }
import ./request_rows { RequestList }
import ./site_header { SiteHeader }
import ./site_hours { SiteHours }
import ./site_objections { Objections }
import ./unapproved_routes { UnapprovedRoutes }

view SiteScreen(id: Text, edit range: Range = :past_year) at "/sites/{id}" in Shell {
  live is_officer = await Server.account.is_officer()
  live register = await Server.crossings.list()
  live site = await Server.sites.one(id)
  live found = await Server.hours.of_site(id, @range)
  live requests = await Server.request_lists.of_site(id)

  // The parts share this, so a change to the site stops someone once, whichever button they press.
  live decision = calls.deciding_on(@site.version)
  var is_requesting = false
  var suggested_days: Period? = none

  fn start_request(days: Period?) { (@is_requesting, @suggested_days) = (true, days) }

  <SiteHeader
    site={@site}
    seen={@decision.seen}
    is_officer={@is_officer}
    on.request={start_request(none)}
  />
  if not @site.objections.is_empty() { <Objections objections={@site.objections}/> }
  <UnapprovedRoutes
    site={@site}
    seen={@decision.seen}
    register={@register}
    is_officer={@is_officer}
  />
  if @found is some(found) {
    <SiteHours
      found={found}
      range={edit @range}
      may_request={@site.may_change}
      on.request={start_request(value)}
    />
  }
  if not @requests.is_empty() {
    <section><h2>"Statements"</h2><RequestList requests={@requests}/></section>
  }
  <ApprovedRoutes site={@site} seen={@decision.seen} register={@register}/>

  if @is_requesting {
    <RequestDialog site_id={id} suggested={@suggested_days} on.close={@is_requesting = false}/>
  }
}
