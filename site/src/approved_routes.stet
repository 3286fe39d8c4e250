// The list that a site's hours go by, if it has one. An officer can withdraw its approval.
import calls { Seen }
import ../../share/oman_time
import ../../src/crossings { ListedCrossing }
import ../../src/sites { SiteFile, SiteVersion }
import ./reason_dialog { ReasonDialog }
import ./route_list { RouteList }

pub view ApprovedRoutes(site: SiteFile, seen: Seen<SiteVersion>, register: List<ListedCrossing>) {
  var is_withdrawing = false

  if site.approval is some(approval) {
    <section id="approved">
      <header>
        <hgroup>
          <h2>"Approved routes"</h2>
          <p>"Approved by " <bdi>{approval.officer}</bdi> " on {oman_time.text(approval.at)}"</p>
        </hgroup>
        if site.may_decide {
          <button class="ghost" on.click={@is_withdrawing = true}>"Withdraw approval"</button>
        }
      </header>
      <RouteList filing={approval.filing} register={register}/>
    </section>
  }

  // This stays open if another officer decides first.
  if @is_withdrawing {
    <ReasonDialog
      title="Withdraw this approval?"
      detail="The site will get no new statements until its routes are approved again. Those already issued don't change."
      accept="Withdraw it"
      on.accept={await Server.sites.withdraw_approval(seen, value)}
      on.close={@is_withdrawing = false}
    />
  }
}
