// A site's name and details, with its client's buttons.
import calls { Seen }
import router
import widgets/dialog
import ../../src/sites { SiteFile, SiteVersion }
import ./client_email { ClientEmail }

pub view SiteHeader(site: SiteFile, seen: Seen<SiteVersion>, is_officer: Bool, on.request) {
  live named = site.approval?.filing else site.filing

  fn remove() {
    if await dialog.confirm("Remove {@named.name}?", accept: "Remove it", is_destructive: true) {
      await Server.sites.remove(seen)
      router.push("/")
    }
  }

  <title>{@named.name}</title>
  <header>
    <hgroup>
      <h1><bdi>{@named.name}</bdi></h1>
      <p>
        "{@named.kind.label} · " <bdi>{@named.place}</bdi> " · " <bdi>{site.client}</bdi>
        if is_officer { <ClientEmail client_id={site.client_id}/> }
      </p>
    </hgroup>
    if site.may_remove {
      <button class="ghost" on.click={await remove()}>"Remove"</button>
    }
    if site.may_change {
      <a class="button" href="/sites/{site.version.id}/edit">"Change routes"</a>
      if site.approval is not none {
        <button class="primary" on.click={on.request()}>"Request a statement"</button>
      }
    }
  </header>
}
