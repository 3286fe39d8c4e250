// The lists of sites. A client gets their own, and an officer gets everyone's.
import fields
import server/backend { Now, User }
import ../share/cut_off { Tally }
import ../share/filing { SiteKind }
import ../share/oman_time { Minute }
import ./access { Opened }
import ./account
import ./hours { Range }
import ./records
import ./sites { Review }
import ./state { Site, State }

pub data ListedSite {
  key id: Text,
  name: Text,
  kind: SiteKind,
  place: Text,
  client: Text,
  route_count: Int,
  review: Review,
  sent_at: Minute,
}

pub ListedSite is fields.Fields

// `past_year` is none unless the site has approved routes.
pub data OwnSite { site: ListedSite, past_year: Tally? }

export query all(user: User, db: State) -> List<ListedSite> {
  claim succeeds and every id: Text {
    (any site in result { site.id == id }) == access.may_read(user, db.sites.row(id))
  }

  access.sites(db, access.reading(user)).map(site => listed(db, site))
}

// Gives the one that has waited longest first.
export query waiting(user: User, db: State) -> List<ListedSite> {
  unreviewed = access.sites(db, access.reading(user)).filter(site => site.row.review() is :waiting)
  unreviewed.map(site => listed(db, site)).sorted_by(site => site.sent_at)
}

export query mine(user: User, db: State, now: Now) -> List<OwnSite> {
  claim succeeds and every id: Text {
    (any own in result { own.site.id == id }) == (db.sites.row(id)?.owner == user.id)
  }

  // A list that's still waiting counts for nothing.
  claim succeeds and every own in result {
    db.saved_site(own.site.id) is some(site)
      and if site.approval is some(approval) {
        own.past_year == records.findings(db, approval, Range.past_year.up_to(now)).tally
      } else {
        own.past_year is none
      }
  }

  period = Range.past_year.up_to(now)
  access.own_sites(db, access.reading(user)).map(site => OwnSite {
    site: listed(db, site),
    past_year: site.row.approval.map(approval => records.findings(db, approval, period).tally),
  })
}

fn listed(db: State, site: Opened<Site>) -> ListedSite {
  filing = site.row.on_record()
  ListedSite {
    id: site.id,
    name: filing.name,
    kind: filing.kind,
    place: filing.place,
    client: account.name_of(db, site.owner_id),
    route_count: filing.routes.size,
    review: site.row.review(),
    sent_at: oman_time.minute_of(site.row.sent_at),
  }
}
