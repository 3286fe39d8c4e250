// A site's hours as the records stand now. Unlike a statement's, these follow every correction.
import time
import server/backend { Now, User }
import ../share/findings { Findings }
import ../share/oman_time
import ../share/period { Period }
import ./access
import ./records
import ./state { State }

pub type Range = past_month | past_year | all_records

// Gives none if the site has no approved routes.
export query of_site(user: User, db: State, now: Now, id: Text, range: Range) -> Findings? {
  claim if succeeds {
    db.saved_site(id) is some(site)
      and if site.approval is some(approved) {
        result == records.findings(db, approved, range.up_to(now))
      } else {
        result is none
      }
  }

  approval = try access.site(db, access.reading(user), id).row.approval
  records.findings(db, approval, range.up_to(now))
}

// For a request that's being filled in. Gives none until there are days to count.
export query between(
  user: User,
  db: State,
  id: Text,
  first: time.Date?,
  last: time.Date?,
) -> Findings? {
  claim if succeeds {
    if first is some(from) and last is some(to) and from <= to {
      records.are_by_approved_routes(db, id, Period { first: from, last: to }, result)
    } else {
      result is none
    }
  }

  approval = try access.site(db, access.reading(user), id).row.approval
  records.findings(db, approval, try period.between(try first, try last))
}

pub fn Range.up_to(self, now: Moment) -> Period {
  today = oman_time.today(now)
  first = match self {
    :past_month => today.plus_days(-29)
    :past_year => today.plus_months(-12)?.plus_days(1)
    :all_records => some(oman_time.first_day)
  }

  Period { first: first else panic("today is long after the year 0"), last: today }
}
