import ./cut_off { RouteRecord, Tally }
import ./filing { SiteKind }
import ./oman_time { Minute }
import ./period { Period }
import ./spans { Span }

// What the records say about one site on some days, with all that the answer rests on. It has names
// and no ids, so that it can be saved in a statement and never depend on another row.
pub data Findings {
  site: Text,
  kind: SiteKind,
  place: Text,
  period: Period,
  approved_by: Text,
  approved_at: Minute,
  routes: List<RouteRecord>,  // those in use in the period, with the closures that touch that use
  tally: Tally,
  has_dates: Bool = false,  // Some approved route has dates, though it may not be one of those.

  // It's only false in a statement from before time lines were exact, which has to keep its own.
  has_exact_time_lines: Bool = false,
}

// When the period that runs into some days began, and when the one that runs out of them ended.
// Each is none if there's no such period. A reader sees them as the "before" and "after" lines.
pub data Overrun { from: Minute? = none, until: Minute? = none }

// All the time that a statement speaks of: its days, and its overrun before or after them.
pub fn Overrun.around(self, days: Span) -> Span {
  Span { start: @from else days.start, end: @until else days.end }
}
