// How an issued statement's warnings read, in each place that shows them. The server says which
// there are. In each view, `total` is the statement's own minutes.
import ../../share/oman_time
import ../../src/warnings { Warning }

// These are above the statement, on its screen and on paper, and never in it.
pub view PrintedWarnings(warnings: List<Warning>, total: Int) {
  if warnings.is_empty() { return }
  <div class="later-warnings stack">
    <h2 class="print-only">"Since this statement was issued"</h2>
    for i, warning in warnings key i {
      <p class="alert" class.warning={warning is not :routes}>{sentence(warning, total)}</p>
    }
  </div>
}

pub view CheckPageWarnings(warnings: List<Warning>, total: Int) {
  for i, warning in warnings key i { <p class="alert warning">{sentence(warning, total)}</p> }
}

pub view WarningMarks(warnings: List<Warning>) {
  for i, warning in warnings key i {
    match warning {
      :closures(_) => <span class="badge">"Log corrected since"</span>
      :routes => {}  // A list isn't sent this one.
      :overrun => <span class="badge">"Time before or after changed"</span>
    }
  }
}

fn sentence(warning: Warning, total: Int) -> Text {
  match warning {
    :closures(some(new_total)) => {
      given = if new_total == total {
        "other times for these days, with the same total"
      } else {
        "{oman_time.hours_text(new_total)} for these days"
      }

      "The closures have been corrected since this was issued, and now give {given}. This statement doesn't change, but a new one can be requested."
    }
    :closures(none) => "The closures have been corrected since, and no longer give these periods. Ask the client for a new statement."
    :routes => "The routes in this statement are no longer the site's approved routes."
    :overrun => "The records have changed since this was issued, and no longer give the time that it shows before or after its days."
  }
}
