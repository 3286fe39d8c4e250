// The dialog in which a client requests a statement. It shows the hours as they choose the days.
import editing { Draft }
import router
import widgets/dialog
import ../../share/findings { Findings }
import ../../share/oman_time
import ../../share/period { Period }
import ../../share/route_dates
import ../../src/hours
import ../../src/requests { Wanted }
import ./field { Field }

pub view RequestDialog(site_id: Text, suggested: Period?, on.close) {
  var draft = Draft<Wanted>.blank().preset((edit new) => {
    if suggested is some(days) {
      new.first.set(days.first)
      new.last.set(days.last)
    }
  })

  live preview = Server.hours.between(site_id, @draft.first.value(), @draft.last.value())

  <dialog.Dialog aria-label="New request" on.close={on.close()}>
    <form
      edits={edit @draft}
      key={site_id}
      on.submit={
        id = await Server.requests.make(site_id, form)
        router.push("/statements/{id}")
      }
    >
      <h2>"New request"</h2>
      <div class="columns" style.--column-width="9rem">
        <Field label="First day" type="date" value={edit @draft.first} required/>
        <Field label="Last day" type="date" value={edit @draft.last} required/>
      </div>
      <p class="alert" role="status">{preview_text(@preview else none)}</p>
      <div>
        <label>
          "What is it for?"
          <textarea
            value={edit @draft.purpose}
            placeholder="Two milk deliveries that we missed"
            required
          ></textarea>
          <small>"This is printed on the statement, as your words."</small>
        </label>
      </div>
      <footer>
        <button type="button" on.click={on.close()}>"Cancel"</button>
        <button class="primary">"Send the request"</button>
      </footer>
    </form>
  </dialog.Dialog>
}

fn preview_text(preview: Findings?) -> Text {
  found = preview else return "Choose the days to see their hours."
  if route_dates.first_unused_day(found.routes.map(it => it.dates), found.period) is some(day) {
    return route_dates.no_route_text(day)
  }

  minutes = found.tally.minutes
  if minutes > 0 {
    return "The records show {oman_time.hours_text(minutes)} cut off on those days."
  }

  "The records show no hours cut off on those days. Closures are recorded after a flood, so they may not all be in yet."
}
