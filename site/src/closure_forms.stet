// The dialogs in which an officer records a closure, and corrects one.
import editing { Draft }
import widgets/combobox
import widgets/dialog
import widgets/toasts
import ../../share/oman_time
import ../../src/closures { Report }
import ../../src/crossings { ListedCrossing }
import ./crossing_lookup { crossing_options }
import ./field { Field }

pub view NewClosure(register: List<ListedCrossing>, on.close) {
  var draft = Draft<Report>.blank()
  var typed = ""

  <dialog.Dialog aria-label="New closure" on.close={on.close()}>
    <form
      edits={edit @draft}
      key={1}
      on.submit={
        _ = await Server.closures.record(form)
        toasts.show("The closure has been recorded.", kind: :success)
        await on.close()
      }
    >
      <h2>"New closure"</h2>
      <div class="field">
        <label for="crossing">"Crossing"</label>
        <combobox.SearchableSelect
          id="crossing"
          name="crossing_id"
          options={crossing_options(register, @typed)}
          on.search={@typed = value}
          placeholder="Type its name, wadi or wilayat"
          required
        />
      </div>
      <ReportFields report={edit @draft}/>
      <footer>
        <button type="button" on.click={on.close()}>"Cancel"</button>
        <button class="primary">"Record"</button>
      </footer>
    </form>
  </dialog.Dialog>
}

pub view ClosureEditor(id: Text, report: Report, on.close) {
  var draft = Draft.of(report)

  <dialog.Dialog aria-label="Correct this closure" on.close={on.close()}>
    <form
      edits={edit @draft}
      key={id}
      on.submit={
        await Server.closures.correct(id, form)
        await on.close()
      }
    >
      <h2>"Correct this closure"</h2>
      <p class="muted">"The old version stays on file, and no issued statement changes."</p>
      <ReportFields report={edit @draft}/>
      <Field label="Reason for the correction" name="reason" required/>
      <footer>
        <button type="button" on.click={on.close()}>"Cancel"</button>
        <button class="primary">"Save"</button>
      </footer>
    </form>
  </dialog.Dialog>
}

// It shows how long the closure comes to, since a wrong day is easier to notice that way.
view ReportFields(edit report: Draft<Report>) {
  live minutes = if (@report.closed.value(), @report.reopened.value())
      is (some(closed), some(reopened)) {
    oman_time.from_local(reopened) - oman_time.from_local(closed)
  } else {
    0
  }

  <div class="columns" style.--column-width="14rem">
    <Field label="Closed at" type="datetime-local" value={edit @report.closed} required/>
    <Field label="Reopened at" type="datetime-local" value={edit @report.reopened} required/>
  </div>
  <p class="muted" role="status">
    "Times are Oman's."
    if @minutes > 0 {
      " That's " <strong>{oman_time.hours_text(@minutes)}</strong> " closed."
    }
  </p>
  <div>
    <label>
      "Source (optional)"
      <input value={edit @report.source} placeholder="Police patrol, gauge reading…"/>
      <small>"Clients can read this."</small>
    </label>
  </div>
}
