// The register of crossings, which officers add to and edit.
import editing { Draft }
import icons { Icon }
import extra/data_table
import widgets/dialog
import ../../src/account
import ../../src/crossings { Details, ListedCrossing }
import ./field { Field }
import ./layout { Shell }

view CrossingsScreen() at "/crossings" in Shell {
  live is_officer = await Server.account.is_officer()
  live register = await Server.crossings.list()
  live columns = [
    data_table.column("details.name", "Crossing"),
    data_table.column("details.wadi", "Wadi"),
    data_table.column("details.wilayat", "Wilayat", filter: true),
    data_table.actions_column("Actions", width: 80),
  ]
  live table = data_table.table(@register, crossing => crossing.id, @columns)
  var is_adding = false
  var editing_id: Text? = none

  <title>"Crossings"</title>
  <header>
    <hgroup>
      <h1>"Crossings"</h1>
      <p>
        "The places where a road runs through a wadi."
        if not @is_officer { " If one is missing, ask the flood unit to add it." }
      </p>
    </hgroup>
    if @is_officer {
      <button class="primary" on.click={@is_adding = true}>
        <Icon name={icons.plus}/>"Add a crossing"
      </button>
    }
  </header>
  <data_table.DataTable table={@table} label="Crossings" empty="No crossings have been added yet.">
    view cell(crossing, field) {
      if field != "actions" {
        <bdi>{@table.cell_text(crossing, field)}</bdi>
      } else if @is_officer {
        <button
          class="ghost small"
          aria-label="Edit {crossing.details.name}"
          on.click={@editing_id = crossing.id}
        >
          "Edit"
        </button>
      }
    }
  </data_table.DataTable>

  if @is_adding { <NewCrossing on.close={@is_adding = false}/> }
  if @register.first_where(it => it.id == @editing_id) is some(crossing) {
    <CrossingEditor crossing={crossing} on.close={@editing_id = none}/>
  }
}

view NewCrossing(on.close) {
  var draft = Draft<Details>.blank()

  <dialog.Dialog aria-label="New crossing" on.close={on.close()}>
    <form
      edits={edit @draft}
      key={1}
      on.submit={
        _ = await Server.crossings.add(form)
        await on.close()
      }
    >
      <h2>"New crossing"</h2>
      <CrossingFields details={edit @draft} on.cancel={on.close()}/>
    </form>
  </dialog.Dialog>
}

view CrossingEditor(crossing: ListedCrossing, on.close) {
  var draft = Draft.of(crossing.details)

  <dialog.Dialog aria-label="Edit a crossing" on.close={on.close()}>
    <form
      edits={edit @draft}
      key={crossing.id}
      on.submit={
        await Server.crossings.update(crossing.id, form)
        await on.close()
      }
    >
      <h2>"Edit a crossing"</h2>
      <p class="muted">"Statements that were already issued keep the old wording."</p>
      <CrossingFields details={edit @draft} on.cancel={on.close()}/>
    </form>
  </dialog.Dialog>
}

view CrossingFields(edit details: Draft<Details>, on.cancel) {
  <Field label="Name" value={edit @details.name} placeholder="Al Hoqain ford" required/>
  <Field label="Wadi" value={edit @details.wadi} placeholder="Wadi Al Hoqain" required/>
  <Field label="Wilayat" value={edit @details.wilayat} placeholder="Rustaq" required/>
  <footer>
    <button type="button" on.click={on.cancel()}>"Cancel"</button>
    <button class="primary">"Save"</button>
  </footer>
}
