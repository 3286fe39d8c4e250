// The screens on which a client lists a site and its routes, and changes them.
import editing { Draft }
import icons { Icon }
import router
import widgets/combobox
import ../../share/filing { CrossingIds, Filing, SiteKind, max_routes }
import ../../src/crossings { ListedCrossing }
import ../../src/sites
import ./crossing_lookup { crossing_name, crossing_options }
import ./field { Field }
import ./layout { Shell }

view NewSite() at "/new-site" in Shell {
  live register = await Server.crossings.list()
  var draft = Draft<Filing>.blank().preset((edit new) => { new.routes.add().id.set(0) })

  <title>"Add a site"</title>
  <h1>"Add a site"</h1>
  <form
    class="site-form"
    edits={edit @draft}
    key={1}
    on.submit={
      id = await Server.sites.add(form)
      router.push("/sites/{id}")
    }
  >
    <FilingFields filing={edit @draft} register={@register} on.cancel={router.push("/")}/>
  </form>
}

view SiteEditor(id: Text) at "/sites/{id}/edit" in Shell {
  live register = await Server.crossings.list()
  live site = await Server.sites.one(id)
  var draft = Draft.of(@site.filing)

  <title>"Change {@site.filing.name}"</title>
  <hgroup>
    <h1>"Change " <bdi>{@site.filing.name}</bdi></h1>
    if @site.approval is not none {
      <p>"Your hours go by the approved routes until an officer approves this change."</p>
    }
  </hgroup>
  <form
    class="site-form"
    edits={edit @draft}
    key={id}
    on.submit={
      await Server.sites.update(id, form)
      router.push("/sites/{id}")
    }
  >
    <FilingFields filing={edit @draft} register={@register} on.cancel={router.push("/sites/{id}")}/>
  </form>
}

view FilingFields(edit filing: Draft<Filing>, register: List<ListedCrossing>, on.cancel) {
  fn set_crossings(route_id: Int?, ids: [Text]) {
    i = @filing.routes.find_where(route => route.id.value() == route_id) else return
    @filing.routes[i].crossing_ids.clear()
    for id in ids { @filing.routes[i].crossing_ids.add().set(id) }
  }

  <div class="columns" style.--column-width="11rem">
    <Field label="Site name" value={edit @filing.name} required/>
    <Field label="Village and wilayat" value={edit @filing.place} required/>
    <label>
      "Kind of site"
      <select value={edit @filing.kind}>
        for kind in SiteKind.all { <option value={kind.name}>{kind.label}</option> }
      </select>
    </label>
  </div>
  <hgroup>
    <h2>"Routes to the main road"</h2>
    <p>
      "List every way out, even a long or rough one, with each wadi crossing on it. Your site counts as cut off only while all of them are blocked. If a crossing isn't offered, ask the flood unit to add it."
    </p>
    <p>
      "If a road has gone, give it a last day, and don't remove it, so that it still counts for earlier floods. Give a new road a first day. A route is in use on both of those days, and a blank sets no limit."
    </p>
  </hgroup>
  for i, route in @filing.routes {
    (route_id, number) = (route.id.value(), i + 1)
    <div class="card stack route-card">
      <Field
        label="Name of route {number}"
        value={edit @filing.routes[i].name}
        placeholder="North track"
        required
      />
      <CrossingPicker
        number={number}
        ids={edit @filing.routes[i].crossing_ids}
        register={register}
        on.change={set_crossings(route_id, value)}
      />
      <div class="columns" style.--column-width="11rem">
        <Field
          label="First day of route {number}"
          type="date"
          value={edit @filing.routes[i].dates.first}
        />
        <Field
          label="Last day of route {number}"
          type="date"
          value={edit @filing.routes[i].dates.last}
        />
      </div>
      if @filing.routes.size > 1 {
        <button
          type="button"
          class="ghost icon small"
          aria-label="Remove route {number}"
          on.click={_ = @filing.routes.remove(i)}
        >
          <Icon name={icons.trash}/>
        </button>
      }
    </div>
  }
  if @filing.routes.size < max_routes {
    <div>
      <button type="button" on.click={@filing.routes.add().id.set(1 + Random.below(1 << 50))}>
        <Icon name={icons.plus}/>"Add a route"
      </button>
    </div>
  }
  <footer>
    <button type="button" on.click={on.cancel()}>"Cancel"</button>
    <button class="primary">"Send for approval"</button>
  </footer>
}

view CrossingPicker(
  number: Int,
  edit ids: Draft<CrossingIds>,
  register: List<ListedCrossing>,
  on.change: List<Text>,
) {
  var typed = ""
  live chosen =
    @ids.map(id => combobox.Option { value: id.text(), label: crossing_name(register, id.text()) })

  // Only what's picked is saved, so any text that's left beside it has to stop the form.
  live problem = if @typed.is_blank() {
    none
  } else {
    some("Pick the crossing from the list, or clear the text.")
  }

  <div class="field">
    <label for="crossings-{number}">"Crossings on route {number}"</label>
    <combobox.MultiSelect
      id="crossings-{number}"
      placeholder="Type a name, wadi or wilayat"
      chosen={@chosen}
      options={crossing_options(register, @typed)}
      form-part={edit @ids}
      form-problem={@problem}
      on.search={@typed = value}
      on.change={on.change(value.map(option => option.value))}
    />
    if @chosen.is_empty() {
      <small class="muted">
        "A route with no crossings is always open, so your site would never count as cut off while it's in use."
      </small>
    }
  </div>
}
