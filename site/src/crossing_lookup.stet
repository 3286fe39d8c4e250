// Looks crossings up in the page's copy of the register.
import text_search
import widgets/combobox
import ../../src/crossings { ListedCrossing }

// A crossing that was added a moment ago may not be in this copy of the register yet.
pub fn crossing_name(register: [ListedCrossing], id: Str) -> Text {
  register.first_where(it => it.id == id)?.details.name else "…"
}

// The crossings that match what has been typed, by their name, wadi or wilayat.
pub fn crossing_options(register: [ListedCrossing], typed: Str) -> List<combobox.Option> {
  matching = register.filter(crossing => {
    details = crossing.details
    text_search.contains("{details.name} {details.wadi} {details.wilayat}", typed)
  })

  matching[..min(matching.size, 100)].map(it => combobox.Option {
    value: it.id,
    label: it.details.name,
  })
}
