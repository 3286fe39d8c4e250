// The flood unit's register of crossings. Everyone who is signed in reads it, and officers keep it.
import calls { Edit }
import fields
import unicode
import server/backend { Staff, Tx, User }
import ../share/wording { Name }
import ./state { Crossing, State }

pub data Details { name: Name, wadi: Name, wilayat: Name }
pub data ListedCrossing { key id: Text, details: Details }

pub ListedCrossing is fields.Fields
pub Details is fields.Fields

fn Details.new(saved: Crossing) -> Details {
  Details { name: saved.name, wadi: saved.wadi, wilayat: saved.wilayat }
}

fn Details.to_save(self) -> Crossing { Crossing { name: @name, wadi: @wadi, wilayat: @wilayat } }

// Gives them in order of name.
export query list(_user: User, db: State) -> List<ListedCrossing> {
  by_name = db.crossings.all_by(it => it.name).to_list()
  by_name.map(((id, saved)) => ListedCrossing { id, details: Details(saved) })
}

export mutation add(_: Staff, edit db: State, edit tx: Tx, details: Details) -> Text {
  id = tx.new_id()
  check_name_is_free(db, id, details.name)
  db.crossings.insert(id, details.to_save())
  id
}

export mutation update(_: Staff, edit db: State, id: Text, change: Edit<Details>) -> Details {
  saved = find(db, id)
  details = change.over(Details(saved))
  if details.name != saved.name { check_name_is_free(db, id, details.name) }
  db.crossings.put(id, details.to_save())
  details
}

pub fn find(db: State, id: Str) -> Crossing {
  db.crossings.get(id) else fail calls.not_found("That crossing isn't in the register.")
}

// Crossings are picked by name, so two that read the same would be mixed up.
fn check_name_is_free(db: State, id: Str, name: Str) {
  wanted = as_it_reads(name)
  for row in db.crossings.all() {
    if row.key() != id and as_it_reads(row.value().name) == wanted {
      fail calls.invalid("There's already a crossing with that name.", field: "name")
    }
  }
}

// Leaves out what a reader can't see or wouldn't notice, such as a direction mark, a second space
// or a capital.
fn as_it_reads(name: Str) -> Text {
  drawn = unicode.split_where(name, unicode.is_default_ignorable).join("")
  unicode.name_key(unicode.words(drawn).join(" "))
}
