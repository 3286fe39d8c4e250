// The flood unit's register of crossings. Everyone who is signed in reads it, and officers keep it.
import calls { Edit }
import fields
import unicode
import server/backend { Staff, Tx, User }
import ../share/wording { Name }
import ./state { Crossing, State }

pub data Details { name: Name, wadi: Name, wilayat: Name }
pub data ListedCrossing { key id: Text, details: Details }

pub ListedCrossing is fields.Fields
pub Details is fields.Fields

fn Details.new(saved: Crossing) -> Details {
  Details { name: saved.name, wadi: saved.wadi, wilayat: saved.wilayat }
}

fn Details.to_save(self) -> Crossing { Crossing { name: @name, wadi: @wadi, wilayat: @wilayat } }

// Gives them in order of name.
export query list(_user: User, db: State) -> List<ListedCrossing> {
  by_name = db.crossings.all_by(it => it.name).to_list()
  by_name.map(((id, saved)) => ListedCrossing { id, details: Details(saved) })
}

export mutation add(_: Staff, edit db: State, edit tx: Tx, details: Details) -> Text {
  id = tx.new_id()
  check_name_is_free(db, id, details.name)
  db.crossings.insert(id, details.to_save())
  id
}

export mutation update(_: Staff, edit db: State, id: Text, change: Edit<Details>) -> Details {
  details = change.over(Details(find(db, id)))
  check_name_is_free(db, id, details.name)
  db.crossings.put(id, details.to_save())
  details
}

pub fn find(db: State, id: Str) -> Crossing {
  db.crossings.get(id) else fail calls.not_found("That crossing isn't in the register.")
}

// Clients pick crossings by name, so two with the same one would be mixed up.
fn check_name_is_free(db: State, id: Str, name: Str) {
  (holder_id, _) = db.crossings.find(it => it.name, unicode.name_key(name)) else return
  if holder_id != id {
    fail calls.invalid("There's already a crossing with that name.", field: "name")
  }
}
