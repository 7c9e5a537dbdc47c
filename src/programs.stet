// The school's programs, which a coordinator sets up.
import calls { Edit }
import unicode
import server/backend { Staff, Tx, User }
import ../share/program { Kinds, Name }
import ./access
import ./rows { Program }
import ./state { State }

pub data Outline { name: Name, kinds: Kinds }
pub data ListedProgram { key id: Text, outline: Outline }

fn Outline.new(saved: Program) -> Outline { Outline { name: saved.name, kinds: saved.kinds } }

export query list(user: User, db: State) -> List<ListedProgram> {
  access.programs(db, user)
    .map(((id, saved)) => ListedProgram { id, outline: Outline(saved) })
    .sorted_by(listed => unicode.lower(listed.outline.name))
}

export mutation add(_: Staff, edit db: State, edit tx: Tx, outline: Outline) -> Text {
  id = tx.new_id()
  check_names(db, id, outline)
  db.programs.insert(id, Program { name: outline.name, kinds: outline.kinds })
  id
}

export mutation update(_: Staff, edit db: State, id: Text, change: Edit<Outline>) -> Outline {
  saved = db.programs.get(id) else fail calls.not_found()
  outline = change.over(Outline(saved))
  check_names(db, id, outline)
  edited = Program { name: outline.name, kinds: outline.kinds }
  if db.is_program_in_use(id) and not edited.keeps_kinds_of(saved) {
    fail calls.invalid(
      "This program is in use, so a kind of work can't be removed. Set its hours to 0 instead."
    )
  }

  db.programs.put(id, edited)
  outline
}

// People choose programs and kinds of work by name, so no two may look alike.
fn check_names(db: State, id: Str, wanted: Outline) {
  for (other_id, other) in db.programs.all().to_list() {
    if other_id != id and is_same_name(other.name, wanted.name) {
      fail calls.invalid("There's already a program called {other.name}.")
    }
  }

  for kind in wanted.kinds {
    if wanted.kinds.count(other => is_same_name(other.name, kind.name)) > 1 {
      fail calls.invalid("{kind.name} is listed twice.")
    }
  }
}

fn is_same_name(a: Str, b: Str) -> Bool { unicode.name_key(a) == unicode.name_key(b) }
