// Who may see and do what. Queries and mutations get their rows from these functions, and don't
// test the user themselves.
import calls
import server/backend { User }
import server/private_rows
import ../share/hours { Mix }
import ./roles { Role }
import ./rows { Placement, Program }
import ./state { State }

fn has_role(user: User, role: Role) -> Bool { user.role == role.rank() }

// ## Programs
// Everyone who has been given a role may read them.

fn check_has_a_role(user: User) {
  if has_role(user, :newcomer) {
    fail calls.forbidden("The coordinator hasn't given you a role yet.")
  }
}

pub fn programs(db: State, user: User) -> List<(Text, Program)> {
  check_has_a_role(user)
  db.programs.all().to_list()
}

pub fn program_to_post_in(db: State, user: User, id: Str) -> Program {
  if not has_role(user, :employer) {
    fail calls.forbidden("Only an employer can post a placement.")
  }

  db.programs.get(id) else fail calls.not_found()
}

// ## Placements

pub fn is_employer_of(user: User, placement: Placement) -> Bool {
  has_role(user, :employer) and placement.employer_id == user.id
}

// An employer manages their own placements, and a coordinator everyone's.
pub fn managed_placements(db: State, user: User) -> List<(Text, Placement)> {
  if has_role(user, :coordinator) { return db.placements.all().to_list() }
  if not has_role(user, :employer) {
    fail calls.forbidden("This is for employers and coordinators.")
  }

  db.placements.all_with_key(it => it.employer, user.id).to_list()
}

pub fn managed_placement(db: State, user: User, id: Str) -> Placement {
  saved = db.placements.get(id) else fail calls.not_found()
  if not (is_employer_of(user, saved) or has_role(user, :coordinator)) { fail calls.not_found() }
  saved
}

pub fn own_placement(db: State, user: User, id: Str) -> Placement {
  saved = managed_placement(db, user, id)
  if not is_employer_of(user, saved) {
    fail calls.forbidden("Only its employer can edit or reopen a posting.")
  }

  saved
}

// ## Hours
// These rows are private, and main.stet claims that only the two functions here can open them.

pub data Records { credit: Mix }

// All that has been recorded is for the apprentice themselves, and for coordinators.
pub fn records(db: State, user: User, apprentice_id: Str) -> Records {
  claim succeeds == (user.id == apprentice_id or user.role == Role.coordinator.rank())

  if not is_self_or_coordinator(user, apprentice_id) { fail calls.not_found() }
  read_records(db, private_rows.read_as(apprentice_id))
}

// The bare hours, without when or where they were worked.
pub fn recorded_hours(db: State, user: User, apprentice_id: Str) -> List<Mix> {
  if not is_self_or_coordinator(user, apprentice_id) { fail calls.not_found() }
  found = read_records(db, private_rows.read_as(apprentice_id))
  [found.credit]
}

fn is_self_or_coordinator(user: User, apprentice_id: Str) -> Bool {
  user.id == apprentice_id or has_role(user, :coordinator)
}

fn read_records(db: State, reader: private_rows.Reader) -> Records {
  var found = Records { credit: [] }
  if db.credits.get(reader.owner) is some(stored) and stored.read(reader) is some(credit) {
    found.credit = credit.hours
  }

  found
}
