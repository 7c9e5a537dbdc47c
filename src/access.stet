// Who may see and do what. Queries and mutations get their rows from these functions, and don't
// test the user themselves.
import calls
import server/backend { User }
import ./roles { Role }
import ./rows { Placement, Program }
import ./state { State }

fn has_role(user: User, role: Role) -> Bool { user.role == role.rank() }

// ## Programs
// Everyone who has been given a role may read them.

fn check_has_a_role(user: User) {
  if has_role(user, :newcomer) {
    fail calls.forbidden("The coordinator hasn't given you a role yet.")
  }
}

pub fn programs(db: State, user: User) -> List<(Text, Program)> {
  check_has_a_role(user)
  db.programs.all().to_list()
}

pub fn program_to_post_in(db: State, user: User, id: Str) -> Program {
  if not has_role(user, :employer) {
    fail calls.forbidden("Only an employer can post a placement.")
  }

  db.programs.get(id) else fail calls.not_found()
}

// ## Placements

pub fn is_employer_of(user: User, placement: Placement) -> Bool {
  has_role(user, :employer) and placement.employer_id == user.id
}

// An employer manages their own placements, and a coordinator everyone's.
pub fn managed_placements(db: State, user: User) -> List<(Text, Placement)> {
  if has_role(user, :coordinator) { return db.placements.all().to_list() }
  if not has_role(user, :employer) {
    fail calls.forbidden("This is for employers and coordinators.")
  }

  db.placements.all_with_key(it => it.employer, user.id).to_list()
}

pub fn managed_placement(db: State, user: User, id: Str) -> Placement {
  saved = db.placements.get(id) else fail calls.not_found()
  if not (is_employer_of(user, saved) or has_role(user, :coordinator)) { fail calls.not_found() }
  saved
}

pub fn own_placement(db: State, user: User, id: Str) -> Placement {
  saved = managed_placement(db, user, id)
  if not is_employer_of(user, saved) {
    fail calls.forbidden("Only its employer can edit or reopen a posting.")
  }

  saved
}
