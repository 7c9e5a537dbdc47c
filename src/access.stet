// Who may see and do what. Queries and mutations get their rows from these functions, and don't
// test the user themselves.
import calls
import server/backend { User }
import ./roles { Role }
import ./state { Program, State }

// Everyone who has been given a role may read the programs.
pub fn programs(db: State, user: User) -> List<(Text, Program)> {
  if user.role == Role.newcomer.rank() {
    fail calls.forbidden("The coordinator hasn't given you a role yet.")
  }

  db.programs.all().to_list()
}
