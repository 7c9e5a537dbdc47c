// What coordinators do to other people's accounts, including each other's. Nobody can change their
// own, so a coordinator is always left.
//
// Nothing here sets a password or an address, since whoever can do that can sign in as anyone, and
// read what's private to them. People choose their own passwords, by a link that's mailed to them.
import calls { Edit }
import fields
import server/backend { After, Staff, Tx }
import server/members
import server/password_reset
import ../share/program { Name }
import ../share/weeks { Week }
import ./account
import ./account_mail
import ./placements
import ./roles
import ./roles { Role }
import ./rows { Enrollment }
import ./state { database, State }

// If the role went to whoever joined first, a stranger could take over a new server. If no
// coordinator can sign in, a new ADMIN_EMAIL adds another, who can then disable the old ones.
pub fn add_first_coordinator() {
  members.add_admin_from_env_with(
    "ADMIN_EMAIL",
    "ADMIN_PASSWORD",
    database,
    Role.coordinator.rank(),
    (draft, admin) => { draft.state.names.insert(admin.id, "Coordinator") },
  )
}

// `program_id` only matters for an apprentice, who has to have one.
pub data Position { role: Role, program_id: Text? = none }

pub type AccountStatus = active | invited | disabled

pub data Person {
  key id: Text,
  name: Text,
  email: Text,
  position: Position,
  status: AccountStatus,
  may_change: Bool,
}

pub Person is fields.Fields

fn position_of(db: State, member: members.Member) -> Position {
  Position {
    role: roles.with_rank(member.role),
    program_id: db.enrollments.get(member.id)?.program_id,
  }
}

export query list(staff: Staff) -> List<Person> {
  db = database.state()
  database.members().list().items.map(member => Person {
    id: member.id,
    name: account.name_of(db, member.id),
    email: member.name,
    position: position_of(db, member),
    status: if member.disabled { :disabled } else if member.invited { :invited } else { :active },
    may_change: member.id != staff.id,
  })
}

export query newcomer_count(_: Staff) -> Int {
  database.members()
    .list().items
    .count(member => member.role == Role.newcomer.rank() and not member.disabled)
}

// Adds a member, and mails them a link. Until they've used it, inviting them again sends a new one.
// Checking the mail settings needs a port, which a transaction can't use. So this returns `After`,
// and Invitation's `save` is the transaction.
export mutation invite(
  _: Staff,
  name: Name,
  email: Text,
  position: Position,
) -> After<Invitation, ()> {
  account_mail.check_can_send()
  After(Invitation { name, email, position })
}

data Invitation { name: Name, email: Text, position: Position }

Invitation is backend.Change {
  fn save(self, staff: Staff, edit db: State, edit tx: Tx) {
    member = password_reset.invite(edit tx, @email, members.as_staff(staff), database)
    assign(staff, edit db, edit tx, member.id, @position)
    db.names.put(member.id, @name)
  }
}

// Removes someone who hasn't accepted, which ends their link and frees their address.
export mutation withdraw(staff: Staff, edit db: State, edit tx: Tx, id: Text) {
  members.withdraw_invitation(edit tx, id, members.as_staff(staff), database)
  leave_program(edit db, id, weeks.current(tx.now))
  db.names.remove(id)
}

export mutation set_position(
  staff: Staff,
  edit db: State,
  edit tx: Tx,
  id: Text,
  change: Edit<Position>,
) -> Position {
  member = tx.members.get(id) else fail calls.not_found("That invitation has been withdrawn.")
  position = change.over(position_of(db, member))
  assign(staff, edit db, edit tx, id, position)
  Position { role: position.role, program_id: db.enrollments.get(id)?.program_id }
}

fn assign(staff: Staff, edit db: State, edit tx: Tx, id: Str, position: Position) {
  claim if succeeds and position.role is not :employer { placements.are_all_closed(db, id) }
  claim placements.has_same_takedowns(db, old db)
  claim if position.role is :employer { identical(db.placements, (old db).placements) }
  claim if succeeds { db.enrollments.has(id) == (position.role is :apprentice) }

  members.set_role(edit tx, id, position.role.rank(), members.as_staff(staff), database)
  if position.role is not :employer { placements.close_all_of(edit db, id) }
  if position.role is :apprentice {
    enroll(edit db, id, position.program_id else "", weeks.current(tx.now))
  } else {
    leave_program(edit db, id, weeks.current(tx.now))
  }
}

fn enroll(edit db: State, id: Str, program_id: Str, this_week: Week) {
  if not db.programs.has(program_id) { fail calls.invalid("Choose the apprentice's program.") }
  if db.enrollments.get(id)?.program_id == program_id { return }
  leave_program(edit db, id, this_week)
  db.enrollments.put(id, Enrollment { program_id })
}

fn leave_program(edit db: State, id: Str, this_week: Week) {
  if db.is_tied_to_program(id, this_week) {
    fail calls.invalid(
      "They have hours or applications in their program, so they have to stay in it. If they've left the school, disable their account."
    )
  }

  db.enrollments.remove(id)
}

// For someone who has left. They're signed out and can't sign in, and their rows stay.
export mutation set_disabled(
  staff: Staff,
  edit db: State,
  edit tx: Tx,
  id: Text,
  is_disabled: Bool,
) {
  claim if succeeds and is_disabled { placements.are_all_closed(db, id) }
  claim placements.has_same_takedowns(db, old db)

  if is_disabled {
    members.disable(edit tx, id, members.as_staff(staff), database)
    placements.close_all_of(edit db, id)
  } else {
    members.enable(edit tx, id, members.as_staff(staff), database)
  }
}
