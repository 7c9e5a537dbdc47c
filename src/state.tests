// These tests break each rule on purpose. The mutations never do, so nothing else would notice if
// a rule were weakened or removed.
import ./school

fn electrician() -> Program {
  Program { name: "Electrician", kinds: school.electrician().kinds }
}

fn sample() -> State {
  var db = State {}
  db.programs.insert("electrician", electrician())
  for id in ["ann", "bo"] {
    db.enrollments.insert(id, Enrollment { program_id: "electrician" })
  }

  db
}

table role_of(user_id: Str) -> Role {
  "carol"          => :coordinator
  "volt" or "watt" => :employer
  else             => :apprentice
}

// Returns the rule that `user_id` would break by making this edit to the sample, or "" if none.
fn broken_by(user_id: Str, make_edit: fn(edit State)) -> Text {
  before = sample()
  var after = copy before
  var tx = saved_state.fake_tx(user_id, Moment.epoch(), role_of(user_id).rank())
  make_edit(edit after)
  saved_state.run_rules(before, after, edit tx)
  if tx.broken_rule is some(rule) { "{rule.text()}" } else { "" }
}

test "only a coordinator sets someone else's name" {
  expect broken_by(each("ann", "carol"), db => db.names.put("ann", "Ann")) == ""
  expect broken_by("bo", db => db.names.put("ann", "Ann"))
    == "only a coordinator sets someone else's name"
}

test "only a coordinator changes a program, or who is in it" {
  rule = "only a coordinator changes a program, or who is in it"
  expect broken_by("carol", db => db.programs.put("new", electrician())) == ""
  expect broken_by(each("ann", "volt"), db => db.programs.put("new", electrician())) == rule
  expect broken_by("cy", db => db.enrollments.put("cy", Enrollment { program_id: "electrician" }))
    == rule
}

test "a program that's in use keeps its kinds of work" {
  shorter = Program { ..electrician(), kinds: electrician().kinds.filter(kind => kind.id != 2) }
  expect broken_by("carol", db => db.programs.put("electrician", shorter))
    == "a program that's in use keeps its kinds of work"
}
