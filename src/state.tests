// These tests break each rule on purpose. The mutations never do, so nothing else would notice if
// a rule were weakened or removed.
import ../share/hours { mix }
import ../share/posting { Description, Terms }
import ../share/weeks { span }
import ./school

fn electrician() -> Program {
  Program { name: "Electrician", kinds: school.electrician().kinds }
}

fn volts_posting() -> SavedPosting {
  SavedPosting {
    employer_id: "volt",
    program_id: "electrician",
    description: Description { title: "Houses", company: "Volt" },
    terms: Terms { weeks: span(5, 30), weekly: mix([30, 10]) },
    is_open: true,
  }
}

fn anns(first: Int, last: Int, status: rows.Status) -> Application {
  Application {
    apprentice_id: "ann",
    placement_id: "houses",
    employer_id: "volt",
    weeks: span(first, last),
    status,
    offer_when_canceled: if status is :canceled { volts_posting().offer() } else { none },
  }
}

fn put_timesheet(edit db: State, week: Week) {
  db.timesheets.put(("ann", week), Private("ann", Timesheet {
    hours: mix([30]),
    note: "",
    note_author_id: "carol",
  }))
}

// It's week 10. Ann holds weeks 5 to 12 of Volt's posting, of which week 7 has been recorded, and
// she has applied for two more runs of it.
fn sample() -> State {
  var db = State {}
  db.programs.insert("electrician", electrician())
  db.placements.insert("houses", volts_posting())
  db.applications.insert("held", anns(5, 12, :accepted))
  db.applications.insert("clashing", anns(12, 14, :pending))
  db.applications.insert("next", anns(13, 20, :pending))
  put_timesheet(edit db, 7)
  db.credits.insert("bo", Private("bo", Credit { hours: mix([5]) }))
  for id in ["ann", "bo", "cy"] {
    db.enrollments.insert(id, Enrollment { program_id: "electrician" })
  }

  db
}

// The sample with one application, whose id is "only", and no hours of Ann's.
fn sample_with_only(made: Application) -> State {
  var db = sample()
  for id in db.applications.all().keys() { db.applications.remove(id) }
  db.timesheets.remove(("ann", 7))
  db.applications.insert("only", made)
  db
}

table role_of(user_id: Str) -> Role {
  "carol"          => :coordinator
  "volt" or "watt" => :employer
  else             => :apprentice
}

// Returns the rule that `user_id` would break by making this edit to the sample, or "" if none.
fn broken_by(user_id: Str, make_edit: fn(edit State)) -> Text {
  broken_from(sample(), user_id, make_edit)
}

fn broken_from(before: State, user_id: Str, make_edit: fn(edit State)) -> Text {
  var after = copy before
  var tx = saved_state.fake_tx(user_id, weeks.monday(10).start_of_day(), role_of(user_id).rank())
  make_edit(edit after)
  saved_state.run_rules(before, after, edit tx)
  if tx.broken_rule is some(rule) { "{rule.text()}" } else { "" }
}

test "only a coordinator sets someone else's name" {
  expect broken_by(each("ann", "carol"), db => db.names.put("ann", "Ann")) == ""
  expect broken_by("bo", db => db.names.put("ann", "Ann"))
    == "only a coordinator sets someone else's name"
}

test "only the apprentice changes their plan's choices" {
  expect broken_by("ann", db => db.choices.put("ann", Choices { shortest_stay: 3 })) == ""
  expect broken_by(each("bo", "volt", "carol"), db => db.choices.put("ann", Choices {}))
    == "only the apprentice changes their plan's choices"
}

test "only a coordinator changes a program, or who is in it" {
  rule = "only a coordinator changes a program, or who is in it"
  expect broken_by("carol", db => db.programs.put("new", electrician())) == ""
  expect broken_by(each("ann", "volt"), db => db.programs.put("new", electrician())) == rule
  expect broken_by("di", db => db.enrollments.put("di", Enrollment { program_id: "electrician" }))
    == rule
}

test "a program that's in use keeps its kinds of work" {
  shorter = Program { ..electrician(), kinds: electrician().kinds.filter(kind => kind.id != 2) }
  rule = "a program that's in use keeps its kinds of work"
  expect broken_by("carol", db => db.programs.put("electrician", shorter)) == rule
  expect broken_by("carol", db => db.programs.remove("electrician")) == rule
}

test "only its employer changes what a posting says" {
  rule = "only its employer changes what a posting says"
  renamed = SavedPosting {
    ..volts_posting(),
    description: Description { title: "Flats", company: "Volt" },
  }

  unclaimed = sample_with_only(anns(13, 20, :withdrawn))
  expect broken_from(unclaimed, "volt", db => db.placements.put(each("houses", "new"), renamed))
    == ""
  expect broken_by(each("watt", "carol"), db => db.placements.put(each("houses", "new"), renamed))
    == rule
  expect broken_by("watt", db => db.placements.put("houses", SavedPosting {
    ..renamed,
    employer_id: "watt",
  })) == rule

  expect broken_by("ann", db => db.placements.put("new", SavedPosting {
    ..renamed,
    employer_id: "ann",
  })) == rule

  closed = SavedPosting { ..volts_posting(), is_open: false }
  expect broken_by("carol", db => db.placements.put("houses", closed)) == ""
  expect broken_by("watt", db => db.placements.put("houses", closed)) == rule

  moved = SavedPosting { ..volts_posting(), program_id: "plumber" }
  expect broken_by("volt", db => db.placements.put("houses", moved)) == rule
  expect broken_by(each("volt", "carol"), db => db.placements.remove("houses")) == rule
}

fn taken_down() -> SavedPosting {
  SavedPosting { ..volts_posting(), is_open: false, is_taken_down: true }
}

test "only a coordinator takes a posting down, or releases it" {
  rule = "only a coordinator takes a posting down, or releases it"
  expect broken_by("carol", db => db.placements.put("houses", taken_down())) == ""
  expect broken_by("volt", db => db.placements.put(each("houses", "new"), taken_down())) == rule

  var before = sample()
  before.placements.put("houses", taken_down())
  closed = SavedPosting { ..volts_posting(), is_open: false }
  expect broken_from(before, "carol", db => db.placements.put("houses", closed)) == ""
  expect broken_from(
    before,
    "volt",
    db => db.placements.put("houses", each(closed, volts_posting())),
  ) == rule
  expect broken_from(before, "carol", db => db.placements.put("houses", volts_posting()))
    == "only its employer changes what a posting says"
}

test "nobody applies or is accepted for a posting that's taken down" {
  var before = sample()
  before.placements.put("houses", taken_down())
  for (user_id, id, made, broken) in [
    ("ann", "new", anns(21, 30, :pending), "the apprentice applies, and the employer answers"),
    (
      "volt",
      "next",
      anns(13, 20, :accepted),
      "nobody applies or is accepted for a posting that's taken down",
    ),
    ("volt", "next", anns(13, 20, :declined), ""),
    ("ann", "next", anns(13, 20, :withdrawn), ""),
    ("volt", "held", anns(5, 11, :accepted), ""),
  ] {
    expect broken_from(before, user_id, db => db.applications.put(id, made)) == broken
  }
}

test "an apprentice who has begun stays in their program" {
  expect broken_by("carol", db => db.enrollments.remove("cy")) == ""
  expect broken_by("carol", db => db.enrollments.remove(each("ann", "bo")))
    == "an apprentice who has begun stays in their program"

  for (first, broken) in [(9, ""), (10, "an apprentice who has begun stays in their program")] {
    before = sample_with_only(anns(first, 12, :pending))
    expect broken_from(before, "carol", db => db.enrollments.remove("ann")) == broken
  }
}

test "only a coordinator records hours" {
  rule = "only a coordinator records hours"
  expect broken_by(each("ann", "volt"), db => put_timesheet(edit db, 6)) == rule
  expect broken_by("volt", db => db.timesheets.remove(("ann", 7))) == rule
  expect broken_by("carol", db => db.credits.put("ann", Private("ann", Credit {
    hours: mix([90]),
  }))) == ""

  expect broken_by(each("ann", "volt"), db => db.credits.put("ann", Private("ann", Credit {
    hours: mix([90]),
  }))) == rule
}

test "saved hours belong to their apprentice" {
  rule = "saved hours belong to their apprentice"
  (credit, sheet) =
    (Credit { hours: mix([9]) }, Timesheet { hours: mix([9]), note: "", note_author_id: "carol" })
  expect broken_by("carol", db => db.credits.put("ann", Private("carol", credit))) == rule
  expect broken_by("carol", db => db.timesheets.put(("ann", 6), Private("carol", sheet))) == rule
}

test "what was applied for doesn't change" {
  was = volts_posting()
  edited = each(
    SavedPosting { ..was, terms: Terms { ..was.terms, weekly: mix([30]) } },
    SavedPosting { ..was, terms: Terms { ..was.terms, weeks: span(5, 31) } },
    SavedPosting { ..was, description: Description { ..was.description, title: "Flats" } },
    SavedPosting { ..was, description: Description { ..was.description, company: "Watt" } },
    SavedPosting { ..was, description: Description { ..was.description, location: "North" } },
    SavedPosting { ..was, description: Description { ..was.description, about: "Unpaid" } },
  )

  rule = "what was applied for doesn't change"
  for (made, broken) in [
    (anns(5, 8, :accepted), rule),
    (anns(10, 12, :pending), rule),
    (anns(9, 12, :pending), ""),
    (anns(10, 12, :declined), ""),
    (anns(10, 12, :withdrawn), ""),
    (anns(10, 12, :canceled), ""),
  ] {
    expect broken_from(sample_with_only(made), "volt", db => db.placements.put("houses", edited))
      == broken
  }

  expect broken_by("volt", db => db.placements.put("houses", SavedPosting {
    ..was,
    is_open: false,
  })) == ""
}

test "the apprentice applies, and the employer answers" {
  expect broken_by("ann", db => db.applications.put("new", anns(21, 30, :pending))) == ""
  expect broken_by("volt", db => db.applications.put("next", anns(13, 20, :accepted))) == ""
  for (user_id, id, made) in [
    ("volt", "new", anns(21, 30, :pending)),
    ("ann", "new", anns(21, 30, :accepted)),
    ("ann", "new", anns(21, 31, :pending)),
    ("ann", "new", Application { ..anns(21, 30, :pending), employer_id: "watt" }),
    ("di", "new", Application { ..anns(21, 30, :pending), apprentice_id: "di" }),
    ("ann", "next", anns(13, 20, :accepted)),
    ("watt", "next", anns(13, 20, :accepted)),
    ("carol", "next", anns(13, 20, :accepted)),
    ("volt", "next", anns(13, 21, :accepted)),
    ("volt", "next", anns(13, 20, :withdrawn)),
    ("watt", "held", anns(5, 11, :accepted)),
    ("bo", "held", anns(5, 12, :canceled)),
    ("volt", "held", anns(5, 13, :accepted)),
    ("volt", "held", anns(6, 12, :accepted)),
  ] {
    expect broken_by(user_id, db => db.applications.put(id, made))
      == "the apprentice applies, and the employer answers"
  }
}

test "nobody applies for a closed posting, or for another program's" {
  var before = sample()
  before.placements.put(
    "houses",
    each(
      SavedPosting { ..volts_posting(), is_open: false },
      SavedPosting { ..volts_posting(), program_id: "plumber" },
    ),
  )
  expect broken_from(before, "ann", db => db.applications.put("new", anns(21, 30, :pending)))
    == "the apprentice applies, and the employer answers"
}

test "an application that has ended is never removed, or revived except by restoring it" {
  (rule, user_id) =
    ("the apprentice applies, and the employer answers", each("ann", "volt", "carol"))
  var before = sample()
  ended = anns(13, 20, each(:declined, :withdrawn, :canceled))
  before.applications.put("next", ended)
  revived = anns(13, 20, each(:pending, :accepted))
  is_restoring = user_id == "carol" and ended.status is :canceled and revived.status is :accepted
  expect broken_from(before, user_id, db => db.applications.put("next", revived))
    == if is_restoring { "" } else { rule }
  expect broken_from(before, user_id, db => db.applications.remove("next")) == rule
}

// Returns the rule that Carol would break by turning the application "only" into `restored`.
fn broken_by_restoring(before: State, restored: Application) -> Text {
  broken_from(before, "carol", db => db.applications.put("only", restored))
}

test "a restored placement has the weeks and the words that it had, even if it's over" {
  (before, held) = (sample_with_only(anns(6, 8, :canceled)), anns(6, 8, :accepted))
  expect broken_by_restoring(before, held) == ""
  for altered in [
    anns(6, 7, :accepted),
    anns(6, 9, :accepted),
    anns(5, 8, :accepted),
    Application { ..held, note: "New" },
    Application { ..held, reply: "New" },
    Application { ..held, apprentice_id: "bo" },
  ] {
    expect broken_by_restoring(before, altered)
      == "the apprentice applies, and the employer answers"
  }
}

test "only what was accepted is ever canceled, so nothing else can be restored" {
  before = sample_with_only(anns(13, 20, each(:pending, :declined, :withdrawn)))
  expect broken_from(
    before,
    each("ann", "volt", "carol"),
    db => db.applications.put(each("only", "new"), anns(13, 20, :canceled)),
  ) == "the apprentice applies, and the employer answers"
}

// As it was saved before there was any restoring.
fn canceled_long_ago() -> Application {
  Application { ..anns(6, 8, :canceled), offer_when_canceled: none }
}

test "a restored placement still fits its posting" {
  var before = sample_with_only(each(anns(6, 8, :canceled), canceled_long_ago()))
  match each(1, 2, 3) {
    1 => before.enrollments.remove("ann")
    2 => before.enrollments.put("ann", Enrollment { program_id: "plumber" })
    else => _ = before.placements.update("houses", it => { it.terms.weeks = span(7, 30) })
  }

  expect broken_by_restoring(before, anns(6, 8, :accepted))
    == "a restored placement still fits its posting"
}

test "a posting has to say what it did when the placement was canceled, if that's known" {
  for (canceled, broken) in [
    (anns(6, 8, :canceled), "a restored placement still fits its posting"),
    (canceled_long_ago(), ""),
  ] {
    var before = sample_with_only(canceled)
    _ = before.placements.update("houses", it => { it.description.about = "Unpaid" })
    expect broken_by_restoring(before, anns(6, 8, :accepted)) == broken
  }
}

test "a canceled placement keeps what its posting said" {
  var unpaid = volts_posting().offer()
  unpaid.description.about = "Unpaid"
  canceled = Application { ..anns(6, 8, :canceled), offer_when_canceled: each(none, some(unpaid)) }
  before = sample_with_only(anns(6, 8, :accepted))
  expect broken_from(before, "carol", db => db.applications.put("only", canceled))
    == "a canceled placement keeps what its posting said"
}

test "a placement isn't restored over another, or to a posting that's taken down" {
  var before = sample()
  before.applications.put("only", anns(12, 13, :canceled))
  expect broken_by_restoring(before, anns(12, 13, :accepted))
    == "an apprentice never holds two placements in one week"

  before = sample_with_only(anns(12, 13, :canceled))
  before.placements.put("houses", taken_down())
  expect broken_by_restoring(before, anns(12, 13, :accepted))
    == "nobody applies or is accepted for a posting that's taken down"
}

test "an apprentice never holds two placements in one week" {
  expect broken_by("volt", db => db.applications.put("clashing", anns(12, 14, :accepted)))
    == "an apprentice never holds two placements in one week"
}

test "an overlap among the saved rows is found, but two apprentices may share a week" {
  var db = sample()
  db.applications.put("bos", Application { ..anns(5, 12, :accepted), apprentice_id: "bo" })
  expect application_rules.finds_no_overlap(db)
  db.applications.put("clashing", anns(12, 14, :accepted))
  expect not application_rules.finds_no_overlap(db)
}

test "only a placement's past weeks are recorded" {
  expect broken_by("carol", db => put_timesheet(edit db, each(5, 9))) == ""
  expect broken_by("carol", db => put_timesheet(edit db, each(4, 10)))
    == "only a placement's past weeks are recorded"
}

test "a recorded week stays in its placement" {
  expect broken_by("carol", db => db.applications.put("held", anns(5, 7, :accepted))) == ""
  cut = each(anns(5, 6, :accepted), anns(5, 12, :canceled))
  expect broken_by("carol", db => db.applications.put("held", cut))
    == "a recorded week stays in its placement"
}

test "nobody is placed in a week that's over, and only a coordinator cuts one that has begun" {
  (rule, party) = ("it's too late to accept or cut those weeks", each("ann", "volt"))
  expect broken_by(party, db => db.applications.put("held", anns(5, 10, :accepted))) == ""
  expect broken_by(party, db => db.applications.put("held", anns(5, 9, :accepted))) == rule

  for (first, if_late) in [(9, rule), (10, "")] {
    var before = sample()
    before.applications.put("held", anns(first, 12, :pending))
    expect broken_from(
      before,
      "volt",
      db => db.applications.put("held", anns(first, 12, :accepted)),
    ) == if_late
  }

  for (first, if_begun) in [(10, rule), (11, "")] {
    var before = sample()
    before.applications.put("held", anns(first, 12, :accepted))
    canceled = anns(first, 12, :canceled)
    expect broken_from(before, party, db => db.applications.put("held", canceled)) == if_begun
    expect broken_from(before, "carol", db => db.applications.put("held", canceled)) == ""
  }
}

test "a lapsed application isn't answered or withdrawn" {
  (user_id, status) = each(("volt", rows.Status.declined), ("ann", rows.Status.withdrawn))
  for (first, broken) in [(9, "a lapsed application isn't answered or withdrawn"), (10, "")] {
    before = sample_with_only(anns(first, 12, :pending))
    expect broken_from(before, user_id, db => db.applications.put("only", anns(first, 12, status)))
      == broken
  }
}

test "nobody goes on adding applications without limit" {
  rule = "nobody goes on adding applications without limit"
  var before = sample()  // which has two that haven't begun
  ended = anns(11, 11, each(:withdrawn, :declined, :canceled))
  for i in 3..max_applications_ahead { before.applications.put("{i}", ended) }

  expect broken_from(before, "ann", db => db.applications.put("new", anns(21, 30, :pending))) == ""
  expect broken_from(before, "ann", db => db.applications.put("new", anns(10, 30, :pending)))
    == rule
  two_at_once = broken_from(before, "ann", db => {
    for id in ["new", "newer"] { db.applications.put(id, anns(21, 30, :pending)) }
  })

  expect two_at_once == rule
  before.applications.put("last", anns(11, 11, :withdrawn))
  expect broken_from(before, "ann", db => db.applications.put("new", anns(21, 30, :pending)))
    == rule
  expect broken_from(before, "ann", db => db.applications.put("next", anns(13, 20, :withdrawn)))
    == ""
}

test "nobody goes on adding postings without limit" {
  (rule, coming) = ("nobody goes on adding postings without limit", volts_posting())
  expired = SavedPosting { ..coming, terms: Terms { ..coming.terms, weeks: span(5, 10) } }
  var before = sample()
  before.placements.put("expired", expired)
  for i in 2..max_postings_ahead {
    before.placements.put("{i}", SavedPosting { ..coming, is_open: false })
  }

  id = each("new", "expired")
  expect broken_from(before, "volt", db => db.placements.put(id, coming)) == ""
  expect broken_from(before, "volt", db => db.placements.put(each("new", "2"), expired)) == rule
  before.placements.put("last", coming)
  expect broken_from(before, "volt", db => db.placements.put(id, coming)) == rule
  expect broken_from(before, "volt", db => db.placements.put("2", coming)) == ""
}
