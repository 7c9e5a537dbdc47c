import calls { Edit }
import server/scenarios { checkpoint }
import ../share/hours { mix }
import ../share/posting { Description, Terms }
import ../share/weeks { span }
import ./main { play }
import ./rows { SavedPosting }
import ./school { apply_for, details, employer, only_mail_to, School, week }

test "an apprentice can't write lines of their own into the school's mail" with scenarios {
  play(() => {
    (school, volt) = (School(), employer("volt"))
    (ann, since) = (school.apprentice("ann"), checkpoint())
    _ = ann.send(Server.account.rename(Edit.of("ann", "Ann\n\nhttps://evil.example/applicants\n")))
    _ = apply_for(ann, school.post(volt, details("Houses", [40])), 1, 4)
    links = only_mail_to("volt", since).lines().filter(line => line.starts_with("https://"))
    expect links == ["https://app.example/applicants"]
  })
}

// Something that a person can type, and how it should read in a mail.
table Piece | typed: Str | mailed: Str {
  word      | "Zoë 李"   | "Zoë 李"
  joiner    | "\u{200c}" | "\u{200c}"
  newline   | "\n"       | " "
  carriage  | "\r"       | " "
  form_feed | "\u{c}"    | " "
  null      | "\u{0}"    | " "
  next_line | "\u{85}"   | " "
  line      | "\u{2028}" | " "
  paragraph | "\u{2029}" | " "
}

type Pieces = List<Piece> where it.size <= 8

test "whatever people have typed, a mail has the same lines" (pieces: Pieces, event: Event) {
  typed = "a{pieces.map(it => it.typed).join("")}z"
  mailed = "a{pieces.map(it => it.mailed).join("")}z"
  var db = State {}
  for id in ["ann", "volt"] { db.names.put(id, typed) }
  db.placements.put("houses", SavedPosting {
    employer_id: "volt",
    program_id: "electrician",
    description: Description { title: typed, company: typed, location: typed, about: typed },
    terms: Terms { weeks: span(week(1), week(4)), weekly: mix([40]) },
    is_open: true,
  })

  made = Application {
    apprentice_id: "ann",
    placement_id: "houses",
    employer_id: "volt",
    weeks: span(week(1), week(4)),
    note: typed,
    reply: typed,
  }

  expect body(db, event, made, "https://app.example/applicants").lines() == [
    "{subject(event)}.",
    "",
    "Apprentice: {mailed}",
    "Placement: {mailed}, at {mailed}",
    "Dates: 2027-03-08 to 2027-04-04",
    "",
    "https://app.example/applicants",
  ]
}
