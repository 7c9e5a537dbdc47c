import calls { Seen }
import server/scenarios { Checkpoint, checkpoint, last_as_reply, wait }
import ./endings
import ./main { play }
import ./school { details, employer, place, School, week }

// Returns the one mail that they've been sent, or "" if there's none.
fn mail_to(name: Str, since: Checkpoint) -> Text {
  wait(20s)
  sent = since.outgoing_calls("MAIL {name}@example.com")
  expect sent.size <= 1
  if sent.is_empty() { "" } else { last_as_reply(sent).body }
}

test "each side is mailed what the other, or the coordinator, has done" with scenarios {
  play(() => {
    (school, volt) = (School(), employer("volt"))
    (ann, at_first) = (school.apprentice("ann"), checkpoint())
    held = place(ann, volt, school.post(volt, details("Houses", [40])), 1, 4)
    expect mail_to("volt", at_first).lines() == [
      "You have a new applicant.",
      "",
      "Apprentice: ann",
      "Placement: Houses, at Houses Ltd",
      "Dates: 2027-03-08 to 2027-04-04",
      "",
      "https://app.example/applicants",
    ]
    expect mail_to("ann", at_first).starts_with("Your application was accepted.")

    later = checkpoint()
    school.coordinator.send(Server.endings.end_early(Seen.of(held), week(1)))
    for name in ["ann", "volt"] {
      expect mail_to(name, later).contains("2027-03-08 to 2027-03-14")
    }
  })
}
