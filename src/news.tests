import calls { Edit, Seen }
import server/scenarios { Checkpoint, checkpoint, last_as_reply, wait }
import ./endings
import ./main { play }
import ./school { apply_for, details, employer, place, School, user_id, week }
import ./applications
import ./people { Position }

// Returns the one mail that they've been sent, or "" if there's none.
fn mail_to(name: Str, since: Checkpoint) -> Text {
  wait(20s)
  sent = since.outgoing_calls("MAIL {name}@example.com")
  expect sent.size <= 1
  if sent.is_empty() { "" } else { last_as_reply(sent).body }
}

test "each side is mailed what the other, or the coordinator, has done" with scenarios {
  play(() => {
    (school, volt) = (School(), employer("volt"))
    (ann, at_first) = (school.apprentice("ann"), checkpoint())
    held = place(ann, volt, school.post(volt, details("Houses", [40])), 1, 4)
    expect mail_to("volt", at_first).lines() == [
      "You have a new applicant.",
      "",
      "Apprentice: ann",
      "Placement: Houses, at Houses Ltd",
      "Dates: 2027-03-08 to 2027-04-04",
      "",
      "https://app.example/applicants",
    ]
    expect mail_to("ann", at_first).starts_with("Your application was accepted.")

    later = checkpoint()
    school.coordinator.send(Server.endings.end_early(Seen.of(held), week(1)))
    for name in ["ann", "volt"] {
      expect mail_to(name, later).contains("2027-03-08 to 2027-03-14")
    }
  })
}

test "a refusal and a cancellation are mailed, but not to whoever made them or has left"
    with scenarios {
  play(() => {
    (school, volt) = (School(), employer("volt"))
    (ann, houses) = (school.apprentice("ann"), school.post(volt, details("Houses", [40])))
    (early, late) = (place(ann, volt, houses, 1, 2), place(ann, volt, houses, 3, 4))
    made = apply_for(ann, houses, 5, 6)
    wait(1m)

    var since = checkpoint()
    volt.send(Server.applications.decline(Seen.of(made), ""))
    expect mail_to("ann", since).starts_with("Your application was declined.")
    expect mail_to("ann", since).contains("https://app.example/applications")
    expect mail_to("volt", since) == ""

    since = checkpoint()
    ann.send(Server.endings.cancel(Seen.of(early)))
    expect mail_to("volt", since).starts_with("A placement was canceled.")
    expect mail_to("ann", since) == ""

    since = checkpoint()
    school.coordinator.send(Server.people.set_disabled(user_id(ann), true))
    volt.send(Server.endings.cancel(Seen.of(late)))
    expect mail_to("ann", since) == ""
  })
}

test "an employer who has been made a newcomer isn't told an apprentice's new dates"
    with scenarios {
  play(() => {
    (school, volt) = (School(), employer("volt"))
    ann = school.apprentice("ann")
    held = place(ann, volt, school.post(volt, details("Houses", [40])), 1, 4)
    wait(1m)
    demoting = Edit.of(Position { role: :employer }, Position { role: :newcomer })
    _ = school.coordinator.send(Server.people.set_position(user_id(volt), demoting))

    since = checkpoint()
    ann.send(Server.endings.end_early(Seen.of(held), week(2)))
    expect mail_to("volt", since) == ""
  })
}
