import calls { Edit, Seen }
import test_tabs { css }
import server/scenarios { checkpoint, set_peer, wait }
import ./endings
import ./main { play }
import ./school { apply_for, details, employer, only_mail_to, place, School, user_id, week }
import ./applications
import ./people { Position }
import ./roles { Role }

test "each side is mailed what the other, or the coordinator, has done" with scenarios {
  play(() => {
    (school, volt) = (School(), employer("volt"))
    (ann, at_first) = (school.apprentice("ann"), checkpoint())
    held = place(ann, volt, school.post(volt, details("Houses", [40])), 1, 4)
    expect only_mail_to("volt", at_first).lines() == [
      "You have a new applicant.",
      "",
      "Apprentice: ann",
      "Placement: Houses, at Houses Ltd",
      "Dates: 2027-03-08 to 2027-04-04",
      "",
      "https://app.example/applicants",
    ]
    expect only_mail_to("ann", at_first).starts_with("Your application was accepted.")

    later = checkpoint()
    school.coordinator.send(Server.endings.end_early(Seen.of(held), week(1)))
    for name in ["ann", "volt"] {
      expect only_mail_to(name, later).contains("2027-03-08 to 2027-03-14")
    }
  })
}

test "a refusal and a cancellation are mailed, but not to whoever made them or has left"
    with scenarios {
  play(() => {
    (school, volt) = (School(), employer("volt"))
    (ann, houses) = (school.apprentice("ann"), school.post(volt, details("Houses", [40])))
    (early, late) = (place(ann, volt, houses, 1, 2), place(ann, volt, houses, 3, 4))
    made = apply_for(ann, houses, 5, 6)
    wait(1m)

    var since = checkpoint()
    volt.send(Server.applications.decline(Seen.of(made), ""))
    expect only_mail_to("ann", since).starts_with("Your application was declined.")
    expect only_mail_to("ann", since).contains("https://app.example/applications")
    expect only_mail_to("volt", since) == ""

    since = checkpoint()
    ann.send(Server.endings.cancel(Seen.of(early)))
    expect only_mail_to("volt", since).starts_with("A placement was canceled.")
    expect only_mail_to("ann", since) == ""

    since = checkpoint()
    school.coordinator.send(Server.people.set_disabled(user_id(ann), true))
    volt.send(Server.endings.cancel(Seen.of(late)))
    expect only_mail_to("ann", since) == ""
  })
}

test "an employer who has been made a newcomer isn't told an apprentice's new dates"
    with scenarios {
  play(() => {
    (school, volt) = (School(), employer("volt"))
    ann = school.apprentice("ann")
    held = place(ann, volt, school.post(volt, details("Houses", [40])), 1, 4)
    wait(1m)
    demoting = Edit.of(Position { role: :employer }, Position { role: :newcomer })
    _ = school.coordinator.send(Server.people.set_position(user_id(volt), demoting))

    since = checkpoint()
    ann.send(Server.endings.end_early(Seen.of(held), week(2)))
    expect only_mail_to("volt", since) == ""
  })
}

test "someone is mailed just if a screen would still show them the application, and it links there"
    with scenarios, test_tabs {
  set_time_limit(2m)
  play(() => {
    (school, volt) = (School(), employer("volt"))
    (ann, admin) = (school.apprentice("ann"), school.coordinator)
    houses = school.post(volt, details("Houses", [40]))
    (name, event) = each(
      ("volt", Event.applied),
      ("volt", Event.shortened),
      ("volt", Event.canceled),
      ("ann", Event.declined),
      ("ann", Event.canceled),
    )

    // The mail about the event waits for the relay, and its reader's role changes meanwhile.
    made = match event {
      :applied => none
      :declined => some(apply_for(ann, houses, 1, 4))
      else => some(place(ann, volt, houses, 1, 4))
    }

    wait(1m)
    set_peer("smtp", :down)
    match (event, made) {
      (_, none) => _ = apply_for(ann, houses, 1, 4)
      (:declined, some(it)) => volt.send(Server.applications.decline(Seen.of(it), ""))
      (:shortened, some(it)) => admin.send(Server.endings.end_early(Seen.of(it), week(2)))
      (_, some(it)) => admin.send(Server.endings.cancel(Seen.of(it)))
    }

    reader = if name == "ann" { ann } else { volt }
    id = user_id(reader)
    was = (admin.send(Server.people.list()).first_where(it => it.id == id) else never).position
    role = each(Role.newcomer, Role.apprentice, Role.employer, Role.coordinator)
    change = Edit.of(was, Position { role, program_id: school.program_id })
    _ = admin.send(Server.people.set_position(id, change))
    wait(1m)
    since = checkpoint()
    set_peer("smtp", :ok)
    wait(15m)

    screens = ["/applications", "/applicants", "/placements/{houses.id}"]
    showing = screens.filter(path => reader.open_tab(path).count(css(".application")) == 1)
    link = only_mail_to(name, since).lines().last() else ""
    expect if showing.is_empty() {
      link == ""
    } else {
      showing.any(path => link == "https://app.example{path}")
    }
  })
}
