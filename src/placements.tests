import tasks
import test_tabs { css }
import server/scenarios { TestClient, checkpoint, kill, start, wait }
import ../share/hours { KindHours, mix }
import ../share/weeks { span }
import ./account { signed_in }
import ./logbook
import ./main { play }
import ./matches
import ./people { Position }
import ./roles { Role }
import ./school {
  accepting, apply_for, details, employer, mail_counts, rewriting, School, user_id, week, wireman,
  wireman_paying, wireman_posted,
}

test "a posting starts on the Monday of the day that's chosen" with scenarios {
  play(() => {
    (school, volt) = (School(), employer("volt"))
    posting =
      school.post(volt, Details { ..details("Houses", [30, 10, 0]), starts: weeks.sunday(week(2)) })

    expect posting.terms == Terms { weeks: span(week(2), week(11)), weekly: mix([30, 10]) }
  })
}

test "a posting with impossible hours or dates is refused, and says why" with scenarios {
  play(() => {
    (school, volt) = (School(), employer("volt"))
    twice: Mix = List.filled(2, KindHours { kind_id: 1, hours: 20 })
    for (posted, reason) in [
      (details("Idle", [0, 0, 0]), "at least one kind of work"),
      (details("Long", [40, 21]), "That's 61 hours, and a week can have at most 60."),
      (details("Odd", [1, 1, 1, 1]), "aren't this program's kinds of work"),
      (Details { ..details("Twice", []), weekly: twice }, "aren't this program's kinds of work"),
      (details("Past", [40], first: -9), "Those weeks have passed."),
      (details("Far", [40], first: 105), "within the next two years"),
      (
        Details {
          ..details("Farther", [40]),
          starts: time.Date { year: 9999, month: 12, day: 31 },
        },
        "within the next two years",
      ),
    ] {
      expect school.post(volt, posted) fails e and e.message.contains(reason)
    }
  })
}

test "a posting may start in just two years, and an edit can't move it past either limit"
    with scenarios {
  play(() => {
    (school, volt) = (School(), employer("volt"))
    farthest = details("Houses", [60, 0, 0], first: 104, length: 208)
    id = school.post(volt, farthest).id
    for (first, reason) in [(105, "within the next two years"), (-9, "Those weeks have passed.")] {
      moving = Edit.of(farthest, details("Houses", [60, 0, 0], first: first))
      expect volt.send(Server.placements.update(id, moving)) fails e and e.message.contains(reason)
    }
  })
}

test "an employer can't bury the school in postings, by closing or by reviving them"
    with scenarios {
  set_time_limit(2m)
  play(() => {
    (school, volt) = (School(), employer("volt"))
    (brief, later) =
      (details("Brief", [40, 0, 0], length: 1), details("Later", [40, 0, 0], first: 3))
    brief_id = school.post(volt, brief).id
    for _ in 1..200 {
      volt.send(Server.placements.close(school.post(volt, later).id))
    }

    expect school.post(volt, later) fails e and e.message.contains("200 postings")
    _ = school.post(employer("watt"), later)

    // The brief one makes room as it expires.
    wait(168h)
    newest = school.post(volt, later)
    expect volt.send(Server.placements.update(brief_id, Edit.of(brief, later))) fails e
      and e.message.contains("200 postings")

    // An edit that adds nothing to the count is still saved.
    _ = volt.send(Server.placements.update(newest.id, Edit.of(later, Details {
      ..later,
      length: 5,
    })))

    _ = volt.send(Server.placements.update(brief_id, Edit.of(brief, Details {
      ..brief,
      description: later.description,
    })))
  })
}

test "only its employer edits a posting, though the coordinator can close it" with scenarios {
  play(() => {
    (school, volt, watt) = (School(), employer("volt"), employer("watt"))
    (ann, houses) = (school.apprentice("ann"), details("Houses", [30, 10, 0]))
    id = school.post(volt, houses).id
    renaming = Server.placements.update(id, Edit.of(houses, details("Flats", [30, 10, 0])))
    for outsider in [copy watt, copy ann] {
      expect outsider.send(renaming) fails e and e.kind is :not_found
      expect outsider.send(Server.placements.close(id)) fails e and e.kind is :not_found
    }

    expect watt.send(Server.placements.list()).is_empty()
    expect school.post(ann, houses) fails e and e.kind is :forbidden
    expect school.coordinator.send(renaming) fails e and e.kind is :forbidden
    school.coordinator.send(Server.placements.close(id))
    expect school.coordinator.send(Server.placements.reopen(id)) fails e and e.kind is :forbidden
    expect volt.send(renaming).description.title == "Flats"
    expect volt.send(Server.placements.one(id)).availability is :closed
  })
}

test "a posting's words are fixed by an application, even once its placement has finished"
    with scenarios {
  play(() => {
    (school, volt, posting) = wireman_posted()
    made = apply_for(school.apprentice("ann"), posting, 1, 10)
    expect_fixed(volt, posting)
    volt.send(Server.placements.close(posting.id))
    volt.send(Server.placements.reopen(posting.id))
    volt.send(accepting(made))

    wait(168h * 20)
    expect_fixed(signed_in("volt"), posting)
    expect signed_in("ann")
        .send(Server.logbook.of(none)).entries
        .map(it => "{it.placement} at {it.company}")
      == List.filled(10, Text("Wireman at Volt"))
  })
}

fn expect_fixed(volt: TestClient, posting: Posting) {
  for description in [
    Description { ..posting.description, about: "$15 an hour" },
    Description { ..posting.description, title: "Helper" },
    Description { ..posting.description, company: "Ohm" },
    Description { ..posting.description, location: "200 miles north" },
  ] {
    expect volt.send(rewriting(posting, Details { ..wireman(), description })) fails e
      and e.message.contains("Someone has applied")
  }

  expect volt.send(rewriting(posting, wireman())) == wireman()
}

test "the edit screen says that a posting is fixed before anyone types" with scenarios, test_tabs {
  play(() => {
    (school, volt, posting) = wireman_posted()
    tab = volt.open_tab("/placements/edit/{posting.id}")
    expect tab.count(css(".alert")) == 0
    _ = apply_for(school.apprentice("ann"), posting, 1, 10)
    tab.reload()
    expect tab.texts(css(".alert")) == [
      "Someone has applied, so nothing in this posting can be changed. To offer something else, close it and post a new one.",
    ]
    tab.click("Save")
    expect tab.address() == "/placements/{posting.id}"
  })
}

test "disabling an employer closes their postings" with scenarios {
  play(() => {
    (school, volt) = (School(), employer("volt"))
    id = school.post(volt, details("Houses", [40])).id
    school.coordinator.send(Server.people.set_disabled(user_id(volt), true))
    expect school.coordinator.send(Server.placements.one(id)).availability is :closed
  })
}

test "giving an employer any other role closes their postings, and nobody else's" with scenarios {
  play(() => {
    (school, volt, watt) = (School(), employer("volt"), employer("watt"))
    for boss in [copy volt, watt, copy volt] { _ = school.post(boss, details("Houses", [40])) }

    role = each(Role.newcomer, Role.apprentice, Role.employer, Role.coordinator)
    change = Edit.of(Position { role: :employer }, Position { role, program_id: school.program_id })
    _ = school.coordinator.send(Server.people.set_position(user_id(volt), change))
    volts: Availability = if role is :employer { :open } else { :closed }
    expect school.coordinator.send(Server.placements.list()).map(it => it.availability)
      == [volts, :open, volts]
  })
}

test "a posting that's sent or reopened just as its employer loses the role isn't left open"
    with scenarios {
  play(() => {
    (school, volt) = (School(), employer("volt"))
    (id, houses, was) =
      (user_id(volt), school.post(volt, details("Houses", [40])), Position { role: :employer })
    role: Role? = each(none, Role.newcomer, Role.coordinator)
    simulate(only: [], () => {
      replies = tasks.map_index(3, i => match (i, role) {
        (0, none) => school.coordinator.post_call(Server.people.set_disabled(id, true))
        (0, some(new)) => school.coordinator.post_call(
          Server.people.set_position(id, Edit.of(was, Position { role: new }))
        )
        (1, _) => volt.post_call(Server.placements.post(school.program_id, details("Flats", [40])))
        else => volt.post_call(Server.placements.reopen(houses.id))
      })

      expect replies[0].status() == 200 and replies.all(reply => reply.status() < 500)
    })

    expect school.coordinator.send(Server.placements.list()).all(it => it.availability is :closed)
  })
}

test "an employer posts a placement, corrects it and closes it" with scenarios, test_tabs {
  play(() => {
    _ = School()
    tab = employer("volt").open_tab("/placements")
    expect tab.is_visible("No placements have been posted yet.")
    tab.click("Post a placement")
    tab.type("Title", "Houses")
    tab.type("Starts in the week of", "2027-03-17")
    tab.type("Wiring", "45")
    tab.type("Motors", "30")
    expect tab.texts(css("output")) == ["75 h"]
    tab.click("Post")
    expect tab.is_visible("That's 75 hours, and a week can have at most 60.")

    tab.type("Wiring", "10")
    tab.click("Post")
    expect tab.is_visible("40 hours a week") and tab.is_visible("Mar 15 – Jun 6, 2027 · 12 weeks")
    expect tab.texts(css(".legend li")) == ["Wiring 10 h", "Motors 30 h"]

    tab.click("Edit")
    tab.type("Conduit", "5")
    tab.click("Save")
    expect tab.texts(css(".legend li")) == ["Wiring 10 h", "Conduit 5 h", "Motors 30 h"]
    tab.click("Close to applications")
    tab.visit("/placements")
    expect tab.texts(css("tbody .badge")) == ["Closed"] and tab.has_text(css("tbody"), "45 h")
  })
}

test "a coordinator takes a posting down and releases it, for its employer to reopen"
    with scenarios, test_tabs {
  play(() => {
    (school, volt, posting) = wireman_posted()
    (ann, path) = (school.apprentice("ann"), "/placements/{posting.id}")
    _ = apply_for(ann, posting, 1, 4)
    wait(1m)
    (office, volts, since) = (school.coordinator.open_tab(path), volt.open_tab(path), checkpoint())
    buttons = css("main > header :is(button, a)")
    expect office.texts(buttons) == ["Close to applications", "Take down"]
    expect volts.texts(buttons) == ["Close to applications", "Edit"]

    office.click("Take down")
    wait(5s)
    expect (office.texts(buttons), volts.texts(buttons)) == (["Release"], ["Edit"])
    for tab in [office, volts, ann.open_tab("/matches/{posting.id}")] {
      expect tab.has_text(css(".alert"), "The school took this posting down")
    }

    expect volt.open_tab("/placements").texts(css("tbody .badge")) == ["Taken down"]
    expect ann.send(Server.matches.ranked(none, :total)).matches.is_empty()

    office.click("Release")
    wait(5s)
    expect volts.texts(css("main > header .badge")) == ["Closed"]
    volts.click("Reopen")

    // A second coordinator's release may come late.
    school.coordinator.send(Server.placements.release(posting.id))
    expect ann.send(Server.matches.ranked(none, :total)).matches.size == 1
    expect mail_counts(["ann", "volt"], since) == [0, 0]
  })
}

test "a closed posting stays down through an edit, a restart and changes to its employer's account"
    with scenarios {
  play(() => {
    (school, volt, posting) = wireman_posted()
    (admin, volt_id) = (school.coordinator, user_id(volt))
    volt.send(Server.placements.close(posting.id))
    expect volt.send(Server.placements.take_down(posting.id)) fails e and e.kind is :forbidden
    admin.send(Server.placements.take_down(posting.id))
    _ = volt.send(rewriting(posting, Details { ..wireman_paying("$30 an hour"), length: 20 }))
    volt.send(Server.placements.close(posting.id))

    var position = Position { role: :employer }
    for role in [Role.newcomer, Role.apprentice, Role.coordinator, Role.employer] {
      change = Edit.of(position, Position { role, program_id: school.program_id })
      position = admin.send(Server.people.set_position(volt_id, change))
    }

    kill()
    start([])
    boss = signed_in("volt")
    expect boss.send(Server.placements.reopen(posting.id)) fails e
      and e.message.contains("taken this posting down")
    shown = boss.send(Server.placements.one(posting.id))
    expect (shown.availability, shown.description.about) == (:taken_down, "$30 an hour")
  })
}

test "an expired posting can be taken down, and giving it new weeks doesn't bring it back"
    with scenarios {
  play(() => {
    (school, volt) = (School(), employer("volt"))
    (brief, later) =
      (details("Brief", [40, 0, 0], length: 1), details("Later", [40, 0, 0], first: 3))
    id = school.post(volt, brief).id
    wait(168h)
    school.coordinator.send(Server.placements.take_down(id))
    expect volt.send(Server.placements.one(id)).availability is :taken_down
    _ = volt.send(Server.placements.update(id, Edit.of(brief, later)))
    expect volt.send(Server.placements.one(id)).availability is :taken_down
  })
}
