import calls { Edit, Seen }
import test_tabs { css }
import server/scenarios { becomes_true, wait }
import ../share/program { Kind }
import ./account { signed_in }
import ./endings
import ./main { play }
import ./people { Position }
import ./programs { Outline }
import ./school {
  accepting, ann_at_work, apply_for, details, electrician, employer, place, School, user_id,
  wireman_posted,
}

test "credited hours count up to each requirement, on every screen" with scenarios, test_tabs {
  play(() => {
    school = School()
    (ann, bo) = (school.apprentice("ann").open_tab("/"), school.apprentice("bo"))
    school.credit(bo, [200, 100, 50])
    expect ann.is_visible("You still need 350 hours")

    office = school.coordinator.open_tab("/apprentices")
    office.click("ann")
    office.click("Credit earlier hours")
    office.type("Wiring", "400")
    office.type("Conduit", "30")
    office.click("Save")

    expect becomes_true(5s, () => ann.is_visible("You still need 120 hours"))
    expect ann.texts(css(".tallies b")) == ["Complete", "70 h to go", "50 h to go"]
    expect ann.texts(css(".tallies small"))
      == ["200 of 200 h · 200 h extra, which don't count", "30 of 100 h", "0 of 50 h"]
    expect ann.texts(css(".stats dd"))
      == ["230 h", "65% of 350 h", "0 h", "in accepted placements", "120 h", "in 2 kinds of work"]
    expect bo.open_tab("/").is_visible("You have every hour that you need")

    office.visit("/apprentices")
    expect office.texts(css("tbody tr"))
      == ["ann Electrician 65% 120 h Conduit No placement", "bo Electrician 100% Finished"]
  })
}

test "an apprentice who has hours can't be taken out of their program" with scenarios {
  play(() => {
    school = School()
    ann = school.apprentice("ann")
    enrolled = Position { role: :apprentice, program_id: school.program_id }
    moving =
      Server.people.set_position(user_id(ann), Edit.of(enrolled, Position { role: :employer }))
    school.credit(ann, [1])
    expect school.coordinator.send(moving) fails e and e.message.contains("have to stay in it")
    school.credit(ann, [0])
    expect school.coordinator.send(moving).role is :employer
  })
}

test "hours stay with their kind when a program's kinds are renamed, reordered or added to"
    with scenarios {
  play(() => {
    (school, _, ann) = ann_at_work()
    school.credit(ann, [150, 30, 5])
    edited = Outline {
      ..electrician(),
      kinds: [
        Kind { id: 4, name: "Solar", required: 10 },
        Kind { id: 3, name: "Drives", required: 50 },
        Kind { id: 1, name: "Wiring", required: 0 },
        Kind { id: 2, name: "Conduit", required: 500 },
      ],
    }

    _ = school.coordinator.send(
      Server.programs.update(school.program_id, Edit.of(electrician(), edited))
    )
    tallies = ann.send(Server.progress.of(none)).tallies
    expect tallies.map(it => "{it.name}: {it.recorded}+{it.booked} of {it.required}")
      == ["Solar: 0+0 of 10", "Drives: 5+40 of 50", "Wiring: 150+0 of 0", "Conduit: 30+80 of 500"]
  })
}

test "an apprentice who has left is marked so, and can't be accepted" with scenarios, test_tabs {
  play(() => {
    (school, volt) = (School(), employer("volt"))
    ann = school.apprentice("ann")
    made = apply_for(ann, school.post(volt, details("Houses", [40])), 1, 4)
    school.coordinator.send(Server.people.set_disabled(user_id(ann), true))
    expect volt.send(accepting(made)) fails e and e.message == "They're no longer at the school."
    expect school.coordinator.open_tab("/apprentices").texts(css("tbody .badge")) == ["Has left"]
  })
}

test "the roster gives the next placement of someone who has none this week"
    with scenarios, test_tabs {
  play(() => {
    (school, volt, posting) = wireman_posted()
    ann = school.apprentice("ann")
    _ = (place(ann, volt, posting, 3, 5), place(ann, volt, posting, 8, 9))
    for (weeks_later, shown) in [
      (0, "Next: Volt Starts Mar 22, 2027"),
      (3, "Volt Free from Apr 12, 2027"),
      (3, "Next: Volt Starts Apr 26, 2027"),
      (4, "No placement"),
    ] {
      wait(168h * weeks_later)
      tab = signed_in("admin").open_tab("/apprentices")
      expect tab.texts(css("tbody td:last-child")) == [shown]
      tab.close()
    }
  })
}

test "the next placement is the soonest that's held, even for someone who has finished or left"
    with scenarios, test_tabs {
  play(() => {
    (school, volt) = (School(), employer("volt"))
    (ann, bo) = (school.apprentice("ann"), school.apprentice("bo"))
    postings = ["A", "B", "C"].map(title => school.post(volt, details(title, [10])))
    for person in [copy ann, copy bo] {
      _ = (place(person, volt, postings[0], 8, 9), place(person, volt, postings[1], 4, 5))
      person.send(Server.endings.cancel(Seen.of(place(person, volt, postings[2], 2, 2))))
      _ = apply_for(person, postings[2], 1, 1)
    }

    school.credit(ann, [200, 100, 50])
    school.coordinator.send(Server.people.set_disabled(user_id(bo), true))
    expect school.coordinator.open_tab("/apprentices").texts(css("tbody td:last-child"))
      == ["Next: B Ltd Starts Mar 29, 2027", "Has left Next: B Ltd Starts Mar 29, 2027"]
  })
}
