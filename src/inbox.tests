import calls { Edit, Seen }
import test_tabs { css }
import server/scenarios { TestClient, becomes_true, wait }
import ../share/hours { mix }
import ../share/weeks { span }
import ./account { signed_in }
import ./applications { Agreement }
import ./main { play }
import ./matches
import ./people { Position }
import ./placements { Details, Posting }
import ./programs
import ./progress
import ./roles { Role }
import ./school {
  accepting, apply_for, details, electrician, employer, place, rewriting, School, user_id, week,
  wireman_paying, wireman_posted,
}

test "an employer sees what an applicant needs, and the apprentice sees the answer"
    with scenarios, test_tabs {
  play(() => {
    (school, volt) = (School(), employer("volt"))
    ann = school.apprentice("ann")
    school.credit(ann, [260, 30])
    plant = school.post(volt, details("Plant", [10, 20, 10]))
    (anns, volts) = (ann.open_tab("/matches/{plant.id}"), volt.open_tab("/"))
    expect volts.is_visible("Go to your placements")
    anns.type("A note to the employer", "I have my own tools.")
    anns.click("Send application")
    anns.click("Applications")

    expect becomes_true(5s, () => volts.is_visible("ann: I have my own tools."))
    expect volts.is_visible("Plant · Mar 8 – Apr 11, 2027 · 5 weeks")
    expect volts.texts(css("nav .count")) == ["1"]
    expect volts.is_visible("120 h of these 200 h would count")
    expect volts.texts(css(".needs li")) == [
      "Wiring: 200 of 200 h done +0 h",
      "Conduit: 30 of 100 h done +70 h",
      "Motors: 0 of 50 h done +50 h",
    ]
    expect not anns.is_visible("Accept Plant") and not volts.is_visible("Withdraw from ann")

    wait(1s)
    volts.click("Accept ann")
    volts.type("A message for them", "Come at seven.")
    volts.click("Accept")
    expect becomes_true(5s, () => anns.is_visible("volt: Come at seven."))
    expect anns.texts(css(".group-placed .badge")) == ["Accepted"]
    expect volts.count(css("nav .count")) == 0
    anns.click("My hours")
    expect anns.texts(css(".stats dt + dd")) == ["230 h", "120 h", "0 h"]
    expect anns.is_visible("You still need 120 hours")
      and anns.is_visible("30 of 100 h · 70 h booked")
  })
}

test "an employer who accepts a moment after another is told so" with scenarios, test_tabs {
  play(() => {
    (school, volt, watt) = (School(), employer("volt"), employer("watt"))
    ann = school.apprentice("ann")
    _ = apply_for(ann, school.post(volt, details("Houses", [40])), 1, 4)
    to_watt = apply_for(ann, school.post(watt, details("Flats", [40])), 4, 6)
    tab = volt.open_tab("/applicants")
    tab.click("Accept ann")
    tab.set_network(:late_request(2s))
    tab.click("Accept")
    watt.send(accepting(to_watt))
    wait(10s)
    expect tab.has_text(css("body"), "They've taken another placement in some of those weeks.")
    tab.click("Not yet")
    expect tab.is_visible("Placed elsewhere in those weeks") and not tab.is_visible("Accept ann")
  })
}

test "an application is withdrawn, declined, or moved on by the calendar"
    with scenarios, test_tabs {
  play(() => {
    (school, volt) = (School(), employer("volt"))
    ann = school.apprentice("ann")
    postings = ["A", "B", "C", "D", "E"].map(title => school.post(volt, details(title, [40])))
    _ = (
      apply_for(ann, postings[0], 1, 9),
      apply_for(ann, postings[1], 5, 9),
      apply_for(ann, postings[4], 6, 9),
    )
    _ = (place(ann, volt, postings[2], 1, 1), place(ann, volt, postings[3], 2, 2))
    wait(168h * 2)
    tab = ann.open_tab("/applications")
    expect tab.texts(css(".application h3")) == ["B", "E", "D", "C", "A"]
    expect tab.texts(css(".application .badge"))
      == ["Waiting", "Waiting", "Under way", "Finished", "Too late to accept"]
    tab.click("Withdraw from B")
    tab.click(css("dialog button", text: "Withdraw"))

    office = volt.open_tab("/placements/{postings[4].id}")
    office.click("Decline ann")
    office.click("Decline")
    office.click("Applicants")
    expect office.texts(css(".group-past .badge"))
      == ["Declined", "Withdrawn", "Finished", "Too late to accept"]
  })
}

test "the weeks ahead show what's held and asked for, and the roster shows the next gap"
    with scenarios, test_tabs {
  play(() => {
    (school, volt) = (School(), employer("volt"))
    ann = school.apprentice("ann")
    postings = ["A", "B", "C"].map(title => school.post(volt, details(title, [10], length: 30)))
    _ = (
      place(ann, volt, postings[1], 7, 8),
      place(ann, volt, postings[0], 1, 6),
      apply_for(ann, postings[2], 12, 21),
    )
    wait(168h * 2)
    tab = ann.open_tab("/hours")
    expect tab.texts(css(".timeline li")) == [
      "A Mar 8 – Apr 18, 2027",
      "B Apr 19 – May 2, 2027",
      "C May 24 – Aug 1, 2027 · waiting",
      "This week Aug 1, 2027",
    ]
    expect tab.attribute(css("li:nth-child(1) .lane span"), "style") == "left: 0%; width: 25%;"
    expect tab.attribute(css(".lane .waiting"), "style") == "left: 50%; width: 50%;"
    expect school.coordinator.open_tab("/apprentices").texts(css("tbody tr"))
      == ["ann Electrician 0% 350 h Wiring A Ltd Free from May 3, 2027"]
  })
}

test "an applicant's hours leave the employer's screen when they withdraw"
    with scenarios, test_tabs {
  play(() => {
    (school, volt) = (School(), employer("volt"))
    ann = school.apprentice("ann")
    school.credit(ann, [260, 30])
    made = apply_for(ann, school.post(volt, details("Houses", [40])), 1, 4)
    tab = volt.open_tab("/applicants")
    tab.click("See the hours of ann")
    expect tab.texts(css(".tallies b")) == ["Complete", "70 h to go", "50 h to go"]
    expect tab.attribute(css(".kind-2 .done"), "style") == "width: 30%;"
    ann.send(Server.applications.withdraw(Seen.of(made)))
    expect becomes_true(10s, () => tab.count(css(".tallies")) == 0)
  })
}

test "an application that nobody answers lapses as its first week ends" with scenarios, test_tabs {
  play(() => {
    (school, volt, posting) = wireman_posted()
    (ann, admin) = (school.apprentice("ann"), school.coordinator)
    made = apply_for(ann, posting, 2, 5)
    looking = Server.progress.of(user_id(ann))
    editing = rewriting(posting, Details { ..wireman_paying("$15 an hour"), weekly: mix([30]) })
    moving = Server.people.set_position(
      user_id(ann),
      Edit.of(
        Position { role: :apprentice, program_id: school.program_id },
        Position { role: :apprentice, program_id: admin.send(Server.programs.add(electrician())) },
      ),
    )

    // It's 23:59 on the Sunday of week 2.
    wait(weeks.monday(week(3)).start_of_day() - 1m - Clock.now())
    expect volt.send(looking) succeeds
    expect volt.send(editing) fails e and e.message.contains("Someone has applied")
    expect admin.send(moving) fails e and e.message.contains("have to stay in it")
    left_open = volt.open_tab("/applicants/{user_id(ann)}")
    expect left_open.count(css(".tallies")) == 1

    wait(1m)
    expect volt.send(looking) fails e and e.kind is :not_found
    expect becomes_true(5s, () => left_open.count(css(".tallies")) == 0)
    for tab in [volt.open_tab("/applicants"), ann.open_tab("/applications")] {
      expect tab.texts(css("main h2")) == ["Past"]
      expect tab.texts(css(".application .badge")) == ["Too late to accept"]
      expect tab.count(css(".application a, .application button, nav .count")) == 0
    }

    expect volt.send(accepting(made)) fails e and e.message.contains("lapsed")
    expect volt.send(Server.applications.decline(Seen.of(made), "")) fails e
      and e.message.contains("lapsed")
    expect ann.send(Server.applications.withdraw(Seen.of(made))) fails e
      and e.message.contains("lapsed")
    expect not volt.send(Server.placements.edit_form(posting.id)).has_applicants
    expect volt.send(editing).weekly == mix([30])
    expect admin.send(moving) succeeds
    expect ann.send(Server.progress.of(none)).program == "Electrician"
    expect volt.send(Server.inbox.received(none)).cards.map(it => it.stage) == [:lapsed]
  })
}

test "a finished placement still stands when another application has lapsed" with scenarios {
  play(() => {
    (school, volt, posting) = wireman_posted()
    ann = school.apprentice("ann")
    (ann_id, _, _) = (user_id(ann), place(ann, volt, posting, 1, 1), apply_for(ann, posting, 3, 5))
    wait(168h * 6)
    boss = signed_in("volt")
    expect boss.send(Server.progress.of(ann_id)).tallies[0].booked == 40
    expect boss.send(rewriting(posting, wireman_paying("$15 an hour"))) fails e
      and e.message.contains("Someone has applied")
  })
}

test "nobody is left waiting on someone who has left the school" with scenarios, test_tabs {
  play(() => {
    (school, volt, watt) = (School(), employer("volt"), employer("watt"))
    (ann, bo) = (school.apprentice("ann"), school.apprentice("bo"))
    _ = apply_for(ann, school.post(volt, details("Houses", [40])), 1, 4)
    _ = apply_for(bo, school.post(watt, details("Flats", [40])), 1, 4)
    for leaver in [volt, bo] {
      school.coordinator.send(Server.people.set_disabled(user_id(leaver), true))
    }

    anns = ann.open_tab("/applications")
    expect anns.texts(css(".application .badge")) == ["The employer has left"]
    expect anns.count(css(".timeline")) == 0 and anns.is_visible("Withdraw from Houses")

    watts = watt.open_tab("/applicants")
    expect watts.texts(css(".application .badge")) == ["No longer at the school"]
    expect watts.count(css("nav .count")) == 0
    expect not watts.is_visible("Accept bo") and watts.is_visible("Decline bo")
  })
}

test "an application is on hold while its posting is down, and waiting once that's released"
    with scenarios, test_tabs {
  play(() => {
    (school, volt, posting) = wireman_posted()
    (ann, bob, admin) = (school.apprentice("ann"), school.apprentice("bob"), school.coordinator)
    (_, made) = (place(ann, volt, posting, 1, 4), apply_for(ann, posting, 6, 9))
    (ranking, reading) = (Server.matches.ranked(none, :total), Server.matches.one(posting.id))

    admin.send(Server.placements.take_down(posting.id))
    expect ann.send(ranking).matches.is_empty() and bob.send(ranking).matches.is_empty()
    expect bob.send(reading) fails e and e.kind is :not_found
    expect apply_for(bob, posting, 1, 4) fails e and e.kind is :not_found
    expect apply_for(ann, posting, 11, 12) fails e and e.message.contains("taken this posting down")
    expect ann.open_tab("/matches/{posting.id}").is_visible("$24 an hour")
    expect ann.send(Server.progress.of(none)).tallies[0].booked == 160

    (anns, volts) = (ann.open_tab("/applications"), volt.open_tab("/applicants"))
    for tab in [anns, volts] {
      expect tab.texts(css(".group-unanswered .badge"))
        == ["On hold", "The school took the posting down"]
      expect tab.texts(css(".group-placed .badge"))
        == ["Accepted", "The school took the posting down"]
    }

    expect anns.texts(css(".group-unanswered button")) == ["Withdraw"]
    expect volts.texts(css(".group-unanswered :is(a, button)")) == ["See hours", "Decline"]
    expect volts.count(css("nav .count")) == 0
    anns.close()
    volts.close()

    expect_held_down(volt, posting, made)
    volt_id = user_id(volt)
    for is_disabled in [true, false] {
      admin.send(Server.people.set_disabled(volt_id, is_disabled))
    }

    boss = signed_in("volt")
    expect_held_down(boss, posting, made)

    wait(168h * 2)
    admin.send(Server.placements.release(posting.id))
    expect boss.send(Server.placements.one(posting.id)).availability is :closed
    expect ann.send(ranking).matches.is_empty() and bob.send(ranking).matches.is_empty()
    expect boss.send(Server.inbox.waiting_count()) == 1
    boss.send(accepting(made))
    expect ann.send(Server.progress.of(none)).tallies[0].booked == 320

    boss.send(Server.placements.reopen(posting.id))
    best = bob.send(ranking).matches[0]
    expect best.posting.id == posting.id
    expect best.fit?.useful_hours == 400 and best.fit?.free == span(week(3), week(12))
  })
}

fn expect_held_down(volt: TestClient, posting: Posting, made: Agreement) {
  expect volt.send(Server.inbox.waiting_count()) == 0
  for call in [accepting(made), Server.placements.reopen(posting.id)] {
    expect volt.send(call) fails e and e.message == "The school has taken this posting down."
  }

  expect volt.send(Server.placements.release(posting.id)) fails e and e.kind is :forbidden
}

// What can happen between an application and its answer.
type Happening =
  | set_apprentice_disabled(Bool)
  | set_employer_disabled(Bool)
  | set_employer_role(Role)
  | close_posting
  | take_down
  | release
  | accept_rival
  | next_week

type Happenings = List<Happening> where it.size <= 4

test "an application is shown as waiting just when it can be accepted" (happenings: Happenings)
    with scenarios {
  set_time_limit(5m)
  play(() => {
    (school, volt, watt) = (School(), employer("volt"), employer("watt"))
    (ann, admin) = (school.apprentice("ann"), school.coordinator)
    (ann_id, volt_id) = (user_id(ann), user_id(volt))
    houses = school.post(volt, details("Houses", [40]))
    made = apply_for(ann, houses, 1, 4)
    rival = apply_for(ann, school.post(watt, details("Flats", [40])), 4, 5)
    var position = Position { role: :employer }, is_volt_disabled = false
    for happening in happenings {
      match happening {
        :set_apprentice_disabled(is_on) => admin.send(Server.people.set_disabled(ann_id, is_on))
        :set_employer_disabled(is_on) => {
          admin.send(Server.people.set_disabled(volt_id, is_on))
          is_volt_disabled = is_on
        }
        :set_employer_role(role) => {
          change = Edit.of(position, Position { role, program_id: school.program_id })
          position = admin.send(Server.people.set_position(volt_id, change))
        }
        :close_posting => admin.send(Server.placements.close(houses.id))
        :take_down => admin.send(Server.placements.take_down(houses.id))
        :release => admin.send(Server.placements.release(houses.id))
        :accept_rival => _ = watt.post_call(accepting(rival))
        :next_week => wait(168h)
      }
    }

    is_waiting = admin.send(Server.inbox.sent(ann_id)).cards[0].stage is :waiting
    boss = if is_volt_disabled { volt } else { signed_in("volt") }
    counted = boss.send(Server.inbox.waiting_count()) catch _ { 0 }
    is_accepted = boss.post_call(accepting(made)).status() == 200
    expect (is_waiting, counted) == (is_accepted, Int(is_accepted))
  })
}
