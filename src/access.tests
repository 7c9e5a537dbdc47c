import calls { Edit, ExportCall, Seen }
import server/access_test { Customer }
import server/scenarios { Reply, TestClient, anonymous, wait }
import server/two_worlds
import ../share/hours { mix }
import ../share/weeks { span }
import ./account { joined, signed_in }
import ./applications { Agreement, Request }
import ./endings
import ./main { play }
import ./people { id_of, invited, Position }
import ./placements { Posting }
import ./programs { Outline }
import ./restoring
import ./school {
  apply_for, as_seen, details, electrician, employer, place, recording, rewriting, School, slot,
  staying, user_id, week, wireman, wireman_paying, wireman_posted,
}
import ./timesheets { Sheet, Slot }
import ./inbox
import ./logbook
import ./progress
import ./matches
import ./plans

// This fails if a user can see or change what's another's, or use what's only for coordinators. It
// finds each export by itself.
test "each route keeps users apart" with scenarios {
  set_time_limit(10m)
  access_test.run(play, set_up_users, [
    :shared("/_calls/account/join"),
    :shared("/_calls/reset/*"),
    :shared("/_calls/programs/list"),
    :shared_input("/_calls/placements/*", "program_id"),
  ])
}

// The tests below play a scene twice, changing only a secret, and fail if any route then sends an
// outsider something different.
test "an apprentice's hours make no difference to an employer they haven't applied to"
    with scenarios {
  set_time_limit(10m)
  two_worlds.run(play, worlds => {
    (school, volt, watt) = (School(), employer("volt"), employer("watt"))
    (ann, bo) = (school.apprentice("ann"), school.apprentice("bo"))

    // Ann withdrew one application to Watt, and another will lapse. Watt has a second applicant.
    flats = school.post(watt, details("Flats", [20, 20]))
    ann.send(Server.applications.withdraw(Seen.of(apply_for(ann, flats, 5, 9))))
    _ = (
      apply_for(ann, school.post(watt, details("Shops", [20, 20])), 1, 2),
      apply_for(bo, flats, 5, 9),
    )
    bo.send(applying_as_a_step(school.post(watt, details("Sheds", [20])), 5, 9))
    held = place(ann, volt, school.post(volt, details("Houses", [40])), 1, 2)
    wait(168h * 2)
    _ = worlds.secretly_either(
      owner: school.coordinator,
      outsiders: [watt, bo],
      () => give_hours(school, ann, credit: [190, 90], worked: [37]),
      () => give_hours(school, ann, credit: [15, 0, 50], worked: [4, 11]),
    )

    for outsider in [watt, bo] {
      try_to_end(outsider, held)
      guess_at_hours(outsider, slot(ann, 1), [37, 0, 0])
      _ = outsider.post_call(Server.matches.ranked(user_id(ann), :total))
      _ = outsider.post_call(Server.matches.ranked(user_id(ann), :share))
      _ = outsider.post_call(Server.plans.of(user_id(ann)))
    }
  })
}

// two_worlds can't make up the arguments of these routes. It compares the replies to these calls.
fn try_to_end(outsider: TestClient, held: Agreement) {
  _ = outsider.post_call(Server.endings.cancel(Seen.of(held)))
  _ = outsider.post_call(Server.endings.end_early(Seen.of(held), held.weeks.first))
  _ = outsider.post_call(Server.restoring.restore(Seen.of(Agreement { ..held, status: :canceled })))
}

fn applying_as_a_step(posting: Posting, first: Int, last: Int) -> ExportCall<()> {
  wanted = span(week(first), week(last))
  step = Request { placement_id: posting.id, offer: as_seen(posting).value, wanted }
  Server.applications.apply_together(Seen.of([step]), "")
}

fn guess_at_hours(outsider: TestClient, worked: Slot, amounts: [Int]) {
  guess = Sheet { hours: mix(amounts) }
  _ = outsider.post_call(Server.timesheets.record(worked, guess))
  _ = outsider.post_call(Server.timesheets.record_as_planned([worked], []))
  _ = outsider.post_call(Server.timesheets.correct(worked, Edit.of(guess, guess)))
  _ = outsider.post_call(Server.timesheets.erase(worked, Seen.of(guess)))
}

fn give_hours(school: School, apprentice: TestClient, credit: [Int], worked: [Int]) -> Reply {
  school.credit(apprentice, credit)
  school.coordinator.post_call(recording(apprentice, 1, worked))
}

test "an employer who has been applied to learns an apprentice's totals, and nothing more"
    with scenarios {
  set_time_limit(10m)
  two_worlds.run(play, worlds => {
    (school, volt, watt, rival) = (School(), employer("volt"), employer("watt"), employer("ohm"))
    ann = school.apprentice("ann")

    // Ann works for Volt, and is waiting for two answers from Watt.
    held = place(ann, volt, school.post(volt, details("Houses", [40])), 1, 4)
    ann.send(applying_as_a_step(school.post(watt, details("Flats", [20, 20])), 9, 10))
    spare = apply_for(ann, school.post(watt, details("Shops", [20, 20])), 9, 10)
    plant = school.post(rival, details("Plant", [0, 20, 10]))
    wait(168h * 3)

    // Her totals are the same in both worlds. What differs is when and how she came by them, and
    // what she and the rival have agreed and written.
    _ = worlds.secretly_either(
      owner: school.coordinator,
      outsiders: [volt, watt],
      () => {
        _ = place(ann, rival, plant, 5, 6, note: "You're my first choice.", reply: "Come at seven.")
        school.credit(ann, [100, 20])
        school.coordinator.post_call(recording(ann, 1, [30, 10]))
      },
      () => {
        _ = place(ann, rival, plant, 7, 8, note: "I have my own tools.", reply: "Bring boots.")
        school.credit(ann, [110, 30])
        school.coordinator.post_call(recording(ann, 2, [20]))
      },
    )

    for outsider in [volt, watt] {
      totals = outsider.send(Server.progress.of(user_id(ann))).tallies
      expect totals.map(it => "{it.recorded}+{it.booked}") == ["130+120", "30+40", "0+20"]
      try_to_end(outsider, held)
      guess_at_hours(outsider, slot(ann, 1), [30, 10, 0])
      _ = outsider.post_call(Server.matches.ranked(user_id(ann), :total))
      _ = outsider.post_call(Server.matches.ranked(user_id(ann), :share))
      _ = outsider.post_call(Server.plans.of(user_id(ann)))
      _ = outsider.post_call(Server.applications.decline(Seen.of(spare), ""))
    }
  })
}

test "what a posting says once it's taken down makes no difference to those who haven't applied"
    with scenarios {
  set_time_limit(10m)
  two_worlds.run(play, worlds => {
    (school, volt, posting) = wireman_posted()
    (ann, watt) = (school.apprentice("ann"), employer("watt"))
    bob = with_password_changed(school.apprentice("bob"))
    ann.send(Server.applications.withdraw(Seen.of(apply_for(ann, posting, 1, 4))))

    // Bob has applied to Volt, but for something else.
    other = apply_for(bob, school.post(volt, details("Houses", [40])), 1, 4)
    bob.send(applying_as_a_step(school.post(volt, details("Flats", [40])), 1, 4))
    school.coordinator.send(Server.placements.take_down(posting.id))
    _ = worlds.secretly_either(
      owner: volt,
      outsiders: [bob, watt],
      () => volt.post_call(rewriting(posting, wireman())),
      () => volt.post_call(rewriting(posting, wireman_paying("$15 an hour"))),
    )

    expect ann.send(Server.matches.one(posting.id)).found.posting.availability is :taken_down
    for outsider in [bob, watt] {
      _ = outsider.post_call(Server.matches.one(posting.id))
      _ = outsider.post_call(
        Server.applications.apply(posting.id, as_seen(posting), other.weeks, "")
      )
      _ = outsider.post_call(applying_as_a_step(posting, 1, 4))
      _ = outsider.post_call(rewriting(posting, wireman()))
    }
  })
}

test "an apprentice's choices make no difference to another, or to an employer who has accepted them"
    with scenarios {
  set_time_limit(10m)
  two_worlds.run(play, worlds => {
    (school, volt, posting) = wireman_posted()
    (ann, bo) = (school.apprentice("ann"), with_password_changed(school.apprentice("bo")))
    (held, spare) = (place(ann, volt, posting, 1, 4), apply_for(ann, posting, 9, 10))
    bo.send(applying_as_a_step(posting, 1, 4))
    _ = worlds.secretly_either(
      owner: ann,
      outsiders: [volt, bo],
      () => ann.post_call(staying(3)),
      () => ann.post_call(Server.plans.leave_out(posting.id)),
    )

    for outsider in [volt, bo] {
      _ = outsider.post_call(Server.plans.of(user_id(ann)))
      _ = outsider.post_call(Server.applications.decline(Seen.of(spare), ""))
      _ = outsider.post_call(Server.endings.end_early(Seen.of(held), week(2)))
    }
  })
}

test "only a coordinator can tell what a member's email address is" with scenarios {
  set_time_limit(10m)
  two_worlds.run(play, worlds => {
    (school, bo, position) = (School(), employer("bo"), Position { role: :employer })
    admin = school.coordinator
    _ = worlds.secretly_either(
      owner: admin,
      outsiders: [bo, anonymous()],
      () => admin.post_call(Server.people.invite("Ann", "ann@example.com", position)),
      () => admin.post_call(Server.people.invite("Ann", "amy@example.com", position)),
    )

    ann = admin.send(Server.people.list()).first_where(it => it.name == "Ann") else never
    anns_week = Slot { apprentice_id: ann.id, week: week(0), application_id: "" }
    for outsider in [bo, anonymous()] {
      guess_at_hours(outsider, anns_week, [40])
      _ = outsider.post_call(Server.placements.post(school.program_id, details("Houses", [40])))
      _ = outsider.post_call(Server.account.change_password("a-wrong-one", "ann@example.com"))
    }
  })
}

// Each of the two customers is an apprentice and their employer, in a program of their own.
fn set_up_users(name: Str) -> Customer {
  (admin, signed_out, newcomer) = (signed_in("admin"), joined("old-{name}"), joined("new-{name}"))
  expect signed_out.post("/_calls/sign_out", "").status() == 204
  program_id = admin.send(Server.programs.add(Outline { ..electrician(), name: "Trade {name[0]}" }))
  school = School { coordinator: admin, program_id }
  (boss, apprentice) = (employer("boss-{name}"), with_password_changed(school.apprentice(name)))
  (leaver, leaver_id) = invited("left-{name}", :coordinator)
  leave_invited(school, name)
  work_together(school, name, apprentice, boss)
  Customer {
    people: [boss, apprentice],
    staff: [copy admin],
    staff_only: [
      "/_calls/people/*",
      "/_calls/placements/take_down",
      "/_calls/placements/release",
      "/_calls/programs/add",
      "/_calls/programs/update",
      "/_calls/progress/roster",
      "/_calls/restoring/restore",
      "/_calls/logbook/set_credit",
      "/_calls/logbook/due",
      "/_calls/logbook/due_count",
      "/_calls/timesheets/*",
    ],
    refused: [(signed_out, "/_calls/account/me"), (newcomer, all_but_accounts)],
    leavers: [(leaver, admin.new_call(Server.people.set_disabled(leaver_id, true)))],
  }
}

// The new password is the same as the old, so that the test can send this request again.
fn with_password_changed(person: TestClient) -> TestClient {
  person.with_login(person.post_call(Server.account.change_password("a-password", "a-password")))
}

// This gives the test a request that sets each role, and invitations that it can withdraw.
fn leave_invited(school: School, name: Str) {
  admin = school.coordinator
  for position in [
    Position { role: :apprentice, program_id: school.program_id },
    Position { role: :employer },
    Position { role: :coordinator },
  ] {
    guest: Text = "{position.role.name}-{name}"
    admin.send(Server.people.invite(guest, "{guest}@example.com", position))
    _ = admin.send(Server.people.set_position(id_of(admin, guest), Edit.of(position, position)))
  }
}

// Takes an application down each path, so that the test has a working request for every route.
fn work_together(school: School, name: Str, apprentice: TestClient, boss: TestClient) {
  now: Int = Int(apprentice.send(Server.inbox.sent(none)).this_week) - week(0)
  posting = school.post(boss, details("Houses of {name}", [30, 10, 0], length: 40))
  school.coordinator.send(Server.placements.take_down(posting.id))
  school.coordinator.send(Server.placements.release(posting.id))
  boss.send(Server.placements.reopen(posting.id))
  apprentice.send(Server.plans.leave_out(posting.id))
  apprentice.send(Server.plans.put_back(posting.id))
  _ = apprentice.send(staying(5))
  _ = place(apprentice, boss, posting, now + 1, now + 2)
  held = place(apprentice, boss, posting, 10, 14)
  boss.send(Server.endings.cancel(Seen.of(held)))
  school.coordinator.send(Server.restoring.restore(Seen.of(Agreement {
    ..held,
    status: :canceled,
  })))

  boss.send(Server.endings.cancel(Seen.of(held)))
  apprentice.send(
    Server.endings.end_early(Seen.of(place(apprentice, boss, posting, 20, 24)), week(23))
  )
  boss.send(
    Server.applications.decline(Seen.of(apply_for(apprentice, posting, 30, 31)), "No, {name}.")
  )
  apprentice.send(Server.applications.withdraw(Seen.of(apply_for(apprentice, posting, 30, 32))))
  _ = apply_for(apprentice, posting, 30, 34)
  flats = school.post(boss, details("Flats of {name}", [30, 10, 0], length: 40))
  apprentice.send(applying_as_a_step(flats, 35, 36))
  _ = (
    apprentice.send(Server.logbook.of(none)),
    apprentice.send(Server.matches.ranked(none, :total)),
    apprentice.send(Server.plans.of(none)),
  )

  // Both set-ups have to fit in the 30 days that a session lasts.
  wait(168h * 2)

  // These only work once. The test has the others try them first, if they've no more to send.
  (admin, worked) = (school.coordinator, slot(apprentice, now + 1))
  _ = admin.send(
    Server.logbook.set_credit(worked.apprentice_id, Edit.of(mix([0, 0, 0]), mix([20, 30, 40])))
  )
  admin.send(Server.timesheets.record_as_planned([worked], []))
  admin.send(Server.timesheets.erase(worked, Seen.of(Sheet { hours: mix([30, 10, 0]) })))
  admin.send(Server.timesheets.record(worked, Sheet { hours: mix([33]) }))
}

const all_but_accounts =
  "/_calls/* except /_calls/account/* /_calls/reset/* /_calls/session /_calls/sign_out"
