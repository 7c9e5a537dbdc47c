// These scenes call the server directly, as anyone could.
import calls { Edit }
import tasks
import server/scenarios { checkpoint, kill, start, wait }
import ./inbox
import ./main { play }
import ./people { invited }
import ./programs { Outline }
import ./progress
import ./school {
  accepting, apply_for, as_seen, details, electrician, employer, mailbox, place, School, user_id,
  wireman_posted,
}

test "placements may follow one another, but can't share a week" with scenarios {
  play(() => {
    (school, volt) = (School(), employer("volt"))
    (ann, houses) = (school.apprentice("ann"), school.post(volt, details("Houses", [10])))
    early = apply_for(ann, school.post(volt, details("Flats", [10])), 1, 4)
    _ = place(ann, volt, houses, 4, 6)
    expect volt.send(accepting(early)) fails e and e.message.contains("taken another placement")
    for (first, last) in [(1, 4), (5, 5), (6, 9), (1, 10)] {
      expect apply_for(ann, houses, first, last) fails e
        and e.message.contains("You already have a placement")
    }

    _ = (place(ann, volt, houses, 1, 3), place(ann, volt, houses, 7, 7))
    expect ann.send(Server.progress.of(none)).tallies[0].booked == 70
  })
}

test "of three employers who accept at once for the same week, one gets the apprentice"
    with scenarios {
  play(() => {
    school = School()
    (ann, bosses) = (school.apprentice("ann"), ["volt", "watt", "ohm"].map(name => employer(name)))
    made = bosses.map(boss => apply_for(ann, school.post(boss, details("Houses", [40])), 1, 4))
    simulate(only: [], () => {
      replies = tasks.map_index(3, i => bosses[i].post_call(accepting(made[i])))
      expect replies.count(reply => reply.status() == 200) == 1
      expect replies.count(reply => reply.contains("taken another placement")) == 2
    })
  })
}

test "a takedown holds, whatever is accepted, applied for or reopened at the same moment"
    with scenarios {
  play(() => {
    (school, volt, posting) = wireman_posted()
    (ann, bob) = (school.apprentice("ann"), school.apprentice("bob"))
    made = apply_for(ann, posting, 1, 4)
    simulate(only: [], () => {
      replies = tasks.map_index(4, i => match i {
        0 => school.coordinator.post_call(Server.placements.take_down(posting.id))
        1 => volt.post_call(accepting(made))
        2 => bob.post_call(Server.applications.apply(posting.id, as_seen(posting), made.weeks, ""))
        else => volt.post_call(Server.placements.reopen(posting.id))
      })

      expect replies[0].status() == 200 and replies.all(reply => reply.status() < 500)
      cards = volt.send(Server.inbox.received(none)).cards
      expect cards.count(it => it.stage is :upcoming) == Int(replies[1].status() == 200)
      expect cards.size == 1 + Int(replies[2].status() == 200)
      expect cards.all(it => it.stage is :upcoming | :on_hold)
    })

    expect volt.send(Server.placements.one(posting.id)).availability is :taken_down
  })
}

test "an application for the wrong weeks, terms or program is refused" with scenarios {
  play(() => {
    (school, volt, posted) = (School(), employer("volt"), details("Houses", [40, 0, 0], first: 0))
    (ann, houses) = (school.apprentice("ann"), school.post(volt, posted))
    expect apply_for(ann, houses, 0, 3) fails e and e.message.contains("has already begun")
    expect apply_for(ann, houses, 1, 10) fails e and e.message.contains("doesn't run in all")
    expect apply_for(volt, houses, 1, 3) fails e and e.kind is :forbidden

    plumbing =
      school.coordinator.send(Server.programs.add(Outline { ..electrician(), name: "Plumber" }))
    expect apply_for(invited("pat", :apprentice, plumbing).0, houses, 1, 3) fails e
      and e.kind is :not_found

    _ = volt.send(Server.placements.update(houses.id, Edit.of(posted, details("Houses", [
      5, 0, 0,
    ]))))
    expect apply_for(ann, houses, 1, 3) fails e and e.message.contains("The employer has changed")
    volt.send(Server.placements.close(houses.id))
    expect apply_for(ann, houses, 1, 3) fails e and e.message.contains("no longer taking")
  })
}

test "a standing application fixes the terms, and shows the employer the hours" with scenarios {
  play(() => {
    (school, volt, watt, posted) =
      (School(), employer("volt"), employer("watt"), details("Houses", [40, 0, 0]))
    (ann, houses) = (school.apprentice("ann"), school.post(volt, posted))
    school.credit(ann, [77])
    looking = Server.progress.of(user_id(ann))
    thinning = Server.placements.update(houses.id, Edit.of(posted, details("Houses", [5, 0, 0])))
    expect volt.send(looking) fails e and e.kind is :not_found

    made = apply_for(ann, houses, 1, 3)
    expect volt.send(looking).tallies[0].recorded == 77
    expect watt.send(looking) fails e and e.kind is :not_found
    expect volt.send(thinning) fails e and e.message.contains("Someone has applied")
    expect apply_for(ann, houses, 5, 6) fails e and e.message.contains("You've already applied")

    ann.send(Server.applications.withdraw(Seen.of(made)))
    expect volt.send(accepting(made)) fails e
      and e.message == "That application has been withdrawn."
    expect volt.send(looking) fails e and e.kind is :not_found
    _ = volt.send(thinning)
  })
}

test "only the employer answers, and only until the first week is over" with scenarios {
  play(() => {
    (school, volt) = (School(), employer("volt"))
    (ann, bo, houses) = (
      school.apprentice("ann"),
      school.apprentice("bo"),
      school.post(volt, details("Houses", [40])),
    )
    (anns, bos) = (apply_for(ann, houses, 1, 5), apply_for(bo, houses, 2, 5))
    expect ann.send(accepting(anns)) fails e and e.kind is :forbidden
    expect school.coordinator.send(accepting(anns)) fails e and e.kind is :forbidden
    expect employer("watt").send(accepting(anns)) fails e and e.kind is :not_found
    expect bo.send(Server.applications.withdraw(Seen.of(anns))) fails e and e.kind is :not_found
    expect volt.send(Server.applications.withdraw(Seen.of(anns))) fails e and e.kind is :forbidden

    wait(168h * 2)
    expect volt.send(accepting(anns)) fails e and e.message.contains("is over")
    volt.send(accepting(bos))
  })
}

test "an acceptance is kept, and can be sent again, after the server is killed" with scenarios {
  play(() => {
    (school, volt) = (School(), employer("volt"))
    ann = school.apprentice("ann")
    made = apply_for(ann, school.post(volt, details("Houses", [40])), 1, 2)
    same_call = volt.with_header("idempotency-key", "k1")
    same_call.send(accepting(made))
    kill()
    start([])
    same_call.send(accepting(made))
    expect ann.send(Server.progress.of(none)).tallies[0].booked == 80
  })
}

test "an apprentice can't bury an employer in applications, by withdrawing each" with scenarios {
  set_time_limit(2m)
  play(() => {
    (school, volt) = (School(), employer("volt"))
    (ann, bo) = (school.apprentice("ann"), school.apprentice("bo"))
    (houses, since) = (school.post(volt, details("Houses", [40])), checkpoint())
    for i in 0..200 {
      made = apply_for(ann, houses, if i == 0 { 1 } else { 2 }, 2)
      ann.send(Server.applications.withdraw(Seen.of(made)))
    }

    expect apply_for(ann, houses, 3, 4) fails e and e.message.contains("200 applications")
    wait(10m)
    expect mailbox("volt", since).size == 200
    _ = apply_for(bo, houses, 3, 4)

    // Just one of them was for week 1, which makes room as it begins.
    wait(168h)
    ann.send(Server.applications.withdraw(Seen.of(apply_for(ann, houses, 3, 4))))
    expect apply_for(ann, houses, 3, 4) fails e and e.message.contains("200 applications")
  })
}
