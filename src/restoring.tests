import calls { Edit }
import tasks
import server/scenarios { TestClient, checkpoint, kill, start, wait }
import ../share/weeks { span }
import ./account { joined, signed_in }
import ./endings
import ./inbox
import ./main { play }
import ./people { invited, Position }
import ./placements
import ./programs { Outline }
import ./progress
import ./school {
  accepting, ann_at_plant, apply_for, canceling, details, electrician, only_mail_to, place, plan_of,
  recorded_plus_booked, restoring, Town, user_id, week,
}

// Returns why `sender` can't restore it, having checked that nothing changed and no mail went.
fn why_refused(sender: TestClient, held: Agreement) -> Text {
  wait(1m)
  (admin, since) = (signed_in("admin"), checkpoint())
  before = all_agreements(admin)
  sender.send(restoring(held)) catch e {
    expect e.kind is :invalid | :forbidden
    expect all_agreements(admin) == before
    expect only_mail_to("ann", since) == "" and only_mail_to("ohm", since) == ""
    return e.message
  }

  "It wasn't refused."
}

fn all_agreements(admin: TestClient) -> List<Agreement> {
  admin.send(Server.placements.list()).flat_map(
    posting => admin.send(Server.inbox.received(posting.id)).cards.map(it => it.agreement)
  )
}

test "a restored placement is the same application, with its hours, and both sides are mailed"
    with scenarios {
  play(() => {
    (Town { school, ann, ohm, .. }, held) = ann_at_plant()
    ohm.send(canceling(held))
    expect recorded_plus_booked(ann) == "0+0 0+0 0+0" and plan_of(ann).finish == :in_week(week(25))
    expect ohm.send(Server.progress.of(user_id(ann))) fails e and e.kind is :not_found

    wait(1m)
    since = checkpoint()
    school.coordinator.send(restoring(held))
    for _ in 0..2 {
      [card] = ann.send(Server.inbox.sent(none)).cards else never
      expect card.agreement == held
      expect card.note == "I have my own tools." and card.reply == "Come at seven."
      expect recorded_plus_booked(ann) == "0+0 0+0 0+160"
        and plan_of(ann).finish == :in_week(week(24))
      expect ohm.send(Server.progress.of(user_id(ann))).tallies[2].booked == 160
      for name in ["ann", "ohm"] {
        expect only_mail_to(name, since).lines()[..5] == [
          "A placement was restored.",
          "",
          "Apprentice: ann",
          "Placement: Plant, at Ohm",
          "Dates: 2027-05-24 to 2027-06-20",
        ]
      }

      kill()
      start([])
    }
  })
}

test "only a coordinator restores, and only what was canceled" with scenarios {
  play(() => {
    (Town { school, ann, volt, watt, ohm, houses, hospital, .. }, held) = ann_at_plant()
    expect why_refused(school.coordinator, held) == "That placement is no longer canceled."
    ann.send(canceling(held))
    for sender in [ann, ohm, volt, school.apprentice("bo"), joined("cy")] {
      expect why_refused(sender, held) == "Only a coordinator can restore a placement."
    }

    withdrawn = apply_for(ann, houses, 20, 21)
    ann.send(Server.applications.withdraw(Seen.of(withdrawn)))
    declined = apply_for(ann, hospital, 20, 21)
    watt.send(Server.applications.decline(Seen.of(declined), ""))
    (unanswered, lapsed) = (apply_for(ann, houses, 20, 21), apply_for(ann, hospital, 1, 2))
    wait(168h * 2)
    for made in [unanswered, withdrawn, declined, lapsed] {
      expect why_refused(school.coordinator, made).contains("was never accepted")
    }
  })
}

test "a placement isn't restored over another, until that one is out of the way" with scenarios {
  play(() => {
    (Town { school, ann, volt, ohm, houses, .. }, held) = ann_at_plant()
    ohm.send(canceling(held))
    other = place(ann, volt, houses, 5, 12)
    expect why_refused(school.coordinator, held).contains("has another placement")
    ann.send(Server.endings.end_early(Seen.of(other), week(11)))

    // An application that's only waiting isn't in the way, and then can't be accepted.
    waiting = apply_for(ann, houses, 15, 16)
    school.coordinator.send(restoring(held))
    expect volt.send(accepting(waiting)) fails e and e.message.contains("another placement")
  })
}

test "a placement isn't restored while its posting is down or its apprentice has left"
    with scenarios {
  play(() => {
    (Town { school, ann, ohm, plant, .. }, held) = ann_at_plant()
    (admin, ann_id) = (school.coordinator, user_id(ann))
    ohm.send(canceling(held))
    admin.send(Server.placements.take_down(plant.id))
    expect why_refused(admin, held).contains("has taken this posting down")
    admin.send(Server.placements.release(plant.id))

    admin.send(Server.people.set_disabled(ann_id, true))
    expect why_refused(admin, held).contains("no longer at the school")
    admin.send(Server.people.set_disabled(ann_id, false))
    admin.send(restoring(held))
  })
}

test "a placement isn't restored for someone who is no longer in its program" with scenarios {
  play(() => {
    (Town { school, ann, ohm, .. }, held) = ann_at_plant()
    (admin, ann_id) = (school.coordinator, user_id(ann))
    ohm.send(canceling(held))
    plumber = admin.send(Server.programs.add(Outline { ..electrician(), name: "Plumber" }))
    was = Position { role: :apprentice, program_id: school.program_id }
    moved = Position { role: each(:newcomer, :apprentice, :coordinator), program_id: plumber }
    saved = admin.send(Server.people.set_position(ann_id, Edit.of(was, moved)))
    expect why_refused(admin, held).contains("no longer an apprentice in this posting's program")
    _ = admin.send(Server.people.set_position(ann_id, Edit.of(saved, was)))
    admin.send(restoring(held))
  })
}

test "a placement isn't restored to a posting that no longer offers its weeks" with scenarios {
  play(() => {
    (Town { school, ohm, plant, .. }, held) = ann_at_plant()
    ohm.send(canceling(held))
    change = Edit.of(
      details("Plant", [0, 0, 40], company: "Ohm", first: 12, length: 4),
      details("Plant", [0, 0, 40], company: "Ohm", first: 13, length: 4),
    )
    _ = ohm.send(Server.placements.update(plant.id, change))
    expect why_refused(school.coordinator, held).contains("no longer runs in all of those weeks")
  })
}

test "a placement isn't restored to a posting that was edited, until that's put back"
    with scenarios {
  play(() => {
    (Town { school, ann, ohm, plant, .. }, held) = ann_at_plant()
    ohm.send(canceling(held))
    posted = details("Plant", [0, 0, 40], company: "Ohm", first: 12, length: 4)
    edited = each(
      details("Plant", [40, 0, 0], company: "Ohm", first: 12, length: 4),
      details("Plant", [0, 0, 40], company: "Ohm", first: 12, length: 5),
      details("Plant", [0, 0, 40], company: "Someone else", first: 12, length: 4),
    )

    _ = ohm.send(Server.placements.update(plant.id, Edit.of(posted, edited)))
    kill()
    start([])
    expect why_refused(school.coordinator, held).contains("has changed this posting")
    _ = ohm.send(Server.placements.update(plant.id, Edit.of(edited, posted)))
    school.coordinator.send(restoring(held))
    expect recorded_plus_booked(ann) == "0+0 0+0 0+160"
    expect ohm.send(Server.placements.update(plant.id, Edit.of(posted, edited))) fails e
      and e.message.contains("can't be changed")
  })
}

test "a placement is restored though its employer has left, and they aren't mailed" with scenarios {
  play(() => {
    (Town { school, ann, ohm, .. }, held) = ann_at_plant()
    ohm.send(canceling(held))
    school.coordinator.send(Server.people.set_disabled(user_id(ohm), true))
    wait(1m)
    since = checkpoint()
    school.coordinator.send(restoring(held))
    expect recorded_plus_booked(ann) == "0+0 0+0 0+160"
    expect only_mail_to("ann", since) != "" and only_mail_to("ohm", since) == ""
  })
}

test "a coordinator doesn't restore other weeks than they were shown" with scenarios {
  play(() => {
    (Town { school, ann, .. }, held) = ann_at_plant()
    ann.send(Server.endings.end_early(Seen.of(held), week(13)))
    ann.send(canceling(Agreement { ..held, weeks: span(week(12), week(13)) }))
    expect school.coordinator.send(restoring(held)) fails e and e.code == "changed_elsewhere"
  })
}

test "of two restorings and an acceptance for the same weeks at once, just one is saved"
    with scenarios {
  play(() => {
    (Town { school, ann, volt, ohm, houses, .. }, held) = ann_at_plant()
    ohm.send(canceling(held))
    (carol, rival) = (invited("carol", :coordinator).0, apply_for(ann, houses, 15, 15))
    simulate(only: [], () => {
      replies = tasks.map_index(3, i => match i {
        0 => school.coordinator.post_call(restoring(held))
        1 => carol.post_call(restoring(held))
        else => volt.post_call(accepting(rival))
      })

      expect replies.all(reply => reply.status() < 500)
      expect replies.count(reply => reply.status() == 200) == 1
      expect recorded_plus_booked(ann)
        == if replies[2].status() == 200 { "0+36 0+0 0+4" } else { "0+0 0+0 0+160" }
    })
  })
}
