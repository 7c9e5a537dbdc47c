import calls { Seen }
import tasks
import server/scenarios { kill, start, wait }
import ../share/hours { mix }
import ../share/weeks { span }
import ./account { joined }
import ./applications
import ./main { play }
import ./matches
import ./placements
import ./school {
  accepting, apply_for, details, employer, lineworker, outline, place, plan_of, recording, School,
  staying, Town, user_id, week,
}

const first_plan = "Houses 1-11 440, Plant 12-15 156, Hospital 16-25 304"

test "the plan fits in scarce work, whatever order Matches has" with scenarios {
  play(() => {
    ann = Town().ann
    expect outline(plan_of(ann)) == first_plan and plan_of(ann).finish == :in_week(week(25))
    ranked = ann.send(Server.matches.ranked(none, :total)).matches
    expect ranked.map(it => it.posting.description.title) == ["Hospital", "Houses", "Plant"]
  })
}

test "an application changes the plan only once it's accepted" with scenarios {
  play(() => {
    Town { ann, ohm, plant, .. } = Town()
    made = apply_for(ann, plant, 12, 15)
    expect outline(plan_of(ann)) == first_plan and plan_of(ann).booked.is_empty()
    expect plan_of(ann).proposals.map(it => it.applied) == [none, some(made.weeks), none]

    ohm.send(accepting(made))
    shown = plan_of(ann)
    expect outline(shown) == "Hospital 1-10 400, Houses 11-11 40, Houses 16-24 300"
    expect shown.booked.map(it => (it.title, it.weeks)) == [("Plant", made.weeks)]
    expect shown.finish == :in_week(week(24))
  })
}

test "an application that's withdrawn or has lapsed isn't shown on a step" with scenarios {
  play(() => {
    Town { ann, houses, plant, .. } = Town()
    _ = apply_for(ann, houses, 1, 2)
    ann.send(Server.applications.withdraw(Seen.of(apply_for(ann, plant, 12, 15))))
    wait(168h)
    expect plan_of(ann).proposals.filter_map(it => it.applied) == [span(week(1), week(2))]
    wait(168h)
    expect plan_of(ann).proposals.all(it => it.applied is none)
  })
}

test "of two postings that are alike, the plan has the first" with scenarios {
  play(() => {
    school = School(trade: lineworker())
    ann = school.apprentice("ann")
    school.credit(ann, [0, 300, 200])
    (volt, watt) = (employer("volt"), employer("watt"))
    _ = school.post(volt, details("Slow", [10], company: "Volt", length: 50))
    _ = school.post(volt, details("B", [40], company: "Volt", first: 3, length: 18))
    _ = school.post(watt, details("C", [40], company: "Watt", first: 3, length: 16))
    _ = school.post(volt, details("D", [40], company: "Volt", first: 3, length: 16))
    expect outline(plan_of(ann)) == "Slow 1-8 80, C 9-16 320"
    _ = ann.send(staying(1))
    expect outline(plan_of(ann)) == "Slow 1-2 20, C 3-12 380"
  })
}

test "booked hours count first for the steps, and in their own weeks for the finish"
    with scenarios {
  play(() => {
    Town { school, ann, watt, hospital, .. } = Town()
    school.credit(ann, [310, 300, 200])
    _ = place(ann, watt, hospital, 20, 27)
    watt.send(Server.placements.close(hospital.id))
    expect outline(plan_of(ann)) == "Houses 1-1 10" and plan_of(ann).finish == :in_week(week(25))
    school.credit(ann, [900, 300, 200])
    expect outline(plan_of(ann)) == "" and plan_of(ann).finish == :reached
    school.credit(ann, [900, 300, 199])
    expect outline(plan_of(ann)) == "Houses 1-1 1" and plan_of(ann).finish == :in_week(week(1))
  })
}

test "a past week counts as posted until it's recorded, and then as it was worked" with scenarios {
  play(() => {
    Town { school, ann, volt, houses, hospital, watt, .. } = Town()
    school.credit(ann, [330, 300, 200])
    _ = place(ann, volt, houses, 1, 4)
    watt.send(Server.placements.close(hospital.id))
    wait(168h * 3)
    expect plan_of(ann).finish == :in_week(week(2))
    expect plan_of(ann).booked.map(it => it.weeks) == [span(week(4), week(4))]

    school.coordinator.send(recording(ann, 1, [0]))
    expect outline(plan_of(ann)) == "" and plan_of(ann).finish == :in_week(week(3))
    school.coordinator.send(recording(ann, 2, [1]))
    expect outline(plan_of(ann)) == "" and plan_of(ann).finish == :in_week(week(4))
    school.credit(ann, [320, 300, 200])
    expect outline(plan_of(ann)) == "Houses 5-5 7" and plan_of(ann).finish == :in_week(week(5))
  })
}

test "only the apprentice and coordinators get a plan" with scenarios {
  play(() => {
    Town { school, ann, volt, houses, .. } = Town()
    reading = Server.plans.of(user_id(ann))
    expect school.coordinator.send(reading) == plan_of(ann)
    for outsider in [volt, school.apprentice("bo"), joined("cy")] {
      expect outsider.send(reading) fails e and e.kind is :not_found
    }

    _ = place(ann, volt, houses, 1, 11)
    expect volt.send(reading) fails e and e.kind is :not_found
  })
}

test "a shortest stay is saved, and only its apprentice changes it" with scenarios {
  play(() => {
    Town { school, ann, volt, houses, .. } = Town()
    (bo, ranking) = (school.apprentice("bo"), ann.send(Server.matches.ranked(none, :total)))
    _ = ann.send(staying(12))
    expect ann.send(staying(3)) fails _  // from a screen that still shows 8
    kill()
    start([])
    for other in [school.coordinator, volt] {
      expect other.send(staying(3)) fails e and e.kind is :forbidden
      expect other.send(Server.plans.leave_out(houses.id)) fails e and e.kind is :forbidden
      expect other.send(Server.plans.put_back(houses.id)) fails e and e.kind is :forbidden
    }

    shown = school.coordinator.send(Server.plans.of(user_id(ann)))
    expect shown == plan_of(ann) and shown.shortest_stay == 12
    expect outline(shown) == "Houses 1-12 448, Plant 13-15 120, Hospital 16-25 300, Houses 26-33 32"
    expect shown.finish == :in_week(week(33))
    expect outline(plan_of(bo)) == first_plan
    expect ann.send(Server.matches.ranked(none, :total)) == ranking
  })
}

test "the server refuses a stay of 0 or 53 weeks" with scenarios {
  play(() => {
    ann = School(trade: lineworker()).apprentice("ann")
    (length, status) = each((0, 400), (1, 200), (52, 200), (53, 400))
    reply =
      ann.post("/_calls/plans/set_shortest_stay", "\{\"change\":\{\"was\":8,\"now\":{length}}}")
    expect reply.status() == status
    expect plan_of(ann).shortest_stay == if status == 200 { length } else { 8 }
  })
}

test "a posting that's left out is named only while it's in the ranking" with scenarios {
  play(() => {
    Town { school, ann, volt, houses, .. } = Town()
    ranking = ann.send(Server.matches.ranked(none, :total))
    for _ in 0..2 { ann.send(Server.plans.leave_out(houses.id)) }
    shown = plan_of(ann)
    expect outline(shown) == "Hospital 1-11 410, Plant 12-15 160, Hospital 16-30 150"
    expect shown.finish == :short(mix([140, 0, 40]))
    expect shown.left_out.map(it => it.title) == ["Houses"]
    expect shown.included.map(it => it.title) == ["Hospital", "Plant"]
    expect ann.send(Server.matches.ranked(none, :total)) == ranking

    school.coordinator.send(Server.placements.take_down(houses.id))
    reply = ann.post_call(Server.plans.of(none))
    expect reply.contains("Hospital")
      and not reply.contains("Houses")
      and not reply.contains(houses.id)
    expect ann.send(Server.plans.leave_out(houses.id)) fails e and e.kind is :not_found
    school.coordinator.send(Server.placements.release(houses.id))
    expect plan_of(ann).left_out.is_empty()
    volt.send(Server.placements.reopen(houses.id))
    expect plan_of(ann) == shown

    ann.send(Server.plans.put_back(houses.id))
    expect outline(plan_of(ann)) == first_plan and plan_of(ann).left_out.is_empty()
  })
}

test "a posting that has expired is no longer listed, or left out" with scenarios {
  play(() => {
    school = School(trade: lineworker())
    ann = school.apprentice("ann")
    brief = school.post(employer("volt"), details("Brief", [40], company: "Volt", length: 1))
    ann.send(Server.plans.leave_out(brief.id))
    wait(168h)
    expect plan_of(ann).left_out.is_empty()
    expect ann.send(Server.plans.leave_out(brief.id)) fails e and e.kind is :not_found
  })
}

test "choices that are made at the same moment are all kept" with scenarios {
  play(() => {
    Town { ann, houses, plant, .. } = Town()
    simulate(only: [], () => {
      _ = tasks.map_index(3, i => match i {
        0 => ann.post_call(Server.plans.leave_out(houses.id))
        1 => ann.post_call(Server.plans.leave_out(plant.id))
        else => ann.post_call(staying(2))
      })
    })

    expect plan_of(ann).left_out.size == 2 and plan_of(ann).shortest_stay == 2
  })
}
