// Applying for several steps of a plan at once.
import calls { ExportCall, Seen }
import tasks
import server/scenarios { TestClient, checkpoint, kill, start, wait }
import ./applications { Request }
import ./inbox
import ./main { play }
import ./placements
import ./progress
import ./school {
  accepting, application_count, apply_for, mail_counts, outline, place, plan_of, rewrite_hospital,
  Town, user_id, week,
}

// A request for each step of their plan, as it is now.
fn steps_of(apprentice: TestClient) -> List<Request> {
  plan_of(apprentice).proposals.map(it => Request {
    placement_id: it.step.job_id,
    offer: it.offer,
    wanted: it.step.terms.weeks,
  })
}

fn applying(steps: [Request], note: Str = "") -> ExportCall<()> {
  Server.applications.apply_together(Seen.of(steps), note)
}

test "if one posting has changed nothing is made, and otherwise each step is an application"
    with scenarios {
  play(() => {
    town = Town()
    (ann, steps, since) = (town.ann, steps_of(town.ann), checkpoint())
    rewrite_hospital(town)
    expect ann.send(applying(steps)) fails e
      and e.message.lines() == [
        "No application was made.",
        "Hospital, at Watt, from 2027-06-21: The employer has changed this posting. Look it over, and apply again if it still suits you.",
      ]
    expect application_count(ann) == 0 and mail_counts(["volt", "ohm", "watt"], since) == [0, 0, 0]
    expect town.volt.send(Server.progress.of(user_id(ann))) fails e and e.kind is :not_found

    ann.send(applying(steps_of(ann), "I have my own tools."))
    expect mail_counts(["volt", "ohm", "watt"], since) == [1, 1, 1]
    for i, boss in [town.volt, town.ohm, town.watt] {
      [card] = boss.send(Server.inbox.received(none)).cards else never
      expect card.stage is :waiting and card.note == "I have my own tools."
      expect card.agreement.weeks == steps[i].wanted
      boss.send(accepting(card.agreement))
    }

    expect outline(plan_of(ann)) == "" and plan_of(ann).finish == :in_week(week(25))
  })
}

test "two steps at one posting can't go together" with scenarios {
  play(() => {
    Town { ann, ohm, plant, .. } = Town()
    _ = place(ann, ohm, plant, 12, 15)
    steps = steps_of(ann)
    expect ann.send(applying(steps)) fails e
      and e.message.lines()[1..] == [
        "Houses, at Volt, from 2027-06-21: An earlier step is at the same posting, and the two can't go together.",
      ]
    expect application_count(ann) == 1
    ann.send(applying(steps[..2]))
    expect application_count(ann) == 3
  })
}

test "steps count toward the limit together" with scenarios {
  set_time_limit(2m)
  play(() => {
    Town { ann, houses, .. } = Town()
    for _ in 0..198 {
      ann.send(Server.applications.withdraw(Seen.of(apply_for(ann, houses, 50, 50))))
    }

    steps = steps_of(ann)
    expect ann.send(applying(steps)) fails e
      and e.message.lines()[1..] == [
        "Hospital, at Watt, from 2027-06-21: This would take you past 200 applications for weeks that haven't begun.",
      ]
    expect application_count(ann) == 198
    ann.send(applying(steps[..2]))
    expect application_count(ann) == 200
    expect ann.send(applying(steps[2..])) fails e and e.message.contains("past 200")
  })
}

test "a refusal names every step that breaks one of the usual rules" with scenarios {
  play(() => {
    Town { school, ann, ohm, hospital, plant, .. } = Town()
    steps = steps_of(ann)
    _ = apply_for(ann, plant, 13, 14)
    school.coordinator.send(Server.placements.take_down(hospital.id))
    wait(168h)
    expect ann.send(applying(steps)) fails e
      and e.message.lines()[1..] == [
        "Houses, at Volt, from 2027-03-08: That week has already begun. Choose a start from next Monday on.",
        "Plant, at Ohm, from 2027-05-24: You've already applied for this. Withdraw that application to ask for other weeks.",
        "Hospital, at Watt, from 2027-06-21: This placement is no longer taking applications.",
      ]
    expect ann.send(applying([])) fails e and e.kind is :invalid
    for other in [school.coordinator, ohm] {
      expect other.send(applying(steps)) fails e and e.kind is :forbidden
    }

    expect application_count(ann) == 1
  })
}

test "steps are all made or none is, whatever else is saved at the same moment" with scenarios {
  play(() => {
    Town { ann, watt, hospital, .. } = Town()
    steps = steps_of(ann)
    simulate(only: [], () => {
      replies = tasks.map_index(3, i => match i {
        0 => ann.post_call(applying(steps))
        1 => ann.post_call(applying(steps[..2]))
        else => watt.post_call(Server.placements.close(hospital.id))
      })

      expect replies.all(reply => reply.status() < 500)
      expect replies[..2].count(reply => reply.status() == 200) == 1
      expect application_count(ann) == if replies[0].status() == 200 { 3 } else { 2 }
    })
  })
}

test "steps are kept, and aren't made twice, if they're sent again after the server is killed"
    with scenarios {
  play(() => {
    ann = Town().ann
    (same_call, steps) = (ann.with_header("idempotency-key", "k1"), steps_of(ann))
    same_call.send(applying(steps))
    kill()
    start([])
    same_call.send(applying(steps))
    expect application_count(ann) == 3
  })
}
