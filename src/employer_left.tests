// What the screens say of a placement whose employer has been disabled, or given another role.
import calls { Edit }
import test_tabs { css }
import server/scenarios { checkpoint, wait }
import ./account { signed_in }
import ./main { play }
import ./people { Position }
import ./roles { Role }
import ./school {
  after_weeks, ann_at_plant, apply_for, canceling, only_mail_to, place, plan_of,
  recorded_plus_booked, Town, user_id, week,
}
import ./placements

const warning = "The employer has left"

test "a placement says that its employer has left, and stays booked" with scenarios, test_tabs {
  play(() => {
    (Town { school, ann, ohm, .. }, _) = ann_at_plant()
    (admin, ohm_id) = (school.coordinator, user_id(ohm))
    wait(1m)
    since = checkpoint()
    admin.send(Server.people.set_disabled(ohm_id, true))

    (cards, plan, roster) =
      (ann.open_tab("/applications"), ann.open_tab("/plan"), admin.open_tab("/apprentices"))
    expect cards.texts(css(".group-placed .badge")) == ["Accepted", warning]
    expect plan.texts(css(".steps .badge")) == ["Booked", warning]
    expect plan.texts(css(".timeline li > div:first-child"))[2]
      == "Plant May 24 – Jun 20, 2027 · booked · {warning}"
    expect roster.texts(css("tbody td:last-child")) == ["Next: Ohm Starts May 24, 2027 {warning}"]
    expect recorded_plus_booked(ann) == "0+0 0+0 0+160"
      and plan_of(ann).finish == :in_week(week(24))
    expect only_mail_to("ann", since) == ""

    admin.send(Server.people.set_disabled(ohm_id, false))
    wait(10s)
    for tab in [cards, plan, roster] { expect not tab.has_text(css("main"), warning) }

    demoting = Edit.of(Position { role: :employer }, Position { role: :newcomer })
    _ = admin.send(Server.people.set_position(ohm_id, demoting))
    wait(10s)
    for tab in [cards, plan, roster] {
      expect tab.has_text(css("main"), warning)
      tab.close()
    }

    (later, _) = after_weeks(16)
    expect later.open_tab("/applications").texts(css(".application .badge")) == ["Finished"]
  })
}

test "the Restore question says that the employer has left, and not that they'll be told"
    with scenarios, test_tabs {
  play(() => {
    (Town { school, ann, ohm, .. }, held) = ann_at_plant()
    disabling = Server.people.set_disabled(user_id(ohm), true)
    is_asked_first = each(false, true)
    if not is_asked_first { school.coordinator.send(disabling) }
    ann.send(canceling(held))
    office = school.coordinator.open_tab("/apprentices/{user_id(ann)}")
    office.click("Restore Plant")
    if is_asked_first { school.coordinator.send(disabling) }
    wait(10s)
    expect office.has_text(css("dialog"), warning)
    expect office.is_visible("It will be accepted again, and the apprentice will be told.")
  })
}

test "the roster warns of an employer only where it names them" with scenarios, test_tabs {
  play(() => {
    (Town { school, ann, volt, ohm, houses, .. }, _) = ann_at_plant()
    _ = place(ann, volt, houses, 1, 4)
    school.coordinator.send(Server.people.set_disabled(user_id(ohm), true))
    ann_id = user_id(ann)
    for (weeks_later, has_ann_left, shown) in [
      (2, false, Text("Volt Free from Apr 5, 2027")),
      (3, false, "Next: Ohm Starts May 24, 2027 {warning}"),
      (0, true, "Has left Next: Ohm Starts May 24, 2027 {warning}"),
      (7, true, "Has left"),
      (0, false, "Ohm Free from Jun 21, 2027 {warning}"),
    ] {
      wait(168h * weeks_later)
      admin = signed_in("admin")
      admin.send(Server.people.set_disabled(ann_id, has_ann_left))
      tab = admin.open_tab("/apprentices")
      expect tab.texts(css("tbody td:last-child")) == [shown]
      tab.close()
    }
  })
}

test "an unanswered application gives one reason why it can't be accepted"
    with scenarios, test_tabs {
  play(() => {
    Town { school, ann, volt, ohm, houses, plant, .. } = Town()
    (admin, is_down) = (school.coordinator, "The school took the posting down")
    _ = apply_for(ann, plant, 12, 15)
    admin.send(Server.placements.take_down(plant.id))
    (office, badges) = (admin.open_tab("/placements/{plant.id}"), css(".application .badge"))
    expect office.texts(badges) == ["On hold", is_down]

    _ = place(ann, volt, houses, 15, 16)
    wait(10s)
    expect office.texts(badges) == ["Placed elsewhere in those weeks", is_down]
    for (leaver, reason) in [(ohm, warning), (ann, "No longer at the school")] {
      admin.send(Server.people.set_disabled(user_id(leaver), true))
      wait(10s)
      expect office.texts(badges) == [reason, is_down]
    }
  })
}

const cant_restore = "It can't be restored, since the apprentice has left."
const both_told = "It will be accepted again, and the apprentice and the employer will be told."

test "an open Restore question follows who has left, and the mail goes as it promised"
    with scenarios, test_tabs {
  play(() => {
    (Town { school, ann, ohm, plant, .. }, held) = ann_at_plant()
    (admin, ann_id) = (school.coordinator, user_id(ann))
    ohm.send(canceling(held))
    admin.send(Server.people.set_disabled(ann_id, true))
    office = admin.open_tab("/apprentices/{ann_id}")
    office.click("Restore Plant")
    expect office.is_visible(cant_restore)
    office.click("Restore it")
    expect office.is_visible("The apprentice is no longer at the school.")

    admin.send(Server.people.set_disabled(ann_id, false))
    promoting = Edit.of(Position { role: :employer }, Position { role: :coordinator })
    _ = admin.send(Server.people.set_position(user_id(ohm), promoting))
    wait(1m)
    expect office.has_text(css("dialog"), warning) and office.is_visible(both_told)

    since = checkpoint()
    office.click("Restore it")
    expect office.is_visible("The placement has been restored.")
    expect only_mail_to("ann", since).lines().last() == "https://app.example/applications"
    expect only_mail_to("ohm", since).lines().last() == "https://app.example/placements/{plant.id}"
  })
}

test "the Restore question says that an apprentice has left just if they couldn't be mailed"
    with scenarios, test_tabs {
  set_time_limit(2m)
  play(() => {
    (Town { school, ann, ohm, plant, .. }, held) = ann_at_plant()
    (admin, ann_id) = (school.coordinator, user_id(ann))
    ohm.send(canceling(held))
    (role, is_disabled, asker, promise) = each(
      (Role.apprentice, false, "admin", both_told),
      (Role.newcomer, false, "admin", cant_restore),
      (Role.employer, false, "admin", cant_restore),
      (Role.coordinator, false, "admin", both_told),
      (Role.coordinator, true, "admin", cant_restore),
      (Role.coordinator, false, "ann", cant_restore),
    )

    was = Position { role: :apprentice, program_id: school.program_id }
    _ = admin.send(Server.people.set_position(ann_id, Edit.of(was, Position { ..was, role })))
    admin.send(Server.people.set_disabled(ann_id, is_disabled))
    office = signed_in(asker).open_tab("/placements/{plant.id}")
    office.click("Restore ann")
    expect office.is_visible(promise)
  })
}

// The weeks on either side of the placement's first and last.
table When    | number: Int {
  long_before | 0
  before      | 11
  first       | 12
  last        | 15
  after       | 16
}

test "each screen warns just while the employer is gone, and Restore promises just the mail that goes" (
  role: Role,
  is_disabled: Bool,
  has_ann_left: Bool,
  when: When,
  is_restorer_ohm: Bool,
) with scenarios, test_tabs {
  set_time_limit(5m)
  play(() => {
    (Town { school, ann: earlier, ohm, plant, .. }, held) = ann_at_plant()
    (ann_id, ohm_id) = (user_id(earlier), user_id(ohm))
    (ann, admin) = after_weeks(when.number)
    change = Edit.of(Position { role: :employer }, Position { role, program_id: school.program_id })
    _ = admin.send(Server.people.set_position(ohm_id, change))
    if is_disabled { admin.send(Server.people.set_disabled(ohm_id, true)) }

    is_gone = is_disabled or role is not :employer
    for (person, path, part, last_week) in [
      (ann, Text("/applications"), ".application", 15),
      (admin, "/apprentices/{ann_id}", ".application", 15),
      (admin, "/placements/{plant.id}", ".application", 15),
      (ann, "/plan", ".steps", 14),  // A plan starts next Monday.
      (ann, "/plan", ".timeline", 14),
      (admin, "/apprentices/{ann_id}/plan", ".steps", 14),
      (admin, "/apprentices", "tbody", 15),
    ] {
      tab = person.open_tab(path)
      expect tab.has_text(css(part), warning) == (is_gone and when.number <= last_week)
      tab.close()
    }

    if has_ann_left { admin.send(Server.people.set_disabled(ann_id, true)) }
    row = admin.open_tab("/apprentices").texts(css("tbody tr"))[0]
    expect row.contains(warning) == (is_gone and row.contains("Ohm"))

    admin.send(canceling(held))
    wait(1m)
    restorer = if is_restorer_ohm and role is :coordinator and not is_disabled {
      signed_in("ohm")
    } else {
      admin
    }

    (office, since) = (restorer.open_tab("/apprentices/{ann_id}"), checkpoint())
    office.click("Restore Plant")
    expect office.has_text(css("dialog"), warning) == is_gone
    promise = office.texts(css("dialog form > p")).join(" ")
    office.click("Restore it")
    expect promise.contains("will be told") == (only_mail_to("ann", since) != "")
    expect promise.contains("the employer") == (only_mail_to("ohm", since) != "")
  })
}
