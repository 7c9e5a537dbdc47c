// What the screens say of a placement whose employer has been disabled, or given another role.
import calls { Edit }
import test_tabs { css }
import server/scenarios { checkpoint, wait }
import ./account { signed_in }
import ./main { play }
import ./news { mail_to }
import ./people { Position }
import ./plans { plan_of, Town }
import ./restoring { after_weeks, ann_at_plant, canceling }
import ./roles { Role }
import ./school { user_id, week }
import ./timesheets { standing }

const warning = "The employer has left"

test "a placement says that its employer has left, and stays booked" with scenarios, test_tabs {
  play(() => {
    (Town { school, ann, ohm, .. }, _) = ann_at_plant()
    (admin, ohm_id) = (school.coordinator, user_id(ohm))
    wait(1m)
    since = checkpoint()
    admin.send(Server.people.set_disabled(ohm_id, true))

    (cards, plan, roster) =
      (ann.open_tab("/applications"), ann.open_tab("/plan"), admin.open_tab("/apprentices"))
    expect cards.texts(css(".group-placed .badge")) == ["Accepted", warning]
    expect plan.texts(css(".steps .badge")) == ["Booked", warning]
    expect plan.texts(css(".timeline li > div:first-child"))[2]
      == "Plant May 24 – Jun 20, 2027 · booked · {warning}"
    expect roster.texts(css("tbody td:last-child")) == ["Next: Ohm Starts May 24, 2027 {warning}"]
    expect standing(ann) == "0+0 0+0 0+160" and plan_of(ann).finish == :in_week(week(24))
    expect mail_to("ann", since) == ""

    admin.send(Server.people.set_disabled(ohm_id, false))
    wait(10s)
    for tab in [cards, plan, roster] { expect not tab.has_text(css("main"), warning) }

    demoting = Edit.of(Position { role: :employer }, Position { role: :newcomer })
    _ = admin.send(Server.people.set_position(ohm_id, demoting))
    wait(10s)
    for tab in [cards, plan, roster] {
      expect tab.has_text(css("main"), warning)
      tab.close()
    }

    (later, _) = after_weeks(16)
    expect later.open_tab("/applications").texts(css(".application .badge")) == ["Finished"]
  })
}

test "the Restore question says that the employer has left, and not that they'll be told"
    with scenarios, test_tabs {
  play(() => {
    (Town { school, ann, ohm, .. }, held) = ann_at_plant()
    disabling = Server.people.set_disabled(user_id(ohm), true)
    is_asked_first = each(false, true)
    if not is_asked_first { school.coordinator.send(disabling) }
    ann.send(canceling(held))
    office = school.coordinator.open_tab("/apprentices/{user_id(ann)}")
    office.click("Restore Plant")
    if is_asked_first { school.coordinator.send(disabling) }
    wait(10s)
    expect office.has_text(css("dialog"), warning)
    expect office.is_visible("It will be accepted again, and the apprentice will be told.")
  })
}

// The weeks on either side of the placement's first and last.
table When    | number: Int {
  long_before | 0
  before      | 11
  first       | 12
  last        | 15
  after       | 16
}

test "each screen warns just while the employer is gone, and Restore promises just the mail that goes" (
  role: Role,
  is_disabled: Bool,
  has_ann_left: Bool,
  when: When,
  is_restorer_ohm: Bool,
) with scenarios, test_tabs {
  set_time_limit(5m)
  play(() => {
    (Town { school, ann: earlier, ohm, plant, .. }, held) = ann_at_plant()
    (ann_id, ohm_id) = (user_id(earlier), user_id(ohm))
    (ann, admin) = after_weeks(when.number)
    change = Edit.of(Position { role: :employer }, Position { role, program_id: school.program_id })
    _ = admin.send(Server.people.set_position(ohm_id, change))
    if is_disabled { admin.send(Server.people.set_disabled(ohm_id, true)) }

    is_gone = is_disabled or role is not :employer
    for (person, path, part, last_week) in [
      (ann, Text("/applications"), ".application", 15),
      (admin, "/apprentices/{ann_id}", ".application", 15),
      (admin, "/placements/{plant.id}", ".application", 15),
      (ann, "/plan", ".steps", 14),  // A plan starts next Monday.
      (ann, "/plan", ".timeline", 14),
      (admin, "/apprentices/{ann_id}/plan", ".steps", 14),
      (admin, "/apprentices", "tbody", 15),
    ] {
      tab = person.open_tab(path)
      expect tab.has_text(css(part), warning) == (is_gone and when.number <= last_week)
      tab.close()
    }

    if has_ann_left { admin.send(Server.people.set_disabled(ann_id, true)) }
    row = admin.open_tab("/apprentices").texts(css("tbody tr"))[0]
    expect row.contains(warning) == (is_gone and row.contains("Ohm"))

    admin.send(canceling(held))
    wait(1m)
    restorer = if is_restorer_ohm and role is :coordinator and not is_disabled {
      signed_in("ohm")
    } else {
      admin
    }

    (office, since) = (restorer.open_tab("/apprentices/{ann_id}"), checkpoint())
    office.click("Restore Plant")
    expect office.has_text(css("dialog"), warning) == is_gone
    promise = office.texts(css("dialog form > p")).join(" ")
    office.click("Restore it")
    expect promise.contains("will be told") == (mail_to("ann", since) != "")
    expect promise.contains("the employer") == (mail_to("ohm", since) != "")
  })
}
