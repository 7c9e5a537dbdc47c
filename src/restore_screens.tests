// The Restore button. restoring.tests tries the server by itself.
import calls { Seen }
import test_tabs { BrowserTab, css }
import server/scenarios { TestClient, checkpoint, wait }
import ../share/weeks { span }
import ./applications { Agreement }
import ./endings
import ./inbox
import ./logbook
import ./main { play }
import ./matches
import ./people { invited }
import ./placements
import ./school {
  after_weeks, ann_at_plant, apply_for, canceling, only_mail_to, place, recorded_plus_booked, slot,
  Town, user_id, week,
}
import ./timesheets

fn badges(tab: BrowserTab) -> List<Text> { tab.texts(css(".application .badge")) }

fn weeks_due(coordinator: TestClient) -> List<Int> {
  coordinator.send(Server.logbook.due()).map(it => Int(it.slot.week) - week(0))
}

fn restore_from_their_screen(coordinator: TestClient, apprentice: TestClient) -> BrowserTab {
  office = coordinator.open_tab("/apprentices/{user_id(apprentice)}")
  office.click("Restore Plant")
  office.click("Restore it")
  office
}

test "a coordinator restores a placement from the apprentice's screen, once they've confirmed"
    with scenarios, test_tabs {
  play(() => {
    (Town { school, ann, ohm, .. }, _) = ann_at_plant()
    shop = ohm.open_tab("/applicants")
    shop.click("Cancel ann")
    expect shop.has_text(css("dialog"), "A coordinator may be able to restore it.")
    shop.click("Cancel it")

    office = school.coordinator.open_tab("/apprentices/{user_id(ann)}")
    office.click("Restore Plant")
    expect office.is_visible("Restore this placement for ann?")
    expect office.has_text(css("dialog"), "Plant, at Ohm · May 24 – Jun 20, 2027")
    office.click("Not now")
    expect badges(office) == ["Canceled"] and recorded_plus_booked(ann) == "0+0 0+0 0+0"

    office.click("Restore Plant")
    office.click("Restore it")
    expect badges(office) == ["Accepted"] and not office.is_visible("Restore Plant")
    expect office.is_visible("The placement has been restored.")
    expect office.texts(css(".message")) == ["ann: I have my own tools.", "ohm: Come at seven."]
    expect recorded_plus_booked(ann) == "0+0 0+0 0+160"
  })
}

test "only a coordinator has the button, and only on what was canceled" with scenarios, test_tabs {
  play(() => {
    (Town { school, ann, ohm, plant, .. }, held) = ann_at_plant()
    ann.send(canceling(held))
    ann.send(Server.applications.withdraw(Seen.of(apply_for(ann, plant, 12, 12))))
    ohm.send(Server.applications.decline(Seen.of(apply_for(ann, plant, 13, 13)), ""))
    _ = apply_for(ann, plant, 14, 14)
    for (person, path, buttons) in [
      (ann, "/applications", 0),
      (ohm, "/applicants", 0),
      (ohm, "/placements/{plant.id}", 0),
      (school.coordinator, "/placements/{plant.id}", 1),
      (school.coordinator, "/apprentices/{user_id(ann)}", 1),
    ] {
      tab = person.open_tab(path)
      expect badges(tab).size == 4 and tab.count(css("button", text: "Restore")) == buttons
    }
  })
}

test "weeks that were cut stay cut, and a closed posting stays closed" with scenarios, test_tabs {
  play(() => {
    (Town { school, ann, ohm, plant, .. }, held) = ann_at_plant()
    ann.send(Server.endings.end_early(Seen.of(held), week(13)))
    shorter = Agreement { ..held, weeks: span(week(12), week(13)) }
    ann.send(canceling(shorter))
    ohm.send(Server.placements.close(plant.id))

    office = school.coordinator.open_tab("/placements/{plant.id}")
    office.click("Restore ann")
    expect office.is_visible("Restore this placement for ann?")
    expect office.has_text(css("dialog"), "Plant, at Ohm · May 24 – Jun 6, 2027")
    office.click("Restore it")
    expect ann.send(Server.inbox.sent(none)).cards.map(it => it.agreement) == [shorter]
    expect recorded_plus_booked(ann) == "0+0 0+0 0+80" and office.is_visible("Closed")
    ranked = ann.send(Server.matches.ranked(none, :total)).matches
    expect ranked.map(it => it.posting.description.title).sorted() == ["Hospital", "Houses"]
  })
}

test "a placement that's restored part way has its past weeks due" with scenarios, test_tabs {
  play(() => {
    (_, held) = ann_at_plant()
    (ann, admin) = after_weeks(14)
    admin.send(canceling(held))
    expect weeks_due(admin).is_empty()
    expect badges(restore_from_their_screen(admin, ann)) == ["Under way"]
    expect weeks_due(admin) == [12, 13]
    admin.send(Server.timesheets.record_as_planned([slot(ann, 12), slot(ann, 13)], []))
    expect recorded_plus_booked(ann) == "0+0 0+0 80+80"
    ann.send(Server.endings.end_early(Seen.of(held), week(14)))
    expect recorded_plus_booked(ann) == "0+0 0+0 80+40"
  })
}

test "a placement that's over is restored, and can give a finish that has passed"
    with scenarios, test_tabs {
  play(() => {
    (town, held) = ann_at_plant()
    town.school.credit(town.ann, [400, 300, 40])
    town.ohm.send(canceling(held))
    (ann, admin) = after_weeks(20)
    expect admin.send(Server.placements.one(town.plant.id)).availability is :expired
    expect badges(restore_from_their_screen(admin, ann)) == ["Finished"]
    expect weeks_due(admin) == [12, 13, 14, 15]

    tab = ann.open_tab("/plan")
    expect tab.texts(css("h1")) == ["You would finish on Jun 20, 2027"]
    expect tab.has_text(css("main"), "have yet to be recorded") and tab.count(css(".steps h2")) == 0
  })
}

test "the second of two coordinators is told that it's no longer canceled"
    with scenarios, test_tabs {
  play(() => {
    (Town { school, ann, ohm, .. }, held) = ann_at_plant()
    ohm.send(canceling(held))
    path = "/apprentices/{user_id(ann)}"
    (first, second) =
      (school.coordinator.open_tab(path), invited("carol", :coordinator).0.open_tab(path))
    wait(1m)
    since = checkpoint()
    for tab in [first, second] { tab.click("Restore Plant") }
    first.click("Restore it")

    // They're told whether or not the change has reached their screen.
    wait(each(0s, 5s))
    second.click("Restore it")
    expect second.is_visible("That placement is no longer canceled.")
    for name in ["ann", "ohm"] {
      expect only_mail_to(name, since).starts_with("A placement was restored.")
    }

    second.click("Not now")
    ann.send(canceling(held))
    wait(5s)
    second.click("Restore Plant")
    second.click("Restore it")
    expect badges(second) == ["Accepted"] and recorded_plus_booked(ann) == "0+0 0+0 0+160"
  })
}

test "a refusal is shown to the coordinator" with scenarios, test_tabs {
  play(() => {
    (Town { school, ann, volt, ohm, houses, .. }, held) = ann_at_plant()
    ohm.send(canceling(held))
    _ = place(ann, volt, houses, 15, 16)
    office = restore_from_their_screen(school.coordinator, ann)
    expect office.is_visible("The apprentice has another placement in some of those weeks.")
    expect badges(office) == ["Accepted", "Canceled"]
  })
}
