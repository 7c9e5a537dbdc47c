import test_tabs { css }
import server/scenarios { TestClient }
import ./inbox
import ./main { play }
import ./school {
  ann_at_work, details, employer, place, recorded_plus_booked, recording, user_id, week,
}

fn first_held(apprentice: TestClient) -> Seen<Agreement> {
  Seen.of(apprentice.send(Server.inbox.sent(none)).cards[0].agreement)
}

test "ending a placement early frees its weeks for another, which can be canceled"
    with scenarios, test_tabs {
  play(() => {
    (school, volt, ann) = ann_at_work()
    tab = ann.open_tab("/applications")
    expect not tab.is_visible("Cancel Plant")
    tab.click("End Plant early")
    tab.type("Last day", "{week(3)}")
    tab.click("End it")
    expect tab.is_visible("Plant Ltd · Mar 8 – Mar 28, 2027 · 3 weeks")
      and not tab.is_visible("End Plant early")

    _ = place(ann, volt, school.post(volt, details("Houses", [40])), 4, 5)
    expect recorded_plus_booked(ann) == "0+80 0+60 0+30"
    office = volt.open_tab("/applicants")
    office.click("Cancel ann")
    office.click("Cancel it")
    expect office.texts(css(".application .badge")) == ["Under way", "Canceled"]
    expect recorded_plus_booked(ann) == "0+0 0+60 0+30"
  })
}

test "only a coordinator cuts weeks that have begun, and never recorded ones" with scenarios {
  play(() => {
    (school, volt, ann) = ann_at_work()
    (coordinator, seen) = (school.coordinator, first_held(ann))
    for call in [Server.endings.cancel(seen), Server.endings.end_early(seen, week(2))] {
      expect ann.send(call) fails e and e.message.contains("Only the coordinator")
      expect volt.send(call) fails e and e.message.contains("Only the coordinator")
    }

    expect employer("watt").send(Server.endings.end_early(seen, week(3))) fails e
      and e.kind is :not_found
    expect volt.send(Server.endings.end_early(seen, week(each(0, 4, 5)))) fails e
      and e.message.contains("earlier weeks")

    coordinator.send(recording(ann, 2, [9]))
    for call in [Server.endings.cancel(seen), Server.endings.end_early(seen, week(1))] {
      expect coordinator.send(call) fails e and e.message.contains("Erase them first")
    }

    coordinator.send(Server.endings.end_early(seen, week(2)))
    expect recorded_plus_booked(ann) == "9+0 0+20 0+10"
    expect volt.send(Server.endings.end_early(seen, week(3))) fails e
      and e.code == "changed_elsewhere"
  })
}

test "a coordinator is offered each last day from the latest recorded week on"
    with scenarios, test_tabs {
  play(() => {
    (school, _, ann) = ann_at_work()
    office = school.coordinator.open_tab("/apprentices/{user_id(ann)}")
    expect office.is_visible("Cancel Plant")
    school.coordinator.send(recording(ann, 2, [9]))
    office.reload()
    expect not office.is_visible("Cancel Plant")
    office.click("End Plant early")
    expect office.count(css("dialog option")) == 3
    expect office.attribute(css("dialog option:nth-child(2)"), "value") == "{week(2)}"
  })
}
