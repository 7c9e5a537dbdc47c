// An apprentice's logbook, and correcting it. record_screen.tests has the Record screen.
import test_tabs { BrowserTab, css }
import server/scenarios { TestClient, kill, start, wait }
import ./main { play }
import ./people { invited }
import ./school { ann_at_work, details, place, recorded_plus_booked, recording, Town, user_id }

test "a coordinator corrects a week, and then erases it" with scenarios, test_tabs {
  play(() => {
    (school, _, ann) = ann_at_work()
    school.coordinator.send(recording(ann, 1, [0, 20, 10]))
    office = school.coordinator.open_tab("/apprentices/{user_id(ann)}")
    office.click("Correct the week of Mar 8, 2027")
    office.type("Wiring", "8")
    office.click("Save")
    expect recorded_plus_booked(ann) == "8+0 20+60 10+30"
    office.click("Correct the week of Mar 8, 2027")
    office.click("Erase")
    office.click("Erase them")
    expect recorded_plus_booked(ann) == "0+0 0+80 0+40" and office.count(css("dialog")) == 0
    expect office.count(css("tbody .badge")) == 2
  })
}

test "credit, recorded weeks and a second placement add up, and no bar overflows"
    with scenarios, test_tabs {
  play(() => {
    (school, volt, ann) = ann_at_work()
    school.credit(ann, [12, 0, 25])
    school.coordinator.send(recording(ann, 1, [0, 20, 10]))
    _ = place(ann, volt, school.post(volt, details("Houses", [40])), 5, 6)
    expect recorded_plus_booked(ann) == "12+80 20+60 35+30"

    tab = ann.open_tab("/logbook")
    expect tab.is_visible("37 h credited from earlier work")
    expect tab.texts(css(".credit li")) == ["Wiring 12 h", "Motors 25 h"]
    tab.click("My hours")
    expect tab.is_visible("35 of 50 h · 15 h booked")
    expect tab.attribute(css(".kind-3 .booked"), "style") == "width: 30%;"
  })
}

// The note on Ann's first week, as her logbook shows it.
fn signed_note(ann: TestClient) -> Text {
  tab = ann.open_tab("/logbook")
  shown = tab.texts(css("tbody .about")).join("")
  tab.close()
  shown
}

test "a note stays under its writer's name when someone else corrects the hours"
    with scenarios, test_tabs {
  play(() => {
    Town { ann, volt, houses, .. } = Town()
    _ = place(ann, volt, houses, 1, 1)
    wait(168h * 2)
    [als, beas] = ["al", "bea"].map(name => {
      invited(name, :coordinator).0.open_tab("/apprentices/{user_id(ann)}")
    }) else never

    als.click("Record the week of Mar 8, 2027")
    als.type("Wiring", "30")
    als.type("Motors", "10")
    als.type("Note", "I saw her leave early on Friday")
    als.click("Save")
    correct_first_week(beas, "Motors", "8")
    for _ in 0..2 {
      expect recorded_plus_booked(ann) == "30+0 0+0 8+0"
      expect signed_note(ann) == "al: I saw her leave early on Friday"
      kill()
      start([])
    }

    correct_first_week(beas, "Note", "Left at noon on Friday")
    expect signed_note(ann) == "bea: Left at noon on Friday"
    correct_first_week(als, "Wiring", "32")
    expect signed_note(ann) == "bea: Left at noon on Friday"
      and recorded_plus_booked(ann) == "32+0 0+0 8+0"
  })
}

fn correct_first_week(office: BrowserTab, label: Str, typed: Str) {
  wait(1m)
  office.click("Correct the week of Mar 8, 2027")
  office.type(label, typed)
  office.click("Save")
}
