import test_tabs { BrowserTab, css }
import server/scenarios { TestClient, kill, start, wait }
import ./account { joined, signed_in }
import ./main { play }
import ./people { invited }
import ./school {
  ann_at_work, apply_for, details, employer, place, recorded_plus_booked, recording, School, Town,
  user_id,
}

test "a coordinator records the past weeks, and the apprentice's screens follow"
    with scenarios, test_tabs {
  play(() => {
    (school, _, ann) = ann_at_work()
    office = school.coordinator.open_tab("/record")
    expect office.texts(css("tbody td:nth-child(3)"))
      == ["Mar 8 – Mar 14, 2027", "Mar 15 – Mar 21, 2027"]
    office.click("Record ann's week of Mar 8, 2027")
    expect (office.value("Wiring"), office.value("Conduit"), office.value("Motors"))
      == ("0", "20", "10")
    office.type("Conduit", "4")
    office.type("Note", "Rained off")
    office.click("Save")
    expect office.texts(css("nav .count")) == ["1"]

    tab = ann.open_tab("/logbook")
    expect tab.texts(css("tbody tr")) == [
      "Mar 15 – Mar 21, 2027 Plant Ltd Plant Not recorded yet",
      "Mar 8 – Mar 14, 2027 Plant Ltd Plant Conduit 4 h Motors 10 h Coordinator: Rained off 14 h",
    ]

    office.click(css("tbody input"))
    office.set_network(:lost_reply(1))
    office.click("Record as planned")
    wait(45s)
    expect office.has_text(css("main"), "Nothing is waiting.")
    tab.click("My hours")
    expect tab.is_visible("You still need 306 hours")
    expect tab.texts(css(".stats dt + dd")) == ["44 h", "60 h", "246 h"]
  })
}

test "the counts leave all of Applicants and Record to be read" with scenarios, test_tabs {
  play(() => {
    (school, volt, ann) = ann_at_work()
    _ = apply_for(ann, school.post(volt, details("Houses", [40], first: 10)), 10, 11)
    for (person, link) in [
      (volt, "a[href='/applicants']"),
      (school.coordinator, "a[href='/record']"),
    ] {
      tab = person.open_tab("/")
      count = tab.bounding_box(css("nav {link} .count"))
      expect not count.overlaps(tab.bounding_box(css("nav {link} .label")))
    }
  })
}

test "no count covers a word or leaves the window, whatever its digits and the window's width"
    with scenarios, test_tabs {
  set_time_limit(3m)
  play(() => {
    (school, volt, _) = (School(), employer("volt"), joined("cy"))
    (ann, houses) =
      (school.apprentice("ann"), school.post(volt, details("Houses", [40], length: 208)))
    due = each(1, 100)
    _ = (place(ann, volt, houses, 1, due), apply_for(ann, houses, 200, 201))
    wait(168h * (due + 1))
    for (name, counts) in [("volt", "1"), ("admin", "{due} 1")] {
      tab = signed_in(name).open_tab("/account")
      expect tab.texts(css("nav .count")).join(" ") == counts
      for width in [320, 390, 768, 769, 900, 1088, 1280] {
        tab.resize(width, 800)
        words = tab.bounding_boxes(css("nav .label, .brand, .shell > header > .row"))
        expect words.all(word => word.y >= 0 and word.x + word.width <= F64(width))
        for count in tab.bounding_boxes(css("nav .count")) {
          expect not words.any(word => count.overlaps(word))
          expect count.x >= 0 and count.x + count.width <= F64(width)
          expect count.y >= 0 and count.y + count.height <= 800
        }
      }
    }
  })
}

test "a coordinator corrects a week, and then erases it" with scenarios, test_tabs {
  play(() => {
    (school, _, ann) = ann_at_work()
    school.coordinator.send(recording(ann, 1, [0, 20, 10]))
    office = school.coordinator.open_tab("/apprentices/{user_id(ann)}")
    office.click("Correct the week of Mar 8, 2027")
    office.type("Wiring", "8")
    office.click("Save")
    expect recorded_plus_booked(ann) == "8+0 20+60 10+30"
    office.click("Correct the week of Mar 8, 2027")
    office.click("Erase")
    office.click("Erase them")
    expect recorded_plus_booked(ann) == "0+0 0+80 0+40" and office.count(css("dialog")) == 0
    expect office.count(css("tbody .badge")) == 2
  })
}

test "a coordinator doesn't overwrite a week that was recorded while their form was open"
    with scenarios, test_tabs {
  play(() => {
    (school, _, ann) = ann_at_work()
    office = school.coordinator.open_tab("/record")
    office.click("Record ann's week of Mar 8, 2027")
    school.coordinator.send(recording(ann, 1, [3]))
    office.click("Save")
    expect office.has_text(css("dialog"), "That week has already been recorded for ann.")
    expect recorded_plus_booked(ann) == "3+0 0+60 0+30"
  })
}

test "credit, recorded weeks and a second placement add up, and no bar overflows"
    with scenarios, test_tabs {
  play(() => {
    (school, volt, ann) = ann_at_work()
    school.credit(ann, [12, 0, 25])
    school.coordinator.send(recording(ann, 1, [0, 20, 10]))
    _ = place(ann, volt, school.post(volt, details("Houses", [40])), 5, 6)
    expect recorded_plus_booked(ann) == "12+80 20+60 35+30"

    tab = ann.open_tab("/logbook")
    expect tab.is_visible("37 h credited from earlier work")
    expect tab.texts(css(".credit li")) == ["Wiring 12 h", "Motors 25 h"]
    tab.click("My hours")
    expect tab.is_visible("35 of 50 h · 15 h booked")
    expect tab.attribute(css(".kind-3 .booked"), "style") == "width: 30%;"
  })
}

// The note on Ann's first week, as her logbook shows it.
fn signed_note(ann: TestClient) -> Text {
  tab = ann.open_tab("/logbook")
  shown = tab.texts(css("tbody .about")).join("")
  tab.close()
  shown
}

test "a note stays under its writer's name when someone else corrects the hours"
    with scenarios, test_tabs {
  play(() => {
    Town { ann, volt, houses, .. } = Town()
    _ = place(ann, volt, houses, 1, 1)
    wait(168h * 2)
    [als, beas] = ["al", "bea"].map(name => {
      invited(name, :coordinator).0.open_tab("/apprentices/{user_id(ann)}")
    }) else never

    als.click("Record the week of Mar 8, 2027")
    als.type("Wiring", "30")
    als.type("Motors", "10")
    als.type("Note", "I saw her leave early on Friday")
    als.click("Save")
    correct_first_week(beas, "Motors", "8")
    for _ in 0..2 {
      expect recorded_plus_booked(ann) == "30+0 0+0 8+0"
      expect signed_note(ann) == "al: I saw her leave early on Friday"
      kill()
      start([])
    }

    correct_first_week(beas, "Note", "Left at noon on Friday")
    expect signed_note(ann) == "bea: Left at noon on Friday"
    correct_first_week(als, "Wiring", "32")
    expect signed_note(ann) == "bea: Left at noon on Friday"
      and recorded_plus_booked(ann) == "32+0 0+0 8+0"
  })
}

fn correct_first_week(office: BrowserTab, label: Str, typed: Str) {
  wait(1m)
  office.click("Correct the week of Mar 8, 2027")
  office.type(label, typed)
  office.click("Save")
}
