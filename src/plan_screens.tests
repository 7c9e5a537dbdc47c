// The Plan screen. plans.tests has the set-up, and tries the server by itself.
import test_tabs { BrowserTab, css }
import server/scenarios { wait }
import ./account { joined, signed_in }
import ./main { play }
import ./plans { Town, work }
import ./school { accepting, apply_for, place, user_id }
import ./placements

fn steps(tab: BrowserTab) -> List<Text> { tab.texts(css(".steps h2")) }

test "the plan shows its finish, and each step's dates and hours" with scenarios, test_tabs {
  play(() => {
    Town { ann, plant, .. } = Town()
    tab = ann.open_tab("/")
    tab.click("Plan")
    expect tab.texts(css("h1")) == ["You would finish on Aug 29, 2027"]
    expect tab.has_text(css("main"), "A faster plan may exist.")
    expect tab.texts(css(".timeline li > div:first-child")) == [
      "Houses Mar 8 – May 23, 2027",
      "Plant May 24 – Jun 20, 2027",
      "Hospital Jun 21 – Aug 29, 2027",
    ]
    expect tab.texts(css(".steps hgroup")) == [
      "Houses Volt · Mar 8 – May 23, 2027 · 11 weeks",
      "Plant Ohm · May 24 – Jun 20, 2027 · 4 weeks",
      "Hospital Watt · Jun 21 – Aug 29, 2027 · 10 weeks",
    ]
    expect tab.texts(css(".steps .worked")) == [
      "440 h useful, of 440 h worked",
      "156 h useful, of 160 h worked",
      "304 h useful, of 400 h worked",
    ]
    expect tab.texts(css(".steps .legend"))
      == ["Wiring 396 h Motors 44 h", "Motors 156 h", "Wiring 4 h Conduit 300 h"]
    tab.click(css(".steps a", text: "Plant"))
    expect tab.address() == "/matches/{plant.id}"
  })
}

test "a step says when it has been applied for, and is shown in its place once it's booked"
    with scenarios, test_tabs {
  play(() => {
    Town { ann, ohm, plant, .. } = Town()
    made = apply_for(ann, plant, 12, 15)
    tab = ann.open_tab("/plan")
    expect tab.texts(css(".steps > li:nth-child(2) .applied"))
      == ["Applied for May 24 – Jun 20, 2027, with no answer yet"]
    expect tab.count(css(".applied")) == 1

    ohm.send(accepting(made))
    wait(5s)
    expect tab.is_visible("You would finish on Aug 22, 2027")
    expect steps(tab) == ["Hospital", "Houses", "Plant", "Houses"]
    expect tab.texts(css(".steps > li:nth-child(3)"))
      == ["Plant Ohm · May 24 – Jun 20, 2027 · 4 weeks Booked"]
    expect tab.texts(css(".timeline li:nth-child(3)")) == ["Plant May 24 – Jun 20, 2027 · booked"]
    expect tab.count(css(".lane span")) == 4 and tab.count(css(".lane .waiting")) == 3
    expect tab.attribute(css(".timeline li:nth-child(3) .lane span"), "style")
      == "left: 48%; width: 16%;"
  })
}

test "with no finish there's no date, but what each kind would lack" with scenarios, test_tabs {
  play(() => {
    Town { school, ann, houses, hospital, plant, .. } = Town()
    school.coordinator.send(Server.placements.close(houses.id))
    tab = ann.open_tab("/plan")
    expect tab.texts(css("h1")) == ["You wouldn't finish on this plan"]
    expect tab.has_text(css("main"), "faster plan may exist.")
    expect tab.texts(css(".shortfall li")) == ["Wiring 140 h", "Motors 40 h"]

    for job in [hospital, plant] { school.coordinator.send(Server.placements.close(job.id)) }
    wait(5s)
    expect tab.texts(css(".shortfall li")) == ["Wiring 400 h", "Conduit 300 h", "Motors 200 h"]
    expect steps(tab).is_empty() and tab.has_text(css(".empty"), "no posting that's included")
  })
}

test "only recorded hours make someone finished" with scenarios, test_tabs {
  play(() => {
    Town { school, ann, volt, houses, .. } = Town()
    school.credit(ann, [390, 300, 200])
    _ = place(ann, volt, houses, 1, 1)
    wait(168h * 2)
    tab = ann.open_tab("/plan")
    expect tab.is_visible("You would finish on Mar 14, 2027")
    expect tab.has_text(css("main"), "have yet to be recorded")
    school.credit(ann, [900, 300, 200])
    wait(5s)
    expect tab.is_visible("You have finished") and steps(tab).is_empty()
  })
}

test "a coordinator reads an apprentice's plan, and nobody else can" with scenarios, test_tabs {
  play(() => {
    Town { school, ann, volt, houses, plant, .. } = Town()
    office = school.coordinator.open_tab("/apprentices/{user_id(ann)}")
    office.click("Their plan")
    expect office.texts(css("h1")) == ["ann would finish on Aug 29, 2027"]
    expect steps(office) == ["Houses", "Plant", "Hospital"]
    expect office.count(css("main input, main button")) == 0
    office.click(css(".steps a", text: "Plant"))
    expect office.address() == "/placements/{plant.id}"

    _ = place(ann, volt, houses, 1, 11)
    for outsider in [volt, school.apprentice("bo"), joined("cy")] {
      tab = outsider.open_tab("/apprentices/{user_id(ann)}/plan")
      expect tab.is_visible("Back to the start") and steps(tab).is_empty()
    }
  })
}

test "an apprentice sets their shortest stay, and the coordinator sees it"
    with scenarios, test_tabs {
  play(() => {
    Town { school, ann, .. } = Town()
    tab = ann.open_tab("/plan")
    expect tab.value("Shortest stay, in weeks") == "8"
    for refused in ["0", "53"] {
      tab.type("Shortest stay, in weeks", refused)
      tab.click("Save")
      expect tab.is_visible("Enter from 1 to 52 whole weeks.") and steps(tab).size == 3
    }

    tab.type("Shortest stay, in weeks", "12")
    tab.click("Save")
    expect steps(tab) == ["Houses", "Plant", "Hospital", "Houses"]
    expect tab.is_visible("You would finish on Oct 24, 2027")
    office = school.coordinator.open_tab("/apprentices/{user_id(ann)}/plan")
    expect office.is_visible("Shortest stay: 12 weeks")
    expect office.texts(css(".steps hgroup")) == tab.texts(css(".steps hgroup"))
  })
}

test "a posting is left out and put back, and isn't named while it's taken down"
    with scenarios, test_tabs {
  play(() => {
    Town { school, ann, volt, houses, .. } = Town()
    tab = ann.open_tab("/plan")
    tab.click("Leave out Houses")
    expect steps(tab) == ["Hospital", "Plant", "Hospital"]
    expect tab.texts(css(".left-out a")) == ["Houses"]
    office = school.coordinator.open_tab("/apprentices/{user_id(ann)}/plan")
    expect office.texts(css(".left-out li")) == ["Houses Volt · Mar 8, 2027 – Feb 4, 2029"]

    school.coordinator.send(Server.placements.take_down(houses.id))
    wait(5s)
    expect tab.is_visible("Nothing is left out.") and not tab.screen().contains("Houses")
    school.coordinator.send(Server.placements.release(houses.id))
    volt.send(Server.placements.reopen(houses.id))
    wait(5s)
    tab.click("Put back Houses")
    expect steps(tab) == ["Houses", "Plant", "Hospital"]
  })
}

test "a posting that's in no step can be left out too" with scenarios, test_tabs {
  play(() => {
    Town { school, ann, volt, .. } = Town()
    _ = school.post(volt, work("Sheds", "Volt", 90, 91, [1]))
    tab = ann.open_tab("/plan")
    tab.click("Leave out a posting")
    expect tab.count(css("[role=option]")) == 4
    tab.type("Leave out a posting", "shed")
    tab.click(css("[role=option]"))
    expect tab.texts(css(".left-out a")) == ["Sheds"] and steps(tab).size == 3
  })
}

test "an apprentice's five links fit in the window, whatever its width" with scenarios, test_tabs {
  play(() => {
    tab = Town().ann.open_tab("/plan")
    for width in [320, 390, 768, 769, 900, 1088, 1280] {
      tab.resize(width, 800)
      words = tab.bounding_boxes(css("nav .label, .brand, .shell > header > .row"))
      for i, word in words {
        expect word.x >= 0 and word.x + word.width <= F64(width)
        expect not words[..i].any(other => word.overlaps(other))
      }
    }
  })
}
