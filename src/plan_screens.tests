// The Plan screen. plans.tests tries the server by itself.
import calls { Seen }
import test_tabs { BrowserTab, css, open_blank_tab }
import server/scenarios { checkpoint, wait }
import ./account { joined, sign_in_by_form }
import ./applications
import ./inbox
import ./main { play }
import ./school {
  accepting, application_count, apply_for, details, employer, lineworker, mail_counts, place,
  rewrite_hospital, School, Town, user_id,
}
import ./placements

fn steps(tab: BrowserTab) -> List<Text> { tab.texts(css(".steps h2")) }

fn tick(nth: Int) -> Text { css(".steps > li:nth-child({nth}) input") }

const apply = "Apply for the ticked steps"

test "the plan shows its finish, and each step's dates and hours" with scenarios, test_tabs {
  play(() => {
    Town { ann, plant, .. } = Town()
    tab = ann.open_tab("/")
    tab.click("Plan")
    expect tab.texts(css("h1")) == ["You would finish on Aug 29, 2027"]
    expect tab.has_text(css("main"), "A faster plan may exist.")
    expect tab.texts(css(".timeline li > div:first-child")) == [
      "Houses Mar 8 – May 23, 2027",
      "Plant May 24 – Jun 20, 2027",
      "Hospital Jun 21 – Aug 29, 2027",
    ]
    expect tab.texts(css(".steps hgroup")) == [
      "Houses Volt · Mar 8 – May 23, 2027 · 11 weeks",
      "Plant Ohm · May 24 – Jun 20, 2027 · 4 weeks",
      "Hospital Watt · Jun 21 – Aug 29, 2027 · 10 weeks",
    ]
    expect tab.texts(css(".steps .worked")) == [
      "440 h useful, of 440 h worked",
      "156 h useful, of 160 h worked",
      "304 h useful, of 400 h worked",
    ]
    expect tab.texts(css(".steps .legend"))
      == ["Wiring 396 h Motors 44 h", "Motors 156 h", "Wiring 4 h Conduit 300 h"]
    tab.click(css(".steps a", text: "Plant"))
    expect tab.address() == "/matches/{plant.id}"
  })
}

test "a step says when it has been applied for, and is shown in its place once it's booked"
    with scenarios, test_tabs {
  play(() => {
    Town { ann, ohm, plant, .. } = Town()
    made = apply_for(ann, plant, 12, 15)
    tab = ann.open_tab("/plan")
    expect tab.texts(css(".steps > li:nth-child(2) .applied"))
      == ["Applied for May 24 – Jun 20, 2027, with no answer yet"]
    expect tab.count(css(".applied")) == 1
    expect tab.is_disabled(tick(2)) and not tab.is_disabled(tick(1))

    ohm.send(accepting(made))
    wait(5s)
    expect tab.is_visible("You would finish on Aug 22, 2027")
    expect steps(tab) == ["Hospital", "Houses", "Plant", "Houses"]
    expect tab.texts(css(".steps > li:nth-child(3)"))
      == ["Plant Ohm · May 24 – Jun 20, 2027 · 4 weeks Booked"]
    expect tab.texts(css(".timeline li:nth-child(3)")) == ["Plant May 24 – Jun 20, 2027 · booked"]
    expect tab.count(css(".lane span")) == 4 and tab.count(css(".lane .waiting")) == 3
    expect tab.attribute(css(".timeline li:nth-child(3) .lane span"), "style")
      == "left: 48%; width: 16%;"
  })
}

test "with no finish there's no date, but what each kind would lack" with scenarios, test_tabs {
  play(() => {
    Town { school, ann, houses, hospital, plant, .. } = Town()
    school.coordinator.send(Server.placements.close(houses.id))
    tab = ann.open_tab("/plan")
    expect tab.texts(css("h1")) == ["You wouldn't finish on this plan"]
    expect tab.has_text(css("main"), "faster plan may exist.")
    expect tab.texts(css(".shortfall li")) == ["Wiring 140 h", "Motors 40 h"]

    for posting in [hospital, plant] {
      school.coordinator.send(Server.placements.close(posting.id))
    }

    wait(5s)
    expect tab.texts(css(".shortfall li")) == ["Wiring 400 h", "Conduit 300 h", "Motors 200 h"]
    expect steps(tab).is_empty() and tab.has_text(css(".empty"), "no posting that's included")
  })
}

test "only recorded hours make someone finished" with scenarios, test_tabs {
  play(() => {
    Town { school, ann, volt, houses, .. } = Town()
    school.credit(ann, [390, 300, 200])
    _ = place(ann, volt, houses, 1, 1)
    wait(168h * 2)
    tab = ann.open_tab("/plan")
    expect tab.is_visible("You would finish on Mar 14, 2027")
    expect tab.has_text(css("main"), "have yet to be recorded")
    school.credit(ann, [900, 300, 200])
    wait(5s)
    expect tab.is_visible("You have finished") and steps(tab).is_empty()
  })
}

test "a coordinator reads an apprentice's plan, and nobody else can" with scenarios, test_tabs {
  play(() => {
    Town { school, ann, volt, houses, plant, .. } = Town()
    office = school.coordinator.open_tab("/apprentices/{user_id(ann)}")
    office.click("Their plan")
    expect office.texts(css("h1")) == ["ann would finish on Aug 29, 2027"]
    expect steps(office) == ["Houses", "Plant", "Hospital"]
    expect office.count(css("main input, main button")) == 0
    office.click(css(".steps a", text: "Plant"))
    expect office.address() == "/placements/{plant.id}"

    _ = place(ann, volt, houses, 1, 11)
    for outsider in [volt, school.apprentice("bo"), joined("cy")] {
      tab = outsider.open_tab("/apprentices/{user_id(ann)}/plan")
      expect tab.is_visible("Back to the start") and steps(tab).is_empty()
    }
  })
}

test "an apprentice sets their shortest stay, and the coordinator sees it"
    with scenarios, test_tabs {
  play(() => {
    Town { school, ann, .. } = Town()
    tab = ann.open_tab("/plan")
    expect tab.value("Shortest stay, in weeks") == "8"
    for refused in ["0", "53"] {
      tab.type("Shortest stay, in weeks", refused)
      tab.click("Save")
      expect tab.is_visible("Enter from 1 to 52 whole weeks.") and steps(tab).size == 3
    }

    tab.type("Shortest stay, in weeks", "12")
    tab.click("Save")
    expect steps(tab) == ["Houses", "Plant", "Hospital", "Houses"]
    expect tab.is_visible("You would finish on Oct 24, 2027")
    office = school.coordinator.open_tab("/apprentices/{user_id(ann)}/plan")
    expect office.is_visible("Shortest stay: 12 weeks")
    expect office.texts(css(".steps hgroup")) == tab.texts(css(".steps hgroup"))
  })
}

test "Save lines up with the shortest stay's box, even above a message" with scenarios, test_tabs {
  play(() => {
    tab = Town().ann.open_tab("/plan")
    for width in [320, 1280] {
      tab.resize(width, 800)
      for typed in ["0", "9"] {
        tab.type("Shortest stay, in weeks", typed)
        tab.click("Save")
        (field, save) = (tab.bounding_box(css(".stay input")), tab.bounding_box("Save"))
        expect (save.y, save.height) == (field.y, field.height) and save.x > field.x + field.width
        if typed == "0" {
          expect not tab.bounding_box(css(".field-error")).overlaps(field)
        }
      }
    }
  })
}

test "a posting is left out and put back, and isn't named while it's taken down"
    with scenarios, test_tabs {
  play(() => {
    Town { school, ann, volt, houses, .. } = Town()
    tab = ann.open_tab("/plan")
    tab.click("Leave out Houses")
    expect steps(tab) == ["Hospital", "Plant", "Hospital"]
    expect tab.texts(css(".left-out a")) == ["Houses"]
    office = school.coordinator.open_tab("/apprentices/{user_id(ann)}/plan")
    expect office.texts(css(".left-out li")) == ["Houses Volt · Mar 8, 2027 – Feb 4, 2029"]

    school.coordinator.send(Server.placements.take_down(houses.id))
    wait(5s)
    expect tab.is_visible("Nothing is left out.") and not tab.screen().contains("Houses")
    school.coordinator.send(Server.placements.release(houses.id))
    volt.send(Server.placements.reopen(houses.id))
    wait(5s)
    tab.click("Put back Houses")
    expect steps(tab) == ["Houses", "Plant", "Hospital"]
  })
}

test "a posting that's in no step can be left out too" with scenarios, test_tabs {
  play(() => {
    Town { school, ann, volt, .. } = Town()
    _ = school.post(volt, details("Sheds", [1], company: "Volt", first: 90, length: 2))
    tab = ann.open_tab("/plan")
    tab.click("Leave out a posting")
    expect tab.count(css("[role=option]")) == 4
    tab.type("Leave out a posting", "shed")
    tab.click(css("[role=option]"))
    expect tab.texts(css(".left-out a")) == ["Sheds"] and steps(tab).size == 3
  })
}

test "ticked steps are applied for together, but not while a change to one is unread"
    with scenarios, test_tabs {
  play(() => {
    town = Town()
    (tab, since) = (town.ann.open_tab("/plan"), checkpoint())
    expect tab.is_disabled(apply)
    tab.click(tick(3))
    expect tab.is_visible("Applying lets watt see your hours.")
    for nth in [1, 2] { tab.click(tick(nth)) }
    expect tab.is_visible("Applying lets volt, ohm and watt see your hours.")
    tab.type("A note to each employer", "I have my own tools.")

    // She's told whether or not the change has reached her screen.
    rewrite_hospital(town)
    wait(each(0s, 5s))
    tab.click(apply)
    expect tab.has_text(
      css(".together"),
      "Hospital, at Watt, from Jun 21, 2027: The employer has changed",
    )
    expect application_count(town.ann) == 0
      and mail_counts(["volt", "ohm", "watt"], since) == [0, 0, 0]

    tab.click("About the work")
    expect tab.is_visible("Nights only")
    tab.click(apply)
    expect tab.is_visible("Sent 3 applications.") and tab.count(css(".applied")) == 3
    expect tab.is_disabled(apply) and tab.value("A note to each employer") == ""
    expect mail_counts(["volt", "ohm", "watt"], since) == [1, 1, 1]
    expect town.ohm.send(Server.inbox.received(none)).cards.map(it => it.note)
      == ["I have my own tools."]
  })
}

test "a refusal writes each step's date as the rest of the screen does" with scenarios, test_tabs {
  play(() => {
    (language, hospital_start, houses_start) =
      each(("en-US", "Mar 8, 2027", "Jun 21, 2027"), ("en-GB", "8 Mar 2027", "21 Jun 2027"))
    (town, tab) = (Town(), open_blank_tab())
    _ = place(town.ann, town.ohm, town.plant, 12, 15)
    tab.set_language(language)
    tab.visit("/plan")
    sign_in_by_form(tab, "ann", "a-password")
    for nth in [1, 2, 4] { tab.click(tick(nth)) }
    rewrite_hospital(town)
    tab.click(apply)
    for refusal in [
      "Hospital, at Watt, from {hospital_start}: The employer has changed",
      "Houses, at Volt, from {houses_start}: An earlier step",
    ] {
      expect tab.has_text(css(".together"), refusal)
    }
  })
}

test "a posting that changes between being shown and being ticked is refused too"
    with scenarios, test_tabs {
  play(() => {
    town = Town()
    tab = town.ann.open_tab("/plan")
    rewrite_hospital(town)
    wait(5s)
    tab.click(tick(3))
    tab.click(apply)
    expect tab.has_text(css(".together"), "has changed") and application_count(town.ann) == 0
  })
}

test "if a ticked step drops out of the plan, the others aren't sent without it unnoticed"
    with scenarios, test_tabs {
  play(() => {
    Town { ann, ohm, plant, .. } = Town()
    tab = ann.open_tab("/plan")
    for nth in 1..=3 { tab.click(tick(nth)) }
    ohm.send(Server.placements.close(plant.id))
    wait(5s)
    tab.click(apply)
    for reason in [
      "Plant, May 24 – Jun 20, 2027: This placement is no longer taking applications.",
      "Hospital, Jun 21 – Aug 29, 2027: Your plan has changed",
    ] {
      expect tab.has_text(css(".together"), reason)
    }

    expect application_count(ann) == 0
  })
}

test "two steps at one posting are refused, and one of them isn't" with scenarios, test_tabs {
  play(() => {
    Town { ann, ohm, plant, .. } = Town()
    _ = place(ann, ohm, plant, 12, 15)
    tab = ann.open_tab("/plan")
    for nth in [1, 2, 4] { tab.click(tick(nth)) }
    expect tab.is_visible("Applying lets watt and volt see your hours.")
    tab.click(apply)
    expect tab.has_text(css(".together"), "the two can't go together")
      and application_count(ann) == 1
    tab.click(tick(4))
    tab.click(apply)
    expect application_count(ann) == 3 and tab.is_disabled(tick(4))
    expect tab.texts(css(".steps > li:nth-child(4) .applied"))
      == ["Applied for May 17 – May 23, 2027, with no answer yet"]
  })
}

test "at the limit, a step and a posting's own form are each refused in their own words"
    with scenarios, test_tabs {
  set_time_limit(2m)
  play(() => {
    Town { ann, houses, plant, .. } = Town()
    for _ in 0..199 {
      ann.send(Server.applications.withdraw(Seen.of(apply_for(ann, houses, 50, 50))))
    }

    _ = apply_for(ann, plant, 13, 14)
    tab = ann.open_tab("/plan")
    expect tab.texts(css(".steps > li:nth-child(2) .applied"))
      == ["Applied for May 31 – Jun 13, 2027, with no answer yet"]
    tab.click(tick(1))
    tab.click(apply)
    for line in [
      "No application was made.",
      "Houses, at Volt, from Mar 8, 2027: This would take you past 200 applications for weeks that haven't begun.",
    ] {
      expect tab.has_text(css(".together"), line)
    }

    tab.visit("/matches/{houses.id}")
    tab.click("Send application")
    expect tab.is_visible(
      "You've made 200 applications for weeks that haven't begun. You can make more as those begin."
    )
    expect application_count(ann) == 200
  })
}

test "changing a choice clears the ticks" with scenarios, test_tabs {
  play(() => {
    tab = Town().ann.open_tab("/plan")
    tab.click(tick(2))
    tab.type("Shortest stay, in weeks", "7")
    expect tab.is_checked(tick(2))
    tab.click(each("Save", "Leave out Hospital"))
    expect tab.is_disabled(apply) and tab.count(css(".steps input:checked")) == 0
  })
}

test "a long plan is drawn as it's scrolled to, and keeps its ticks" with scenarios, test_tabs {
  set_time_limit(2m)
  play(() => {
    school = School(trade: lineworker())
    (ann, volt) = (school.apprentice("ann"), employer("volt"))
    for i in 1..=60 {
      _ = school.post(volt, details("Job {i}", [1], company: "Volt", first: i, length: 1))
    }

    tab = ann.open_tab("/plan")
    expect tab.count(css(".lane")) == 60 and steps(tab).size < 40
    tab.click("Apply for Job 1, Mar 8 – Mar 14, 2027")
    tab.click("Apply for Job 2, Mar 15 – Mar 21, 2027")  // The row with the focus stays drawn.
    tab.scroll_by(css("html"), 0.0, 100_000.0)
    expect steps(tab).last() == "Job 60" and not steps(tab).has("Job 1")
    tab.click("Apply for Job 60, Apr 24 – Apr 30, 2028")
    tab.click(apply)
    expect application_count(ann) == 3
  })
}
