import calls { Edit, Seen }
import test_tabs { BrowserTab, css }
import server/scenarios { TestClient, wait }
import ./inbox
import ./main { play }
import ./programs { Outline }
import ./school {
  apply_for, details, electrician, employer, place, rewriting, School, user_id, week, weeks_shown,
  wireman_paying, wireman_posted,
}

// Ann has too much wiring, and needs 70 hours of conduit and 50 of motors.
fn ann_with_credit() -> (School, TestClient, TestClient) {
  (school, volt) = (School(), employer("volt"))
  ann = school.apprentice("ann")
  school.credit(ann, [260, 30])
  (school, volt, ann)
}

fn figures(tab: BrowserTab) -> List<Text> {
  tab.texts(css(".match dd")).chunks(6).map(six => six.join("; "))
}

test "postings are ranked by useful hours, with the week when each stops helping"
    with scenarios, test_tabs {
  play(() => {
    (school, volt, ann) = ann_with_credit()
    for posted in [
      details("Houses", [60]),
      details("Slow", [35, 0, 5], length: 6),
      details("Pipes", [0, 40]),
      details("Plant", [10, 20, 10], first: 2),
    ] {
      _ = school.post(volt, posted)
    }

    tab = ann.open_tab("/matches")
    expect tab.texts(css(".legend li"))
      == ["Still to find:", "Conduit 70 h", "Motors 50 h", "Wouldn't count"]
    expect tab.texts(css(".match h2")) == ["Plant", "Pipes", "Slow"]
    expect figures(tab) == [
      "120 h; in 5 weeks; 75%; 30 of 40 h in week 1; Apr 18, 2027; week 5 of 10",
      "70 h; in 2 weeks; 100%; 40 of 40 h in week 1; Mar 21, 2027; week 2 of 10",
      "30 h; in 6 weeks; 12%; 5 of 40 h in week 1; Apr 18, 2027; the last week you can take",
    ]
    expect tab.texts(css(".list a")) == ["Houses"] and tab.is_visible("Nothing that you need")

    tab.click("Best everyday fit")
    expect tab.texts(css(".match h2")) == ["Pipes", "Plant", "Slow"]
    tab.visit("/hours")
    expect tab.texts(css(".best b")) == ["120 h", "70 h", "30 h"]
    expect tab.is_visible("Pipes Ltd · helps until Mar 21, 2027")
  })
}

test "the chart shows each kind of work until it's full" with scenarios, test_tabs {
  play(() => {
    (school, volt, ann) = ann_with_credit()
    _ = school.post(volt, details("Plant", [10, 20, 10]))
    tab = ann.open_tab("/matches")
    expect tab.count(css(".phase")) == 3 and tab.count(css(".phase span")) == 5
    for (part, size) in [
      (css(".phase:nth-child(1)"), "width: 30"),
      (css(".phase:nth-child(1) .kind-2"), "height: 50"),
      (css(".phase:nth-child(2)"), "width: 10"),
      (css(".phase:nth-child(2) .kind-2"), "height: 25"),
      (css(".phase:nth-child(3) .kind-3"), "height: 25"),
    ] {
      expect tab.attribute(part, "style") == "{size}%;"
    }
  })
}

test "a booked placement takes its weeks and its hours out of the other matches"
    with scenarios, test_tabs {
  play(() => {
    (school, volt, ann) = ann_with_credit()
    _ = place(ann, volt, school.post(volt, details("Pipes", [0, 20], length: 3)), 1, 3)
    _ = school.post(volt, details("Plant", [10, 20, 10]))
    tab = ann.open_tab("/matches")
    expect figures(tab) == ["60 h; in 5 weeks; 50%; 20 of 40 h in week 1; May 2, 2027; week 5 of 7"]
    expect tab.texts(css(".list a")) == ["Pipes"] and tab.is_visible("You're booked then")
  })
}

test "a match that a booking interrupts doesn't say that it's over" with scenarios, test_tabs {
  play(() => {
    (school, volt, ann) = ann_with_credit()
    _ = place(ann, volt, school.post(volt, details("Houses", [40])), 6, 6)
    _ = school.post(volt, details("Slow", [35, 0, 5]))
    expect figures(ann.open_tab("/matches")) == [
      "25 h; in 5 weeks; 12%; 5 of 40 h in week 1; Apr 11, 2027; you're booked until Apr 18, 2027, and could come back",
    ]
  })
}

test "a match says just when its weeks are the last, and just when coming back would help"
    with scenarios, test_tabs {
  set_time_limit(2m)
  play(() => {
    (school, volt, ann) = ann_with_credit()
    (first, length, motors) = (each(1..=6), each(1, 2), each(5, 25))
    _ = place(ann, volt, school.post(volt, details("Houses", [40])), first, first + length - 1)
    plant = school.post(volt, details("Plant", [0, 0, motors], length: 6))
    tab = ann.open_tab("/matches/{plant.id}")
    (from, to) = weeks_shown(tab)
    has_later = any number in to + 1..=6 { not (first <= number < first + length) }
    is_interrupted = has_later and motors * (to - from + 1) < 50
    for path in ["/matches/{plant.id}", "/matches"] {
      tab.visit(path)
      expect tab.is_visible("the last week you can take") == not has_later
      expect tab.has_text(css(".figures"), "could come back") == is_interrupted
    }
  })
}

test "a tie goes to the sooner, and closed, past or other trades' postings are left out"
    with scenarios {
  play(() => {
    (school, volt, ann) = ann_with_credit()
    later = school.post(volt, details("Later", [0, 40], first: 6))
    _ = (
      school.post(volt, details("Sooner", [0, 35])),
      school.post(volt, details("Past", [0, 40], length: 2)),
    )
    volt.send(Server.placements.close(school.post(volt, details("Closed", [0, 40])).id))
    plumbing =
      school.coordinator.send(Server.programs.add(Outline { ..electrician(), name: "Plumber" }))
    _ = volt.send(Server.placements.post(plumbing, details("Drains", [0, 40])))

    wait(168h * 2)
    ranking = Server.matches.ranked(user_id(ann), :total)
    expect ann.send(ranking).matches.map(found => Text(found.posting.description.title))
      == ["Sooner", "Later"]
    _ = apply_for(ann, later, 6, 7)
    expect volt.send(ranking) fails e and e.kind is :not_found
  })
}

test "matches with the same everyday fit are in order of useful hours, and then the sooner"
    with scenarios {
  play(() => {
    (school, volt, ann) = ann_with_credit()
    for posted in [
      details("Half, 50 h", [5, 0, 5]),
      details("Half, 120 h", [30, 20, 10]),
      details("All, 50 h", [0, 0, 25]),
      details("All, 70 h, later", [0, 10]),
      details("All, 70 h", [0, 35], first: 3),
      details("All, 120 h", [0, 10, 10]),
    ] {
      _ = school.post(volt, posted)
    }

    found = ann.send(Server.matches.ranked(none, :share)).matches
    expect found.map(it => Text(it.posting.description.title))
      == ["All, 120 h", "All, 70 h", "All, 70 h, later", "All, 50 h", "Half, 120 h", "Half, 50 h"]
  })
}

test "an apprentice is offered the weeks that help, and may choose others"
    with scenarios, test_tabs {
  play(() => {
    (school, volt, ann) = ann_with_credit()
    _ = school.post(volt, details("Plant", [10, 20, 10]))
    tab = ann.open_tab("/matches")
    tab.click("Plant")
    expect tab.texts(css(".kinds b")) == ["0 h", "70 h", "50 h"]
    expect tab.texts(css(".kinds small")) == [
      "You have all of these, so more won't count",
      "This would cover the rest by Apr 4, 2027",
      "This would cover the rest by Apr 11, 2027",
    ]
    expect tab.is_visible("In 5 weeks you'd work 200 h, and 120 h would count.")

    tab.type("To Sunday", "{week(8)}")
    expect tab.is_visible(
      "In 8 weeks you'd work 320 h, and 120 h would count. Nothing would count in the last 3 weeks."
    )
    tab.type("From Monday", "{week(8)}")
    expect tab.is_visible("In 3 weeks you'd work 120 h, and 90 h would count.")

    tab.set_network(each(:ok, :lost_request(1), :lost_reply(1)))
    tab.click("Send application")
    wait(45s)
    expect tab.is_visible("You've applied for Apr 26 – May 16, 2027. volt hasn't answered yet.")
    expect not tab.has_text(css("body"), "already applied")
  })
}

test "an apprentice whose screen is behind is told that the terms have changed"
    with scenarios, test_tabs {
  play(() => {
    (school, volt, ann) = ann_with_credit()
    posted = details("Plant", [10, 20, 10])
    id = school.post(volt, posted).id
    tab = ann.open_tab("/matches/{id}")
    tab.set_network(:late_request(2s))
    tab.click("Send application")
    _ = volt.send(Server.placements.update(id, Edit.of(posted, details("Plant", [38, 0, 2]))))
    wait(10s)
    expect tab.has_text(css("body"), "The employer has changed this posting.")
    expect tab.is_visible("You'd still have 30 h to find")
  })
}

test "an apprentice whose screen shows the old pay is told, and can apply for the new"
    with scenarios, test_tabs {
  play(() => {
    (school, volt, posting) = wireman_posted()
    (ann, bob) = (school.apprentice("ann"), school.apprentice("bob"))
    ann.send(Server.applications.withdraw(Seen.of(apply_for(ann, posting, 1, 10))))
    tab = bob.open_tab("/matches/{posting.id}")
    tab.set_network(:late_request(2s))
    tab.click("Send application")
    _ = volt.send(rewriting(posting, wireman_paying("$15 an hour")))
    wait(10s)
    expect bob.send(Server.inbox.sent(none)).cards.is_empty()
    expect tab.has_text(css("body"), "The employer has changed this posting.")
    expect tab.is_visible("$15 an hour")

    tab.set_network(:ok)
    tab.click("Send application")
    expect bob.send(Server.inbox.sent(none)).cards.map(it => it.stage) == [:waiting]
  })
}

test "nobody applies for anything but what their screen showed, whichever field is edited"
    with scenarios, test_tabs {
  set_time_limit(2m)
  play(() => {
    (school, volt, posting) = wireman_posted()
    bob = school.apprentice("bob")
    (bobs, volts) =
      (bob.open_tab("/matches/{posting.id}"), volt.open_tab("/placements/edit/{posting.id}"))
    edits = [
      ("Title", "Helper"),
      ("Company", "Ohm"),
      ("Where", "200 miles north"),
      ("About the work", "$15 an hour"),
      ("Starts in the week of", "2027-03-01"),
      ("Number of weeks", "13"),
      ("Wiring", "39"),
    ]
    expect volts.count(css("main input, main textarea")) == edits.size
    (label, typed) = edits[each(0..edits.size)]
    volts.type(label, typed)

    // The edit either overtakes his application, or reaches his screen just before he presses.
    if each(true, false) {
      bobs.set_network(:late_request(2s))
      bobs.click("Send application")
      volts.click("Save")
    } else {
      volts.click("Save")
      wait(5s)
      bobs.click("Send application")
    }

    wait(10s)
    expect volts.address() == "/placements/{posting.id}"
    expect bob.send(Server.inbox.sent(none)).cards.is_empty()
  })
}

test "after an application lapses, the apprentice can apply from next Monday on"
    with scenarios, test_tabs {
  play(() => {
    (school, volt, ann) = ann_with_credit()
    slow = school.post(volt, details("Slow", [35, 0, 5], length: 6))
    _ = apply_for(ann, slow, 1, 6)
    wait(168h * 2)
    tab = ann.open_tab("/matches/{slow.id}")
    expect tab.texts(css("figcaption span")) == ["Mar 22, 2027", "Apr 18, 2027"]
    expect tab.is_visible("In 4 weeks you'd work 160 h, and 20 h would count.")
    tab.click("Send application")
    tab.click("Matches")
    expect tab.texts(css(".match .badge")) == ["Applied"]
  })
}
