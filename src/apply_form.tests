// The form on a match's screen, left open while other things happen.
import calls { Edit, Seen }
import test_tabs { BrowserTab, css }
import server/scenarios { TestClient, checkpoint, move_clock, wait }
import ./account { signed_in }
import ./applications { Agreement }
import ./inbox
import ./main { play }
import ./placements { Posting }
import ./school {
  accepting, apply_for, canceling, details, only_mail_to, place, Town, week, weeks_shown,
}
import ../share/weeks

const note = "A note to the employer"
const send = "Send application"
const has_begun = "That week has already begun. Choose a start from next Monday on."
const not_taking = "This placement isn't taking applications."
const is_taken = "You already have a placement in some of those weeks."

fn choose(tab: BrowserTab, first: Int, last: Int) {
  tab.type("From Monday", "{week(first)}")
  tab.type("To Sunday", "{week(last)}")
}

// The first week, the last week and the note of each application for the posting.
fn applications_for(apprentice: TestClient, posting: Posting) -> List<(Int, Int, Text)> {
  apprentice.send(Server.inbox.sent(none)).cards
    .filter(it => it.posting.id == posting.id)
    .map(it => {
      (Int(it.agreement.weeks.first) - week(0), Int(it.agreement.weeks.last) - week(0), it.note)
    })
}

fn wait_until_just_before(number: Int) {
  wait(weeks.monday(week(number)).start_of_day() - 10m - Clock.now())
}

test "a week that began after it was chosen is refused, and she chooses again"
    with scenarios, test_tabs {
  play(() => {
    Town { ann, houses, .. } = Town()
    wait_until_just_before(1)
    (tab, since) = (ann.open_tab("/matches/{houses.id}"), checkpoint())
    choose(tab, 1, 1)
    tab.type(note, "I have my own tools.")
    wait(20m)
    tab.click(send)
    expect applications_for(ann, houses) == [] and only_mail_to("volt", since) == ""
    expect tab.is_visible(has_begun) and tab.value(note) == "I have my own tools."

    choose(tab, 2, 2)
    tab.click(send)
    expect applications_for(ann, houses) == [(2, 2, "I have my own tools.")]
    expect tab.is_visible("You've applied for Mar 15 – Mar 21, 2027. volt hasn't answered yet.")
  })
}

test "chosen weeks are refused if another employer has taken any, and are otherwise kept"
    with scenarios, test_tabs {
  play(() => {
    Town { ann, watt, houses, hospital, .. } = Town()
    (first, last, is_refused) = each((18, 20, true), (22, 22, true), (10, 12, false))
    rival = apply_for(ann, hospital, first, last)
    tab = ann.open_tab("/matches/{houses.id}")
    choose(tab, 20, 24)
    watt.send(accepting(rival))
    wait(10s)
    tab.click(send)
    expect applications_for(ann, houses) == if is_refused { [] } else { [(20, 24, "")] }
    expect tab.is_visible(is_taken) == is_refused
  })
}

test "beginning a note keeps the weeks that were suggested" with scenarios, test_tabs {
  play(() => {
    Town { ann, watt, houses, hospital, .. } = Town()
    rival = apply_for(ann, hospital, 1, 4)
    tab = ann.open_tab("/matches/{houses.id}")
    expect weeks_shown(tab) == (1, 50)
    tab.type(note, "I can start on Monday.")
    watt.send(accepting(rival))
    wait(10s)
    tab.click(send)
    expect applications_for(ann, houses) == [] and tab.is_visible(is_taken)
  })
}

test "choosing the very week that was suggested keeps it" with scenarios, test_tabs {
  play(() => {
    Town { ann, houses, .. } = Town()
    wait_until_just_before(1)
    tab = ann.open_tab("/matches/{houses.id}")
    tab.type("From Monday", "{week(1)}")
    wait(20m)
    tab.click(send)
    expect applications_for(ann, houses) == [] and tab.is_visible(has_begun)
  })
}

test "her note stays even when the posting has no week left for her" with scenarios, test_tabs {
  play(() => {
    Town { school, ann, watt, ohm, hospital, .. } = Town()
    shed = school.post(ohm, details("Shed", [40], company: "Ohm", length: 1))
    wait_until_just_before(1)
    tab = ann.open_tab("/matches/{shed.id}")
    tab.type(note, "I have my own tools.")
    reason = each(is_taken, has_begun)
    if reason == is_taken { _ = place(ann, watt, hospital, 1, 4) } else { wait(20m) }
    wait(10s)
    tab.click(send)
    expect applications_for(ann, shed) == []
    expect tab.is_visible(reason) and tab.value(note) == "I have my own tools."
  })
}

test "on a phone, the reason for a refusal isn't left behind the links" with scenarios, test_tabs {
  play(() => {
    Town { ann, watt, houses, hospital, .. } = Town()
    tab = ann.open_tab("/matches/{houses.id}")
    tab.resize(390, 700)
    choose(tab, 20, 24)
    tab.type(note, "I can start in July.")
    _ = place(ann, watt, hospital, 18, 20)
    wait(10s)
    tab.click(send)
    wait(1s)
    (reason, links) = (tab.bounding_box(css(".form-error")), tab.bounding_box(css("nav")))
    expect 0.0 < reason.y and reason.y + reason.height <= links.y
  })
}

test "the weeks follow the suggestion until she begins, and again once she has applied"
    with scenarios, test_tabs {
  play(() => {
    Town { ann, volt, watt, houses, hospital, .. } = Town()
    tab = ann.open_tab("/matches/{houses.id}")
    _ = place(ann, watt, hospital, 1, 4)
    wait(10s)
    expect weeks_shown(tab) == (5, 54)
    choose(tab, 6, 7)
    tab.type(note, "I have my own tools.")
    tab.click(send)
    made = ann.send(Server.inbox.sent(none)).cards[1].agreement
    volt.send(Server.applications.decline(Seen.of(made), ""))
    wait(10s)
    expect weeks_shown(tab) == (5, 54) and tab.value(note) == ""
  })
}

test "her weeks and note outlast the form, when a posting is closed and reopened"
    with scenarios, test_tabs {
  play(() => {
    Town { ann, volt, houses, .. } = Town()
    tab = ann.open_tab("/matches/{houses.id}")
    choose(tab, 20, 24)
    tab.type(note, "I have my own tools.")
    tab.type("From Monday", "{week(60)}")
    expect weeks_shown(tab) == (60, 100)

    volt.send(Server.placements.close(houses.id))
    wait(10s)
    expect tab.is_visible(not_taking) and not tab.is_visible(send)
    volt.send(Server.placements.reopen(houses.id))
    wait(10s)
    expect weeks_shown(tab) == (60, 100) and tab.value(note) == "I have my own tools."

    tab.click(send)
    expect tab.has_text(css("main"), "You've applied for Apr 24, 2028 – Feb 4, 2029.")
    expect applications_for(ann, houses) == [(60, 100, "I have my own tools.")]
  })
}

test "when a posting expires, its form stays only where she has begun" with scenarios, test_tabs {
  play(() => {
    plant = Town().plant
    wait_until_just_before(15)
    (ann, path) = (signed_in("ann"), "/matches/{plant.id}")
    (untouched, begun) = (ann.open_tab(path), ann.open_tab(path))
    begun.type(note, "I have my own tools.")
    wait(20m)
    expect untouched.is_visible(not_taking) and not untouched.is_visible(send)
    expect weeks_shown(begun) == (15, 15) and begun.value(note) == "I have my own tools."
    expect begun.is_visible("You can no longer have all of these weeks.")
    begun.click(send)
    expect begun.is_visible(has_begun) and applications_for(ann, plant) == []
  })
}

test "a note that's too long is refused at its field" with scenarios, test_tabs {
  play(() => {
    Town { ann, houses, .. } = Town()
    tab = ann.open_tab("/matches/{houses.id}")
    tab.type(note, "a".repeat(2_001))
    tab.click(send)
    expect tab.texts(css(".field-error")) == ["Keep this to 2,000 characters."]
    expect applications_for(ann, houses) == []
  })
}

test "a reload never puts her note back beside other weeks" with scenarios, test_tabs {
  play(() => {
    Town { ann, watt, houses, hospital, .. } = Town()
    tab = ann.open_tab("/matches/{houses.id}")
    if each(true, false) {
      tab.click("From Monday")
      wait(1s)
    }

    if each(true, false) { choose(tab, 3, 6) }
    tab.type(note, "I have my own tools.")
    (hers, is_placed) = (weeks_shown(tab), each(true, false))
    if is_placed { _ = place(ann, watt, hospital, 1, 4) }
    wait(each(0s, 10s))
    tab.reload()
    wait(10s)
    if is_placed and tab.value(note) == "" {
      expect tab.has_text(css("body"), "I have my own tools.")
    } else {
      expect weeks_shown(tab) == hers and tab.value(note) == "I have my own tools."
    }
  })
}

type Few = Int where 0 <= it <= 5

table Entering | label: Str {
  from         | "From Monday"
  to           | "To Sunday"
  writing      | "A note to the employer"
}

// What can happen between opening the form and sending it.
type Happening =
  | enter(Entering, option: Few)
  | be_placed(ahead: Few, is_long: Bool)
  | lose_placement
  | be_credited(fifths: Few)
  | move_posting(first: Few)
  | close_and_reopen
  | next_week

// A session only lasts for four of the longest.
type Happenings = List<Happening> where it.size <= 4

test "once she has begun, only she changes the weeks, and they're sent just if she can have them" (
  beginning: Entering,
  option: Few,
  happenings: Happenings,
) with scenarios, test_tabs {
  set_time_limit(5m)
  play(() => {
    Town { school, ann, volt, ohm, houses, .. } = Town()
    var posted = details("Shed", [0, 0, 50], company: "Ohm", length: 6), offered = (1, 6)
    shed = school.post(ohm, posted)
    tab = ann.open_tab("/matches/{shed.id}")
    var now = 0, held = List<Agreement>(), hers = (0, 0), written = ""
    for happening in [Happening.enter(beginning, option)] + happenings {
      match happening {
        :enter(:writing, _) => {
          written += "Hello. "
          if hers == (0, 0) { hers = weeks_shown(tab) }
          tab.type(note, written)
        }
        :enter(box, nth) => {
          options = tab.texts(css(".pair label:nth-child({Int(box) + 1}) option"))
          tab.type(box.label, options[nth % options.size])
          hers = weeks_shown(tab)
        }
        :be_placed(ahead, is_long) => {
          first = now + 1 + ahead
          last = first + 5 * Int(is_long)
          if are_free(held, first, last) { held.push(place(ann, volt, houses, first, last)) }
        }
        :lose_placement => if held.pop() is some(it) { school.coordinator.send(canceling(it)) }
        :be_credited(fifths) => school.credit(ann, [0, 0, 40 * fifths])
        :move_posting(first) => {
          offered = (now + 1 + first, now + 3 + first)
          moved = details("Shed", [0, 0, 50], company: "Ohm", first: offered.0, length: 3)
          posted = ohm.send(Server.placements.update(shed.id, Edit.of(posted, moved)))
        }
        :close_and_reopen => if offered.1 > now {
          ohm.send(Server.placements.close(shed.id))
          wait(10s)
          ohm.send(Server.placements.reopen(shed.id))
        }
        :next_week => {
          move_clock(168h)
          now += 1
        }
      }

      wait(10s)
      expect weeks_shown(tab) == hers and tab.value(note) == written
    }

    tab.click(send)
    is_rewritten = offered != (1, 6) and applications_for(ann, shed) == []
    if is_rewritten { tab.click(send) }  // The first press only says that the posting has changed.
    (first, last) = hers
    if first > now and offered.0 <= first and last <= offered.1 and are_free(held, first, last) {
      expect applications_for(ann, shed) == [(first, last, written)]
    } else {
      expect applications_for(ann, shed) == [] and tab.count(css(".form-error")) == 1
      expect weeks_shown(tab) == hers and tab.value(note) == written
    }
  })
}

fn are_free(held: [Agreement], first: Int, last: Int) -> Bool {
  held.all(it => it.weeks.last < week(first) or week(last) < it.weeks.first)
}
