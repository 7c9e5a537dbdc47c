// The form on a match's screen, left open while other things happen.
import test_tabs { BrowserTab, css }
import server/scenarios { TestClient, checkpoint, wait }
import ./inbox
import ./main { play }
import ./news { mail_to }
import ./placements { Posting }
import ./plans { Town, work }
import ./school { accepting, apply_for, place, week }
import ../share/weeks

const note = "A note to the employer"
const send = "Send application"
const has_begun = "That week has already begun. Choose a start from next Monday on."
const is_taken = "You already have a placement in some of those weeks."

fn choose(tab: BrowserTab, first: Int, last: Int) {
  tab.type("From Monday", "{week(first)}")
  tab.type("To Sunday", "{week(last)}")
}

fn weeks_shown(tab: BrowserTab) -> (Int, Int) {
  (first, last) = (tab.value("From Monday").to_int(), tab.value("To Sunday").to_int())
  ((first else panic("not a week")) - week(0), (last else panic("not a week")) - week(0))
}

// The first week, the last week and the note of each application for the posting.
fn applications_for(apprentice: TestClient, job: Posting) -> List<(Int, Int, Text)> {
  apprentice.send(Server.inbox.sent(none)).cards.filter(it => it.posting.id == job.id).map(it => {
    (Int(it.agreement.weeks.first) - week(0), Int(it.agreement.weeks.last) - week(0), it.note)
  })
}

fn wait_until_just_before(number: Int) {
  wait(weeks.monday(week(number)).start_of_day() - 10m - Clock.now())
}

test "a week that began after it was chosen is refused, and she chooses again"
    with scenarios, test_tabs {
  play(() => {
    Town { ann, houses, .. } = Town()
    wait_until_just_before(1)
    (tab, since) = (ann.open_tab("/matches/{houses.id}"), checkpoint())
    choose(tab, 1, 1)
    tab.type(note, "I have my own tools.")
    wait(20m)
    tab.click(send)
    expect applications_for(ann, houses) == [] and mail_to("volt", since) == ""
    expect tab.is_visible(has_begun) and tab.value(note) == "I have my own tools."

    choose(tab, 2, 2)
    tab.click(send)
    expect applications_for(ann, houses) == [(2, 2, "I have my own tools.")]
    expect tab.is_visible("You've applied for Mar 15 – Mar 21, 2027. volt hasn't answered yet.")
  })
}

test "chosen weeks are refused if another employer has taken any, and are otherwise kept"
    with scenarios, test_tabs {
  play(() => {
    Town { ann, watt, houses, hospital, .. } = Town()
    (first, last, is_refused) = each((18, 20, true), (22, 22, true), (10, 12, false))
    rival = apply_for(ann, hospital, first, last)
    tab = ann.open_tab("/matches/{houses.id}")
    choose(tab, 20, 24)
    watt.send(accepting(rival))
    wait(10s)
    tab.click(send)
    expect applications_for(ann, houses) == if is_refused { [] } else { [(20, 24, "")] }
    expect tab.is_visible(is_taken) == is_refused
  })
}

test "beginning a note keeps the weeks that were suggested" with scenarios, test_tabs {
  play(() => {
    Town { ann, watt, houses, hospital, .. } = Town()
    rival = apply_for(ann, hospital, 1, 4)
    tab = ann.open_tab("/matches/{houses.id}")
    expect weeks_shown(tab) == (1, 50)
    tab.type(note, "I can start on Monday.")
    watt.send(accepting(rival))
    wait(10s)
    tab.click(send)
    expect applications_for(ann, houses) == [] and tab.is_visible(is_taken)
  })
}

test "her note stays even when the posting has no week left for her" with scenarios, test_tabs {
  play(() => {
    Town { school, ann, watt, ohm, hospital, .. } = Town()
    shed = school.post(ohm, work("Shed", "Ohm", 1, 1, [40]))
    wait_until_just_before(1)
    tab = ann.open_tab("/matches/{shed.id}")
    tab.type(note, "I have my own tools.")
    reason = each(is_taken, has_begun)
    if reason == is_taken { _ = place(ann, watt, hospital, 1, 4) } else { wait(20m) }
    wait(10s)
    tab.click(send)
    expect applications_for(ann, shed) == []
    expect tab.is_visible(reason) and tab.value(note) == "I have my own tools."
  })
}
