// The Record screen. timesheets.tests tries the server by itself.
import calls { Seen }
import test_tabs { css }
import server/scenarios { TestClient, wait }
import ../share/hours { mix }
import ./account { signed_in }
import ./applications { Agreement }
import ./main { play }
import ./people { invited }
import ./endings
import ./school {
  after_weeks, ann_at_plant, ann_at_work, canceling, place, recorded_plus_booked, recording,
  restoring, slot, Town, user_id, week,
}
import ./timesheets { Sheet }

test "a coordinator records the past weeks, and the apprentice's screens follow"
    with scenarios, test_tabs {
  play(() => {
    (school, _, ann) = ann_at_work()
    office = school.coordinator.open_tab("/record")
    expect office.texts(css("tbody td:nth-child(3)"))
      == ["Mar 8 – Mar 14, 2027", "Mar 15 – Mar 21, 2027"]
    office.click("Record ann's week of Mar 8, 2027")
    expect (office.value("Wiring"), office.value("Conduit"), office.value("Motors"))
      == ("0", "20", "10")
    office.type("Conduit", "4")
    office.type("Note", "Rained off")
    office.click("Save")
    expect office.texts(css("nav .count")) == ["1"]

    tab = ann.open_tab("/logbook")
    expect tab.texts(css("tbody tr")) == [
      "Mar 15 – Mar 21, 2027 Plant Ltd Plant Not recorded yet",
      "Mar 8 – Mar 14, 2027 Plant Ltd Plant Conduit 4 h Motors 10 h Coordinator: Rained off 14 h",
    ]

    office.click(css("tbody input"))
    office.set_network(:lost_reply(1))
    office.click("Record as planned")
    wait(45s)
    expect office.has_text(css("main"), "Nothing is waiting.")
    tab.click("My hours")
    expect tab.is_visible("You still need 306 hours")
    expect tab.texts(css(".stats dt + dd")) == ["44 h", "60 h", "246 h"]
  })
}

test "a coordinator doesn't overwrite a week that was recorded while their form was open"
    with scenarios, test_tabs {
  play(() => {
    (school, _, ann) = ann_at_work()
    office = school.coordinator.open_tab("/record")
    office.click("Record ann's week of Mar 8, 2027")
    school.coordinator.send(recording(ann, 1, [3]))
    office.click("Save")
    expect office.has_text(css("dialog"), "That week has already been recorded for ann.")
    expect recorded_plus_booked(ann) == "3+0 0+60 0+30"
  })
}

// ## A week whose placement changes after it was opened or ticked

// It's week 13, and Ann and Bo had week 12 at Houses. Two placements of Ann's for that week were
// canceled: one at Plant, and a `twin` at Houses.
data Office {
  ann: TestClient,
  bo: TestClient,
  first: TestClient,
  second: TestClient,
  plant: Agreement,
  twin: Agreement,
  houses: Agreement,
}

fn Office.new() -> Office {
  (Town { school, ann, volt, ohm, houses, .. }, plant) = ann_at_plant()
  ohm.send(canceling(plant))
  twin = place(ann, volt, houses, 12, 12)
  volt.send(canceling(twin))
  held = place(ann, volt, houses, 12, 12)
  _ = place(school.apprentice("bo"), volt, houses, 12, 12)
  (later_ann, first) = after_weeks(13)
  second = invited("bea", :coordinator).0
  Office { ann: later_ann, bo: signed_in("bo"), first, second, plant, twin, houses: held }
}

// The first coordinator's screen may see the week go, and may see it come back.
fn Office.swap_houses_for(self, other: Agreement) {
  @second.send(canceling(@houses))
  wait(each(0s, 10s))
  @second.send(restoring(other))
  wait(each(0s, 10s))
}

const open_anns = "Record ann's week of May 24, 2027"
const has_changed = "Nothing was saved, because a week now belongs to another placement for ann. Look it over, and record it afresh."

test "a week that has gone to another placement is refused, and can be opened afresh"
    with scenarios, test_tabs {
  play(() => {
    office = Office()
    (path, button) = each(
      (Text("/record"), open_anns),
      ("/apprentices/{user_id(office.ann)}", "Record the week of May 24, 2027"),
    )
    tab = office.first.open_tab(path)
    tab.click(button)
    office.swap_houses_for(office.plant)
    tab.click("Save")
    expect recorded_plus_booked(office.ann) == "0+0 0+0 0+160" and tab.is_visible(has_changed)

    tab.click("Cancel")
    wait(10s)
    tab.click(button)
    expect tab.has_text(css("dialog"), "Ohm")
    tab.click("Save")
    expect recorded_plus_booked(office.ann) == "0+0 0+0 40+120"
  })
}

test "a week whose own placement was canceled and restored is recorded" with scenarios, test_tabs {
  play(() => {
    office = Office()
    tab = office.first.open_tab("/record")
    tab.click(open_anns)
    office.swap_houses_for(office.houses)
    tab.click("Save")
    expect recorded_plus_booked(office.ann) == "36+0 0+0 4+0"
  })
}

test "no ticked week is recorded if one has gone to another placement" with scenarios, test_tabs {
  play(() => {
    office = Office()
    tab = office.first.open_tab("/record")
    for name in ["ann", "bo"] { tab.click("Select {name}") }
    office.swap_houses_for(office.plant)
    tab.click("Record as planned")
    expect (recorded_plus_booked(office.ann), recorded_plus_booked(office.bo))
      == ("0+0 0+0 0+160", "0+36 0+0 0+4")
    expect tab.is_visible(has_changed)

    wait(10s)
    for name in ["ann", "bo"] { tab.click("Select {name}") }
    tab.click("Record as planned")
    expect (recorded_plus_booked(office.ann), recorded_plus_booked(office.bo))
      == ("0+0 0+0 40+120", "36+0 0+0 4+0")
  })
}

test "a refusal names everyone whose ticked week has changed, and clears the ticks"
    with scenarios, test_tabs {
  play(() => {
    (Town { school, ann, volt, ohm, houses, plant, .. }, anns_plant) = ann_at_plant()
    bo = school.apprentice("bo")
    plants = [anns_plant, place(bo, ohm, plant, 12, 15)]
    for held in plants { ohm.send(canceling(held)) }
    (anns, bos) = (place(ann, volt, houses, 11, 12), place(bo, volt, houses, 12, 12))
    (_, admin) = after_weeks(13)
    tab = admin.open_tab("/record")
    tab.click("Select all rows shown")
    expect tab.count(css("tbody input:checked")) == 3

    admin.send(Server.endings.end_early(Seen.of(anns), week(11)))
    admin.send(canceling(bos))
    for held in plants { admin.send(restoring(held)) }
    wait(10s)
    tab.click("Record as planned")
    expect tab.is_visible(
      "Nothing was saved, because a week now belongs to another placement for ann, bo. Look it over, and record it afresh."
    )
    expect tab.count(css("tbody input")) == 3 and tab.count(css("tbody input:checked")) == 0
    expect tab.is_disabled("Record as planned")
  })
}

test "the only ticked week is named if it has changed, unless it has been ticked again"
    with scenarios, test_tabs {
  play(() => {
    office = Office()
    tab = office.first.open_tab("/record")
    tab.click("Select ann")
    office.swap_houses_for(office.plant)
    wait(10s)
    is_ticked_again = each(false, true)
    if is_ticked_again { tab.click("Select ann") }
    tab.click("Record as planned")
    expect tab.is_visible(has_changed) == not is_ticked_again
    expect recorded_plus_booked(office.ann)
      == if is_ticked_again { "0+0 0+0 40+120" } else { "0+0 0+0 0+160" }
  })
}

test "a week that's no longer ticked, or no longer due, doesn't stop the others"
    with scenarios, test_tabs {
  play(() => {
    office = Office()
    tab = office.first.open_tab("/record")
    for name in ["ann", "bo"] { tab.click("Select {name}") }
    match each("unticked", "recorded", "canceled") {
      "unticked" => {
        tab.click("Select ann")
        office.swap_houses_for(office.plant)
      }
      "recorded" => office.second.send(recording(office.ann, 12, [7]))
      else => office.second.send(canceling(office.houses))
    }

    wait(10s)
    anns = recorded_plus_booked(office.ann)
    tab.click("Record as planned")
    expect (recorded_plus_booked(office.ann), recorded_plus_booked(office.bo))
      == (anns, "36+0 0+0 4+0")
  })
}

// Every way in which a screen can write a week.
table Writing | opener: Str                        | button: Str         | is_of_a_record: Bool {
  record      | "Record the week of May 24, 2027"  | "Save"              | false
  tick        | "Select all rows shown"            | "Record as planned" | false
  correct     | "Correct the week of May 24, 2027" | "Save"              | true
  erase       | "Correct the week of May 24, 2027" | "Erase them"        | true
}

type Successor = same | twin | plant

test "however a week is written, it's only under the placement that was opened or ticked" (
  writing: Writing,
  successor: Successor,
  is_recorded_again: Bool,
  sees: [Bool; 3],
) with scenarios, test_tabs {
  set_time_limit(5m)
  play(() => {
    Office { ann, bo, first, second, plant, twin, houses } = Office()
    if writing.is_of_a_record { second.send(recording(ann, 12, [30, 0, 10])) }
    tab = first.open_tab(if writing is :tick { "/record" } else { "/apprentices/{user_id(ann)}" })
    tab.click(writing.opener)
    if writing is :correct { tab.type("Motors", "8") }
    if writing is :erase { tab.click("Erase") }

    // The screen may or may not catch up with each of the colleague's changes.
    if writing.is_of_a_record {
      second.send(
        Server.timesheets.erase(slot(ann, 12), Seen.of(Sheet { hours: mix([30, 0, 10]) }))
      )
    }

    second.send(canceling(houses))
    if sees[0] { wait(10s) }
    second.send(restoring([houses, twin, plant][Int(successor)]))
    if sees[1] { wait(10s) }
    if is_recorded_again { second.send(recording(ann, 12, [30, 0, 10])) }
    if sees[2] { wait(10s) }

    before = (recorded_plus_booked(ann), recorded_plus_booked(bo))
    tab.click(writing.button)
    is_written = (recorded_plus_booked(ann), recorded_plus_booked(bo)) != before
    if successor is not :same {
      expect not is_written and tab.is_visible(has_changed)
    } else if is_recorded_again == writing.is_of_a_record {
      expect is_written
    }
  })
}
