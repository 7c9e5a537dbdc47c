// Recording a week whose placement changes after it was opened or ticked.
import test_tabs { BrowserTab, css }
import server/scenarios { TestClient, wait }
import ./account { signed_in }
import ./applications { Agreement }
import ./logbook
import ./main { play }
import ./people { invited }
import ./plans { Town }
import ./restoring { after_weeks, ann_at_plant, canceling, restoring }
import ./school { place, user_id }
import ./timesheets { standing }

// It's week 13. Ann's placement at Plant was canceled, and she and Bo had week 12 at Houses.
data Office {
  ann: TestClient,
  bo: TestClient,
  first: TestClient,
  second: TestClient,
  plant: Agreement,
  houses: Agreement,
}

fn Office.new() -> Office {
  (Town { school, ann, volt, ohm, houses, .. }, plant) = ann_at_plant()
  ohm.send(canceling(plant))
  held = place(ann, volt, houses, 12, 12)
  _ = place(school.apprentice("bo"), volt, houses, 12, 12)
  (later_ann, first) = after_weeks(13)
  second = invited("bea", :coordinator).0
  Office { ann: later_ann, bo: signed_in("bo"), first, second, plant, houses: held }
}

// The first coordinator's screen may see the week go, and may see it come back.
fn Office.swap_houses_for(self, other: Agreement) {
  @second.send(canceling(@houses))
  wait(each(0s, 10s))
  @second.send(restoring(other))
  wait(each(0s, 10s))
}

const open_anns = "Record ann's week of May 24, 2027"
const has_changed = "Nothing was recorded, because a week now belongs to another placement for ann. Look it over, and record it afresh."

test "a week that has gone to another placement is refused, and can be opened afresh"
    with scenarios, test_tabs {
  play(() => {
    office = Office()
    (path, button) = each(
      (Text("/record"), open_anns),
      ("/apprentices/{user_id(office.ann)}", "Record the week of May 24, 2027"),
    )
    tab = office.first.open_tab(path)
    tab.click(button)
    office.swap_houses_for(office.plant)
    tab.click("Save")
    expect standing(office.ann) == "0+0 0+0 0+160" and tab.is_visible(has_changed)

    tab.click("Cancel")
    wait(10s)
    tab.click(button)
    expect tab.has_text(css("dialog"), "Ohm")
    tab.click("Save")
    expect standing(office.ann) == "0+0 0+0 40+120"
  })
}

test "a week whose own placement was canceled and restored is recorded" with scenarios, test_tabs {
  play(() => {
    office = Office()
    tab = office.first.open_tab("/record")
    tab.click(open_anns)
    office.swap_houses_for(office.houses)
    tab.click("Save")
    expect standing(office.ann) == "36+0 0+0 4+0"
  })
}

test "no ticked week is recorded if one has gone to another placement" with scenarios, test_tabs {
  play(() => {
    office = Office()
    tab = office.first.open_tab("/record")
    for name in ["ann", "bo"] { tab.click("Select {name}") }
    office.swap_houses_for(office.plant)
    tab.click("Record as planned")
    expect (standing(office.ann), standing(office.bo)) == ("0+0 0+0 0+160", "0+36 0+0 0+4")
    expect tab.is_visible(has_changed)

    wait(10s)
    for name in ["ann", "bo"] { tab.click("Select {name}") }
    tab.click("Record as planned")
    expect (standing(office.ann), standing(office.bo)) == ("0+0 0+0 40+120", "36+0 0+0 4+0")
  })
}
