import test_tabs { css, open_tab }
import server/scenarios
import ./account { joined, signed_in }
import ./main { play }
import ./people { invited }
import ./school { electrician }

test "a coordinator adds a program, and then changes its hours" with scenarios, test_tabs {
  play(() => {
    tab = signed_in("admin").open_tab("/programs")
    tab.click("New program")
    tab.type("Trade", "Plumber")
    tab.type("Kind of work 1", "Drains")
    tab.type("Hours of kind 1", "900")
    tab.click("Add a kind of work")
    tab.type("Kind of work 2", " drains")
    tab.type("Hours of kind 2", "350")
    tab.click("Add program")
    expect tab.is_visible("Drains is listed twice.")

    tab.type("Kind of work 2", "Gas")
    tab.click("Add program")
    expect tab.texts(css("article li")) == ["Drains 900 h", "Gas 350 h"]
    expect tab.is_visible("1,250 hours in all")

    tab.click("Edit Plumber")
    tab.type("Hours of kind 2", "-1")
    tab.click("Save")
    expect tab.is_visible("Enter whole hours, from 0 to 20,000.")
    tab.type("Hours of kind 2", "400")
    tab.click("Remove kind 1")
    tab.click("Save")
    expect tab.texts(css("article li")) == ["Gas 400 h"]
  })
}

test "two programs can't share a name, and a newcomer sees neither" with scenarios {
  play(() => {
    coordinator = signed_in("admin")
    _ = coordinator.send(Server.programs.add(electrician()))
    expect coordinator.send(Server.programs.add(Outline {
      ..electrician(),
      name: "ELECTRICIAN",
    })) fails e and e.message == "There's already a program called Electrician."

    expect joined("mal").send(Server.programs.list()) fails e and e.kind is :forbidden
  })
}

test "a kind of work can't be removed once the program has an apprentice" with scenarios {
  play(() => {
    coordinator = signed_in("admin")
    id = coordinator.send(Server.programs.add(electrician()))
    _ = invited("ann", :apprentice, id)
    shorter = Outline { ..electrician(), kinds: electrician().kinds.filter(kind => kind.id != 2) }
    expect coordinator.send(Server.programs.update(id, Edit.of(electrician(), shorter))) fails e
      and e.message.contains("Set its hours to 0 instead.")
  })
}
