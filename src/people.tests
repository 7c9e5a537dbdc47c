import tasks
import test_tabs { css, open_tab }
import server/scenarios { TestClient, anonymous, becomes_true, checkpoint }
import ./account { joined, mailed_code, signed_in }
import ./main { play }
import ./people
import ./reset
import ./roles { Role }
import ./school { electrician }
import ./programs

// Returns someone whom the coordinator has invited, and their account's id.
pub fn invited(name: Str, role: Role = :newcomer, program_id: Text? = none) -> (TestClient, Text) {
  (admin, since) = (signed_in("admin"), checkpoint())
  admin.send(Server.people.invite(name, "{name}@example.com", Position { role, program_id }))
  anonymous().send(Server.reset.set_password(mailed_code(name, since), "a-password"))
  (signed_in(name), id_of(admin, name))
}

pub fn id_of(staff: TestClient, name: Str) -> Text {
  everyone = staff.send(Server.people.list())
  copy (everyone.first_where(it => it.email == "{name}@example.com") else panic("not listed")).id
}

test "a coordinator invites another, demotes them, and disables them" with scenarios, test_tabs {
  play(() => {
    (office, since) = (signed_in("admin").open_tab("/"), checkpoint())
    office.click("People")
    office.click("Invite someone")
    office.type("Their name", "ann")
    office.type("Their email", "ann@example.com")
    office.type("Their role", "coordinator")
    office.click("Send invitation")
    anonymous().send(Server.reset.set_password(mailed_code("ann", since), "a-password"))

    ann = signed_in("ann")
    expect ann.send(Server.people.list()).size == 2
    office.click("Change the role of ann@example.com")
    office.type("Their role", "employer")
    office.click("Save")
    expect ann.send(Server.people.list()) fails e and e.kind is :forbidden
    office.click("More for ann@example.com")
    office.click("Disable account")
    expect ann.send(Server.people.list()) fails e and e.kind is :signed_out
  })
}

test "a coordinator can disable another, even the first, but not themselves" with scenarios {
  play(() => {
    ((ann, ann_id), first) = (invited("ann", :coordinator), signed_in("admin"))
    ann.send(Server.people.set_disabled(id_of(ann, "admin"), true))
    expect first.send(Server.people.list()) fails e and e.kind is :signed_out
    expect ann.send(Server.people.set_disabled(ann_id, true)) fails e and e.kind is :forbidden
  })
}

test "of two coordinators who remove each other at once, one is left" with scenarios {
  play(() => {
    ((ann, ann_id), admin) = (invited("ann", :coordinator), signed_in("admin"))
    (senders, targets) = ([ann, copy admin], [id_of(admin, "admin"), ann_id])
    demoting = Edit.of(Position { role: :coordinator }, Position { role: :employer })
    is_disabling = each(true, false)
    simulate(only: [], () => {
      replies = tasks.map_index(2, i => if is_disabling {
        senders[i].post_call(Server.people.set_disabled(targets[i], true))
      } else {
        senders[i].post_call(Server.people.set_position(targets[i], demoting))
      })

      expect replies.count(reply => reply.status() == 200) == 1
    })

    expect senders.count(it => it.post_call(Server.people.list()).status() == 200) == 1
  })
}

test "someone who joins waits until the coordinator enrolls them" with scenarios, test_tabs {
  play(() => {
    (coordinator, newcomer) = (signed_in("admin"), joined("ann").open_tab("/"))
    expect newcomer.is_visible("You're on the list")
    program_id = coordinator.send(Server.programs.add(electrician()))

    office = coordinator.open_tab("/people")
    expect office.texts(css("nav .count")) == ["1"]
    office.click("Change the role of ann@example.com")
    office.type("Their role", "apprentice")
    office.click("Save")
    expect office.is_visible("Choose the apprentice's program.")
    office.type("Their program", program_id)
    office.click("Save")
    expect office.has_text(css("tbody"), "Electrician")
    expect becomes_true(30s, () => not newcomer.is_visible("You're on the list"))
  })
}
