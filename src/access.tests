import server/access_test { Customer }
import server/scenarios { anonymous }
import server/two_worlds
import ./account { joined, signed_in }
import ./main { play }
import ./people { invited, Position }
import ./programs { Outline }
import ./school { details, electrician, employer, School }

// This fails if a user can see or change what's another's, or use what's only for coordinators. It
// finds each export by itself.
test "each route keeps users apart" with scenarios {
  set_time_limit(5m)
  access_test.run(play, set_up_users, [
    :shared("/_calls/account/join"),
    :shared("/_calls/reset/*"),
    :shared("/_calls/programs/list"),
    :shared_input("/_calls/placements/*", "program_id"),
  ])
}

// The test above lets a `:shared` route send anything. This one plays a scene twice, changing only
// a secret, and fails if any route then sends an outsider something different.
test "only a coordinator can tell what a member's email address is" with scenarios {
  set_time_limit(5m)
  two_worlds.run(play, worlds => {
    (admin, (bo, _)) = (signed_in("admin"), invited("bo", :employer))
    _ = worlds.secretly_either(
      owner: admin,
      outsiders: [bo, anonymous()],
      () => admin.post_call(Server.people.invite("Ann", "ann@example.com", Position {
        role: :employer,
      })),
      () => admin.post_call(Server.people.invite("Ann", "amy@example.com", Position {
        role: :employer,
      })),
    )
  })
}

// This is called for each of two users, on one server. If the test can't make an export work, it
// prints a line to add here, and a release waits for that.
fn set_up_users(name: Str) -> Customer {
  (admin, signed_out) = (signed_in("admin"), joined("old-{name}"))
  expect signed_out.post("/_calls/sign_out", "").status() == 204
  program_id = admin.send(Server.programs.add(Outline { ..electrician(), name: "Trade {name[0]}" }))
  school = School { coordinator: admin, program_id }
  boss = employer("boss-{name}")
  _ = school.post(boss, details("Houses of {name}", [30, 10, 0]))
  apprentice = school.apprentice(name)
  school.credit(apprentice, [20, 30, 40])
  (leaver, leaver_id) = invited("left-{name}", :coordinator)
  Customer {
    people: [boss, apprentice],
    staff: [copy admin],
    staff_only: [
      "/_calls/people/*", "/_calls/programs/add", "/_calls/programs/update",
      "/_calls/progress/roster", "/_calls/logbook/set_credit", "/_calls/logbook/due",
      "/_calls/timesheets/*",
    ],
    refused: [(signed_out, "/_calls/account/me"), (joined("new-{name}"), all_but_accounts)],
    leavers: [(leaver, admin.new_call(Server.people.set_disabled(leaver_id, true)))],
  }
}

const all_but_accounts =
  "/_calls/* except /_calls/account/* /_calls/reset/* /_calls/session /_calls/sign_out"
