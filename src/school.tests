// The school that most scenes are played in.
import calls { Edit }
import server/scenarios { TestClient }
import ../share/hours { mix }
import ../share/posting { Description }
import ../share/program { Kind }
import ../share/weeks { Week }
import ./account { signed_in }
import ./logbook
import ./people { invited }
import ./placements { Details }
import ./programs { Outline }

pub fn electrician() -> Outline {
  Outline {
    name: "Electrician",
    kinds: [
      Kind { id: 1, name: "Wiring", required: 200 },
      Kind { id: 2, name: "Conduit", required: 100 },
      Kind { id: 3, name: "Motors", required: 50 },
    ],
  }
}

pub data School { coordinator: TestClient, program_id: Text }

pub fn School.new() -> School {
  coordinator = signed_in("admin")
  School { program_id: coordinator.send(Server.programs.add(electrician())), coordinator }
}

pub fn School.apprentice(self, name: Str) -> TestClient {
  invited(name, :apprentice, @program_id).0
}

pub fn employer(name: Str) -> TestClient { invited(name, :employer).0 }

pub fn user_id(person: TestClient) -> Text { person.send(Server.account.me()).id }

// A scene starts in week 0, on Monday, March 1, 2027.
pub fn week(number: Int) -> Week { 2982 + number }

expect "{weeks.monday(week(0))}" == "2027-03-01"

// `weekly` has the hours of wiring, conduit and motors.
pub fn details(title: Str, weekly: [Int], first: Int = 1, length: Int = 10) -> Details {
  Details {
    description: Description { title, company: "{title} Ltd" },
    starts: weeks.monday(week(first)),
    length,
    weekly: mix(weekly),
  }
}

// Returns the new placement's id.
pub fn School.post(self, by_employer: TestClient, posted: Details) -> Text {
  by_employer.send(Server.placements.post(@program_id, posted))
}

pub fn School.credit(self, apprentice: TestClient, amounts: [Int]) {
  saved = apprentice.send(Server.logbook.of(none)).credit
  _ = @coordinator.send(
    Server.logbook.set_credit(user_id(apprentice), Edit.of(saved, mix(amounts)))
  )
}
