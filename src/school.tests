// The school that most scenes are played in.
import calls { Edit, ExportCall, Seen }
import server/scenarios { TestClient }
import ../share/hours { mix }
import ../share/posting { Description, Offer }
import ../share/program { Kind }
import ../share/weeks { span, Week }
import ./account { signed_in }
import ./applications { Agreement }
import ./logbook
import ./people { invited }
import ./placements { Details, Posting }
import ./programs { Outline }
import ./timesheets { Sheet, Slot }
import ./inbox

pub fn electrician() -> Outline {
  Outline {
    name: "Electrician",
    kinds: [
      Kind { id: 1, name: "Wiring", required: 200 },
      Kind { id: 2, name: "Conduit", required: 100 },
      Kind { id: 3, name: "Motors", required: 50 },
    ],
  }
}

pub data School { coordinator: TestClient, program_id: Text }

pub fn School.new() -> School {
  coordinator = signed_in("admin")
  School { program_id: coordinator.send(Server.programs.add(electrician())), coordinator }
}

pub fn School.apprentice(self, name: Str) -> TestClient {
  invited(name, :apprentice, @program_id).0
}

pub fn employer(name: Str) -> TestClient { invited(name, :employer).0 }

pub fn user_id(person: TestClient) -> Text { person.send(Server.account.me()).id }

// A scene starts in week 0, on Monday, March 1, 2027.
pub fn week(number: Int) -> Week { 2982 + number }

expect "{weeks.monday(week(0))}" == "2027-03-01"

// `weekly` has the hours of wiring, conduit and motors.
pub fn details(title: Str, weekly: [Int], first: Int = 1, length: Int = 10) -> Details {
  Details {
    description: Description { title, company: "{title} Ltd" },
    starts: weeks.monday(week(first)),
    length,
    weekly: mix(weekly),
  }
}

pub fn School.post(self, by_employer: TestClient, posted: Details) -> Posting {
  id = by_employer.send(Server.placements.post(@program_id, posted))
  by_employer.send(Server.placements.one(id))
}

pub fn wireman() -> Details {
  Details {
    ..details("Wireman", [40], length: 12),
    description: Description {
      title: "Wireman",
      company: "Volt",
      location: "Downtown",
      about: "$24 an hour",
    },
  }
}

// Returns a school whose program only requires 1,000 hours of wiring, Volt, and Volt's posting.
pub fn wireman_posted() -> (School, TestClient, Posting) {
  coordinator = signed_in("admin")
  wiring = Outline { name: "Wireman", kinds: [Kind { id: 1, name: "Wiring", required: 1_000 }] }
  school = School { program_id: coordinator.send(Server.programs.add(wiring)), coordinator }
  volt = employer("volt")
  job = school.post(volt, wireman())
  (school, volt, job)
}

// The call that changes the posting from `wireman()`.
pub fn rewriting(job: Posting, edited: Details) -> ExportCall<Details> {
  Server.placements.update(job.id, Edit.of(wireman(), edited))
}

pub fn wireman_paying(pay: Str) -> Details {
  var edited = wireman()
  edited.description.about = pay
  edited
}

pub fn School.credit(self, apprentice: TestClient, amounts: [Int]) {
  saved = apprentice.send(Server.logbook.of(none)).credit
  _ = @coordinator.send(
    Server.logbook.set_credit(user_id(apprentice), Edit.of(saved, mix(amounts)))
  )
}

pub fn as_seen(job: Posting) -> Seen<Offer> {
  Seen.of(Offer { description: job.description, terms: job.terms })
}

pub fn apply_for(apprentice: TestClient, job: Posting, first: Int, last: Int) -> Agreement {
  wanted = span(week(first), week(last))
  id = apprentice.send(Server.applications.apply(job.id, as_seen(job), wanted, ""))
  Agreement { id, weeks: wanted, status: :pending }
}

pub fn accepting(made: Agreement) -> ExportCall<()> {
  Server.applications.accept(Seen.of(made), "")
}

// Has the apprentice apply, and the employer accept.
pub fn place(
  apprentice: TestClient,
  boss: TestClient,
  job: Posting,
  first: Int,
  last: Int,
) -> Agreement {
  made = apply_for(apprentice, job, first, last)
  boss.send(accepting(made))
  Agreement { ..made, status: :accepted }
}

// Their week, under whichever placement they now hold in it.
pub fn slot(apprentice: TestClient, number: Int) -> Slot {
  held = apprentice.send(Server.inbox.sent(none)).cards
    .map(card => card.agreement)
    .first_where(it => it.status is :accepted and it.weeks.has(week(number)))
  Slot { apprentice_id: user_id(apprentice), week: week(number), application_id: held?.id else "" }
}

pub fn recording(apprentice: TestClient, number: Int, amounts: [Int]) -> ExportCall<()> {
  Server.timesheets.record(slot(apprentice, number), Sheet { hours: mix(amounts) })
}
