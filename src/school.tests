// The set-up that scenes share. A helper that only one file needs stays in that file, and the
// starter's helpers for accounts are in account.tests and people.tests.
import calls { Edit, ExportCall, Seen }
import test_tabs { BrowserTab }
import server/scenarios { Checkpoint, TestClient, wait }
import ../share/hours { mix }
import ../share/planning { Stay }
import ../share/posting { Description, Offer }
import ../share/program { Kind }
import ../share/weeks { span, Week }
import ./account { signed_in }
import ./applications { Agreement }
import ./endings
import ./inbox
import ./logbook
import ./people { invited }
import ./placements { Details, Posting }
import ./plans { Plan }
import ./programs { Outline }
import ./progress
import ./restoring
import ./timesheets { Sheet, Slot }

// ## The school and its people

pub fn electrician() -> Outline {
  Outline {
    name: "Electrician",
    kinds: [
      Kind { id: 1, name: "Wiring", required: 200 },
      Kind { id: 2, name: "Conduit", required: 100 },
      Kind { id: 3, name: "Motors", required: 50 },
    ],
  }
}

// The same kinds of work, with enough hours to need a plan of several steps.
pub fn lineworker() -> Outline {
  Outline {
    name: "Lineworker",
    kinds: [
      Kind { id: 1, name: "Wiring", required: 400 },
      Kind { id: 2, name: "Conduit", required: 300 },
      Kind { id: 3, name: "Motors", required: 200 },
    ],
  }
}

pub data School { coordinator: TestClient, program_id: Text }

pub fn School.new(trade: Outline = electrician()) -> School {
  coordinator = signed_in("admin")
  School { program_id: coordinator.send(Server.programs.add(trade)), coordinator }
}

pub fn School.apprentice(self, name: Str) -> TestClient {
  invited(name, :apprentice, @program_id).0
}

pub fn employer(name: Str) -> TestClient { invited(name, :employer).0 }

pub fn user_id(person: TestClient) -> Text { person.send(Server.account.me()).id }

// ## Weeks

// A scene starts in week 0, on Monday, March 1, 2027.
pub fn week(number: Int) -> Week { 2982 + number }

expect "{weeks.monday(week(0))}" == "2027-03-01"

// A session only lasts 30 days, so this gives Ann and the coordinator new ones.
pub fn after_weeks(count: Int) -> (TestClient, TestClient) {
  wait(168h * count)
  (signed_in("ann"), signed_in("admin"))
}

// ## Postings

// `weekly` has the hours of wiring, conduit and motors. The company is "TITLE Ltd" by default.
pub fn details(
  title: Str,
  weekly: [Int],
  company: Text? = none,
  first: Int = 1,
  length: Int = 10,
) -> Details {
  Details {
    description: Description { title, company: company else "{title} Ltd" },
    starts: weeks.monday(week(first)),
    length,
    weekly: mix(weekly),
  }
}

pub fn School.post(self, by_employer: TestClient, posted: Details) -> Posting {
  id = by_employer.send(Server.placements.post(@program_id, posted))
  by_employer.send(Server.placements.one(id))
}

// ## Applications

pub fn as_seen(posting: Posting) -> Seen<Offer> {
  Seen.of(Offer { description: posting.description, terms: posting.terms })
}

pub fn apply_for(
  apprentice: TestClient,
  posting: Posting,
  first: Int,
  last: Int,
  note: Str = "",
) -> Agreement {
  wanted = span(week(first), week(last))
  id = apprentice.send(Server.applications.apply(posting.id, as_seen(posting), wanted, note))
  Agreement { id, weeks: wanted, status: :pending }
}

pub fn accepting(made: Agreement, reply: Str = "") -> ExportCall<()> {
  Server.applications.accept(Seen.of(made), reply)
}

// Has the apprentice apply, and the employer accept.
pub fn place(
  apprentice: TestClient,
  boss: TestClient,
  posting: Posting,
  first: Int,
  last: Int,
  note: Str = "",
  reply: Str = "",
) -> Agreement {
  made = apply_for(apprentice, posting, first, last, note: note)
  boss.send(accepting(made, reply: reply))
  Agreement { ..made, status: :accepted }
}

pub fn canceling(held: Agreement) -> ExportCall<()> { Server.endings.cancel(Seen.of(held)) }

pub fn restoring(held: Agreement) -> ExportCall<()> {
  Server.restoring.restore(Seen.of(Agreement { ..held, status: :canceled }))
}

pub fn application_count(apprentice: TestClient) -> Int {
  apprentice.send(Server.inbox.sent(none)).cards.size
}

// The first and the last week in the Apply form's selects.
pub fn weeks_shown(tab: BrowserTab) -> (Int, Int) {
  (first, last) = (tab.value("From Monday").to_int(), tab.value("To Sunday").to_int())
  ((first else panic("not a week")) - week(0), (last else panic("not a week")) - week(0))
}

// ## Hours

pub fn School.credit(self, apprentice: TestClient, amounts: [Int]) {
  saved = apprentice.send(Server.logbook.of(none)).credit
  _ = @coordinator.send(
    Server.logbook.set_credit(user_id(apprentice), Edit.of(saved, mix(amounts)))
  )
}

// Their week, under whichever placement they now hold in it.
pub fn slot(apprentice: TestClient, number: Int) -> Slot {
  held = apprentice.send(Server.inbox.sent(none)).cards
    .map(card => card.agreement)
    .first_where(it => it.status is :accepted and it.weeks.has(week(number)))
  Slot { apprentice_id: user_id(apprentice), week: week(number), application_id: held?.id else "" }
}

pub fn recording(apprentice: TestClient, number: Int, amounts: [Int]) -> ExportCall<()> {
  Server.timesheets.record(slot(apprentice, number), Sheet { hours: mix(amounts) })
}

// The hours of each kind, as in "25+0 5+60 0+30".
pub fn recorded_plus_booked(apprentice: TestClient) -> Text {
  apprentice.send(Server.progress.of(none)).tallies
    .map(tally => "{tally.recorded}+{tally.booked}")
    .join(" ")
}

// ## Plans

pub fn plan_of(apprentice: TestClient) -> Plan { apprentice.send(Server.plans.of(none)) }

// Each step's posting, weeks and useful hours.
pub fn outline(shown: Plan) -> Text {
  shown.proposals
    .map(it => {
      (first, last) = (it.step.terms.weeks.first - week(0), it.step.terms.weeks.last - week(0))
      "{it.offer.description.title} {first}-{last} {hours.total(it.step.useful)}"
    })
    .join(", ")
}

// The call that changes a shortest stay from the one that everyone starts with.
pub fn staying(length: Stay) -> ExportCall<Stay> {
  Server.plans.set_shortest_stay(Edit.of(8, length))
}

// ## Mail

pub data Mail { subject: Text, body: Text }

// What the relay has been given for them so far, in order.
pub fn mailbox(name: Str, since: Checkpoint) -> List<Mail> {
  since.outgoing_calls("MAIL {name}@example.com")
    .map(it => Mail { subject: it.header("subject"), body: it.body })
}

// Gives mail time to go, and returns the body of their only one, or "" if they have none.
pub fn only_mail_to(name: Str, since: Checkpoint) -> Text {
  wait(20s)
  sent = mailbox(name, since)
  expect sent.size <= 1
  sent.first()?.body else ""
}

// Gives mail time to go, and returns how many mails each of these people has.
pub fn mail_counts(names: [Str], since: Checkpoint) -> List<Int> {
  wait(1m)
  names.map(name => Int(mailbox(name, since).size))
}

// ## Where scenes begin

// It's week 3, and Ann has weeks 1 to 4 with Volt, for 20 hours of conduit and 10 of motors in
// each.
pub fn ann_at_work() -> (School, TestClient, TestClient) {
  (school, volt) = (School(), employer("volt"))
  ann = school.apprentice("ann")
  _ = place(ann, volt, school.post(volt, details("Plant", [0, 20, 10])), 1, 4)
  wait(168h * 3)
  (school, volt, ann)
}

pub fn wireman() -> Details {
  Details {
    ..details("Wireman", [40], length: 12),
    description: Description {
      title: "Wireman",
      company: "Volt",
      location: "Downtown",
      about: "$24 an hour",
    },
  }
}

// Returns a school whose program only requires 1,000 hours of wiring, Volt, and Volt's posting.
pub fn wireman_posted() -> (School, TestClient, Posting) {
  wiring = Outline { name: "Wireman", kinds: [Kind { id: 1, name: "Wiring", required: 1_000 }] }
  (school, volt) = (School(trade: wiring), employer("volt"))
  posting = school.post(volt, wireman())
  (school, volt, posting)
}

// The call that changes the posting from `wireman()`.
pub fn rewriting(posting: Posting, edited: Details) -> ExportCall<Details> {
  Server.placements.update(posting.id, Edit.of(wireman(), edited))
}

pub fn wireman_paying(pay: Str) -> Details {
  var edited = wireman()
  edited.description.about = pay
  edited
}

// Ann is a lineworker. Volt has posted Houses, Watt has posted Hospital, and Ohm has posted Plant.
pub data Town {
  school: School,
  ann: TestClient,
  volt: TestClient,
  watt: TestClient,
  ohm: TestClient,
  houses: Posting,
  hospital: Posting,
  plant: Posting,
}

pub fn Town.new() -> Town {
  school = School(trade: lineworker())
  ann = school.apprentice("ann")
  (volt, watt, ohm) = (employer("volt"), employer("watt"), employer("ohm"))
  houses = school.post(volt, details("Houses", [36, 0, 4], company: "Volt", length: 100))
  hospital = school.post(watt, details("Hospital", [10, 30, 0], company: "Watt", length: 30))
  plant = school.post(ohm, details("Plant", [0, 0, 40], company: "Ohm", first: 12, length: 4))
  Town { school, ann, volt, watt, ohm, houses, hospital, plant }
}

// Ohm has accepted Ann for Plant in weeks 12 to 15, with a message each way.
pub fn ann_at_plant() -> (Town, Agreement) {
  town = Town()
  held = place(
    town.ann,
    town.ohm,
    town.plant,
    12,
    15,
    note: "I have my own tools.",
    reply: "Come at seven.",
  )
  (town, held)
}

pub fn rewrite_hospital(town: Town) {
  posted = details("Hospital", [10, 30, 0], company: "Watt", length: 30)
  var edited = copy posted
  edited.description.about = "Nights only"
  _ = town.watt.send(Server.placements.update(town.hospital.id, Edit.of(posted, edited)))
}
