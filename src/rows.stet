// The rows that the server saves, and the indexes that find them.
//
// A *posting* is what an employer offers, and a *placement* is an application that was accepted.
// These names are saved or sent, so they've been left as they were, though each means a posting:
// - the table `placements`, and every `placement_id`
// - src/placements.stet, whose name is in its routes, and the page's addresses under /placements
// - a logbook entry's `placement`, which is its posting's title, and a plan step's `job_id`
// The screens and the mail often say "placement" for either.
import server/store
import ../share/hours { Mix, WeeklyMix }
import ../share/planning { Stay }
import ../share/posting { Description, Note, Offer, Terms }
import ../share/program { Kinds, Name }
import ../share/weeks { Span, Week }

pub data Program { name: Name, kinds: Kinds }

pub fn Program.has_kind(self, kind_id: Int) -> Bool { @kinds.any(kind => kind.id == kind_id) }

pub fn Program.keeps_kinds_of(self, earlier: Program) -> Bool {
  earlier.kinds.all(kind => @has_kind(kind.id))
}

pub data Enrollment { program_id: Text }
pub data EnrollmentIndexes { program: store.Index<Text> }

pub EnrollmentIndexes is store.Indexes<Text, Enrollment> {
  fn add_keys(edit self, _id: Text, enrollment: Enrollment) { @program.add(enrollment.program_id) }
}

// The hours that an apprentice worked outside this app's placements.
pub data Credit { hours: Mix }

// The hours that an apprentice worked in one week. A note's author is the coordinator who last
// changed its words. Earlier releases saved whoever had last changed anything.
pub data Timesheet { hours: WeeklyMix, note: Note, note_author_id: Text }

pub Timesheet is store.Row { note_author_id as "coordinator_id" }

// What an apprentice has chosen for their plan. `left_out` has the ids of postings, and keeps one
// that drops out of their ranking, in case it comes back.
pub data Choices { shortest_stay: Stay = 8, left_out: List<Text> = [] }

// Apprentices are shown a posting, and can apply for it, while it `is_open`. One that a
// coordinator has taken down can't be opened until they release it.
pub data SavedPosting {
  employer_id: Text,
  program_id: Text,
  description: Description,
  terms: Terms,
  is_open: Bool,
  is_taken_down: Bool = false,
} where not (is_open and is_taken_down)

pub fn SavedPosting.offer(self) -> Offer { Offer { description: @description, terms: @terms } }

pub data PostingIndexes { employer: store.Index<Text>, program: store.Index<Text> }

pub PostingIndexes is store.Indexes<Text, SavedPosting> {
  fn add_keys(edit self, _id: Text, posting: SavedPosting) {
    @employer.add(posting.employer_id)
    @program.add(posting.program_id)
  }
}

pub type Status = pending | accepted | declined | withdrawn | canceled

// An apprentice holds a placement for the `weeks` of an application that has been accepted. `note`
// is from them, and `reply` is from the employer.
pub data Application {
  apprentice_id: Text,
  placement_id: Text,
  employer_id: Text,
  weeks: Span,
  status: Status = :pending,
  note: Note = "",
  reply: Note = "",

  // What the posting said, which its employer may then edit. Earlier releases didn't keep this.
  offer_when_canceled: Offer? = none,
}

// A `pending` application lapses as its first week ends. That's never saved, so its status stays.
pub fn Application.is_unanswered(self, this_week: Week) -> Bool {
  @status is :pending and @weeks.first >= this_week
}

pub fn Application.is_standing(self, this_week: Week) -> Bool {
  @status is :accepted or @is_unanswered(this_week)
}

pub data ApplicationIndexes {
  apprentice: store.Index<Text>,
  employer: store.Index<Text>,
  posting: store.Index<Text>,
}

pub ApplicationIndexes is store.Indexes<Text, Application> {
  fn add_keys(edit self, _id: Text, application: Application) {
    @apprentice.add(application.apprentice_id)
    @employer.add(application.employer_id)
    @posting.add(application.placement_id)
  }
}

// What can happen to an application that someone is mailed about.
pub type Event = applied | accepted | declined | shortened | canceled | restored

// One person's mail about one application. It's there while a letter is being tried, and `waiting`
// has what's to be told after that, oldest first.
pub data Backlog { waiting: List<Event> = [] }
