// The rows that the server saves, and the indexes that find them.
import server/store
import ../share/hours { Mix }
import ../share/posting { Description, Terms }
import ../share/program { Kinds, Name }

pub data Program { name: Name, kinds: Kinds }

pub fn Program.has_kind(self, kind_id: Int) -> Bool { @kinds.any(kind => kind.id == kind_id) }

pub fn Program.keeps_kinds_of(self, earlier: Program) -> Bool {
  earlier.kinds.all(kind => @has_kind(kind.id))
}

pub data Enrollment { program_id: Text }
pub data EnrollmentIndexes { program: store.Index<Text> }

pub EnrollmentIndexes is store.Indexes<Text, Enrollment> {
  fn add_keys(edit self, _id: Text, enrollment: Enrollment) { @program.add(enrollment.program_id) }
}

// The hours that an apprentice worked outside this app's placements.
pub data Credit { hours: Mix }

// Apprentices are shown a placement, and can apply for it, while it `is_open`.
pub data Placement {
  employer_id: Text,
  program_id: Text,
  description: Description,
  terms: Terms,
  is_open: Bool,
}

pub data PlacementIndexes { employer: store.Index<Text>, program: store.Index<Text> }

pub PlacementIndexes is store.Indexes<Text, Placement> {
  fn add_keys(edit self, _id: Text, placement: Placement) {
    @employer.add(placement.employer_id)
    @program.add(placement.program_id)
  }
}
