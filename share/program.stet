// What a trade's program asks of an apprentice: several kinds of work, and how many hours of each.

// A form shows the message that follows each `where`.
pub type Name = Text
  where not it.is_blank() and it.char_count() <= 100, "Enter a name of up to 100 characters."

pub type Hours = Int where 0 <= it <= 20_000, "Enter whole hours, from 0 to 20,000."

// Hours are saved under a kind's id, so it can be renamed without losing any.
pub data Kind { key id: Int, name: Name, required: Hours }

pub const max_kinds = 24

pub type Kinds = List<Kind>
  where 1 <= it.size <= max_kinds and has_distinct_ids(it), "List from 1 to 24 kinds of work."

fn has_distinct_ids(kinds: [Kind]) -> Bool {
  kinds.all(kind => kinds.count(other => other.id == kind.id) == 1)
}
