// What an employer says in a posting.
import ./hours { WeeklyMix }
import ./program { Name }
import ./weeks { Span }

pub type Place = Text where it.char_count() <= 100, "Keep this to 100 characters."
pub type Note = Text where it.char_count() <= 2_000, "Keep this to 2,000 characters."

pub data Description { title: Name, company: Name, location: Place = "", about: Note = "" }

// The part that an apprentice plans by: when it runs, and the hours of each kind in every week.
pub data Terms { weeks: Span, weekly: WeeklyMix }

// All that a posting says, which is what an apprentice applies for.
pub data Offer { description: Description, terms: Terms }
