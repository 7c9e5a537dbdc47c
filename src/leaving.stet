// What it means that someone has left the school. Everything that refuses or warns for that reason
// asks here.
//
// Every `has_employer_left` that's sent to the page is this file's answer. They differ only in when
// there's something to warn of:
// - An unanswered application can't be accepted, so its card has the `Stage` `:employer_left`.
// - A placement stays accepted, so its card keeps its stage, and has the flag until it's over.
// - The Restore question has it even for weeks that are over.
// - A plan has it for each posting that it mentions, and a row of the roster for its workplace.
import server/members { Members }
import ./roles { Role }

// Someone who has been given another role can't answer for their postings either.
pub fn has_employer_left(accounts: Members, id: Str) -> Bool {
  account = accounts.get(id) else return true
  account.disabled or account.role != Role.employer.rank()
}

// There's no role to check, since everyone on the roster is an apprentice, and an application that
// stands keeps them one.
pub fn has_apprentice_left(accounts: Members, id: Str) -> Bool {
  accounts.get(id)?.disabled == true
}

// For the Restore question, which `asker_id` has opened. A canceled placement doesn't keep its
// apprentice in their role, so this also counts one who has been given another. It misses one who
// is now a coordinator, unless they're the asker. Restoring is refused for them all the same.
pub fn has_canceled_apprentice_left(accounts: Members, id: Str, asker_id: Str) -> Bool {
  account = accounts.get(id) else return true
  account.disabled or roles.with_rank(account.role) is :newcomer | :employer or id == asker_id
}
