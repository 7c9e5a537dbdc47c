// Who is told what has happened to an application. Each gets a letter, which news_order.stet keeps
// in order, news_text.stet words and news_sending.stet mails.
import server/backend { Tx }
import server/members { Members }
import ./access
import ./news_order { Letter }
import ./rows { Application, Event }
import ./state { State }

// Writes to each side of the application. Whether they may still see it is asked as the letter is
// sent, which may be days later.
pub fn tell(edit db: State, edit tx: Tx, application_id: Str, made: Application, event: Event) {
  claim identical(db, State { ..old db, mail_lines: db.mail_lines })

  for reader_id in [made.apprentice_id, made.employer_id] {
    if is_news_to(reader_id, tx.user_id) {
      news_order.add(edit db, edit tx, Letter { reader_id, application_id, event })
    }
  }
}

// Whether this side of the application would be mailed about a change that `user_id` made now.
pub fn would_tell(accounts: Members, user_id: Str, reader_id: Str, made: Application) -> Bool {
  reader = accounts.get(reader_id) else return false
  is_news_to(reader_id, user_id) and access.role_to_mail(reader, made) is not none
}

// Nobody is told of their own change.
fn is_news_to(reader_id: Str, changer_id: Str) -> Bool { reader_id != changer_id }
