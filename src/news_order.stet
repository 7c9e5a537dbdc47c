// Keeps each person's letters about an application in order. The queue tries its jobs in any order,
// so it only ever has their first letter, and the others wait in a backlog.
import json { Json }
import server/backend { Tx }
import server/jobs
import ./rows { Backlog, Event }
import ./state { State }

pub data Letter { reader_id: Text, application_id: Text, event: Event }

pub Letter is Json { is_saved = true }

fn Letter.backlog_key(self) -> (Text, Text) { (@reader_id, @application_id) }

pub data Letters {}

pub Letters is jobs.Queue {
  name = "news"
  Value = Letter
}

pub fn add(edit db: State, edit tx: Tx, letter: Letter) {
  key = letter.backlog_key()
  if not db.mail_lines.update(key, backlog => { backlog.waiting.push(letter.event) }) {
    db.mail_lines.insert(key, Backlog {})
    Letters {}.add(edit tx, letter.reader_id, letter)
  }
}

// Gives the queue the letter that was waiting behind `done`, if there is one.
pub fn move_on(edit db: State, edit tx: Tx, done: Letter) {
  key = done.backlog_key()
  var backlog = db.mail_lines.get(key) else panic("every letter in the queue has a backlog")
  if backlog.waiting.is_empty() {
    db.mail_lines.remove(key)
  } else {
    Letters {}.add(edit tx, done.reader_id, Letter { ..done, event: backlog.waiting.remove(0) })
    db.mail_lines.put(key, backlog)
  }
}

pub fn is_holding_up_another(db: State, letter: Letter) -> Bool {
  db.mail_lines.get(letter.backlog_key())?.waiting.is_empty() == false
}
