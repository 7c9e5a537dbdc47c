// Earlier releases had no backlogs, and put every letter straight in the queue.
import server/jobs { Queue }
import server/rules
import ./news_order { Letter, Letters }
import ./state { database }

// Call this before serving, so that any letters that they left go ahead of the new ones.
pub fn put_old_letters_in_order() {
  if database.state().mail_lines.size() > 0 or database.jobs().count(Letters {}) == 0 { return }
  database.change(rules.no_caller(), (db, tx) => {
    var found = List<jobs.Job<Letter>>()
    for reader_id in db.names.all().keys() {
      while Letters {}.first_for(tx, reader_id) is some(job) {
        Letters {}.cancel(edit tx, job)
        found.push(job)
      }
    }

    for job in found.sorted_by(it => it.added_at) { news_order.add(edit db, edit tx, job.value) }
  })
}
