import tasks
import server/jobs { Queue }
import server/saved_state
import server/scenarios { checkpoint, kill, run_command, set_peer, start, wait }
import ./main { play }
import ./rows { Event }
import ./school { ann_at_plant, canceling, mailbox, Town }

// Stands in for a release that had no backlogs, and stopped before it had told the apprentice that
// her one placement was canceled and restored.
pub fn earlier_release() -> u8 {
  {
    with saved_state.Store = database.open(state.store_options) {
      (application_id, made) = database.state().applications.all().to_list()[0]
      for event in [Event.canceled, Event.restored] {
        letter = Letter { reader_id: made.apprentice_id, application_id, event }
        database.change(
          rules.no_caller(),
          (_, tx) => Letters {}.add(edit tx, letter.reader_id, letter),
        )
        _ = tasks.sleep(1s)
      }
    }
  } catch _ {
    return 1
  }

  0
}

test "mail that an earlier release left goes ahead of newer mail" with scenarios {
  play(() => {
    (Town { ohm, .. }, held) = ann_at_plant()
    wait(1m)
    kill()
    expect run_command("", program: "earlier").exit_code == 0
    since = checkpoint()
    set_peer("smtp", :down)
    start([])
    wait(5m)
    set_peer("smtp", :ok)
    ohm.send(canceling(held))
    wait(2h)
    expect mailbox("ann", since).map(it => it.subject)
      == ["A placement was canceled", "A placement was restored", "A placement was canceled"]
  })
}
