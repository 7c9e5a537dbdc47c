// The order of the mails about one application, when the relay or the server has trouble.
import server/scenarios { Checkpoint, checkpoint, kill, set_peer, start, wait }
import ./main { play }
import ./plans { Town }
import ./restoring { ann_at_plant, canceling, restoring }

const canceled = "A placement was canceled"
const restored = "A placement was restored"

fn subjects(name: Str, since: Checkpoint) -> List<Text> {
  since.outgoing_calls("MAIL {name}@example.com").map(it => it.header("subject"))
}

test "a restoring is mailed after the canceling that was held up" with scenarios {
  play(() => {
    (Town { school, ohm, .. }, held) = ann_at_plant()
    wait(1m)
    since = checkpoint()
    set_peer("smtp", :down)
    ohm.send(canceling(held))
    wait(5m)
    if each(true, false) { set_peer("smtp", :ok) }
    if each(false, true) {
      kill()
      start([])
    }

    school.coordinator.send(restoring(held))
    wait(1m)
    set_peer("smtp", :ok)
    wait(2h)
    expect subjects("ann", since) == [canceled, restored] and subjects("ohm", since) == [restored]
  })
}

test "a placement that's canceled again while mail is down is last said to be canceled"
    with scenarios {
  play(() => {
    (Town { school, ohm, .. }, held) = ann_at_plant()
    wait(1m)
    since = checkpoint()
    set_peer("smtp", :down)
    ohm.send(canceling(held))
    wait(5m)
    school.coordinator.send(restoring(held))
    wait(each(0s, 1m, 5m))
    school.coordinator.send(canceling(held))
    wait(1m)
    set_peer("smtp", :ok)
    wait(2h)
    expect subjects("ann", since) == [canceled, restored, canceled]
    expect subjects("ohm", since) == [restored, canceled]
  })
}
