// The order of the mails about one application, when the relay or the server has trouble.
import calls { Seen }
import server/scenarios {
  Behavior, Checkpoint, checkpoint, kill, PeerResponse, set_peer, set_peer_behavior, start, wait,
}
import ./applications { Agreement }
import ./endings
import ./main { play }
import ./school { accepting, ann_at_plant, apply_for, canceling, mailbox, restoring, Town, week }
import ./inbox

const canceled = "A placement was canceled"
const restored = "A placement was restored"

fn subjects(name: Str, since: Checkpoint) -> List<Text> {
  mailbox(name, since).map(it => it.subject)
}

test "a restoring is mailed after the canceling that was held up" with scenarios {
  play(() => {
    (Town { school, ohm, .. }, held) = ann_at_plant()
    wait(1m)
    since = checkpoint()
    set_peer("smtp", :down)
    ohm.send(canceling(held))
    wait(5m)
    if each(true, false) { set_peer("smtp", :ok) }
    if each(false, true) {
      kill()
      start([])
    }

    school.coordinator.send(restoring(held))
    wait(1m)
    set_peer("smtp", :ok)
    wait(2h)
    expect subjects("ann", since) == [canceled, restored] and subjects("ohm", since) == [restored]
  })
}

test "a placement that's canceled again while mail is down is last said to be canceled"
    with scenarios {
  play(() => {
    (Town { school, ohm, .. }, held) = ann_at_plant()
    wait(1m)
    since = checkpoint()
    set_peer("smtp", :down)
    ohm.send(canceling(held))
    wait(5m)
    school.coordinator.send(restoring(held))
    wait(each(0s, 1m, 5m))
    school.coordinator.send(canceling(held))
    wait(1m)
    set_peer("smtp", :ok)
    wait(2h)
    expect subjects("ann", since) == [canceled, restored, canceled]
    expect subjects("ohm", since) == [restored, canceled]
  })
}

test "mail that was held up gives the dates as they are when it goes" with scenarios {
  play(() => {
    Town { ann, ohm, plant, .. } = Town()
    since = checkpoint()
    made = apply_for(ann, plant, 12, 15)
    wait(1m)
    set_peer("smtp", :down)
    ohm.send(accepting(made))
    wait(5m)
    ohm.send(Server.endings.end_early(Seen.of(Agreement { ..made, status: :accepted }), week(13)))
    wait(5m)
    set_peer("smtp", :ok)
    wait(2h)
    expect subjects("ann", since)
      == ["Your application was accepted", "A placement is ending early"]
    for mail in mailbox("ann", since) {
      expect mail.body.contains("Dates: 2027-05-24 to 2027-06-06")
    }

    expect subjects("ohm", since) == ["You have a new applicant"]
  })
}

test "after days of failure a mail gives way to a later one, and the last is still sent"
    with scenarios {
  play(() => {
    (Town { school, ohm, .. }, held) = ann_at_plant()
    wait(1m)
    since = checkpoint()
    set_peer("smtp", :down)
    ohm.send(canceling(held))
    school.coordinator.send(restoring(held))
    outage = each(71h, 200h)
    wait(outage)
    set_peer("smtp", :ok)
    wait(1h)
    expect subjects("ann", since) == if outage < 72h { [canceled, restored] } else { [restored] }
    expect subjects("ohm", since) == [restored]
  })
}

test "a mail that the relay refuses for good doesn't stop the next" with scenarios {
  play(() => {
    (Town { school, ohm, .. }, held) = ann_at_plant()
    wait(1m)
    set_peer("smtp", :status(550))
    ohm.send(canceling(held))
    wait(1m)
    set_peer("smtp", :ok)
    since = checkpoint()
    school.coordinator.send(restoring(held))
    wait(1h)
    expect subjects("ann", since) == [restored]
  })
}

test "a mail that can't be delivered holds up nobody else's" with scenarios {
  play(() => {
    (Town { school, ohm, .. }, held) = ann_at_plant()
    wait(1m)
    set_peer_behavior("smtp", Behavior { response: :status(451), path: "ann@example.com" })
    ohm.send(canceling(held))
    wait(1m)
    since = checkpoint()
    school.coordinator.send(restoring(held))
    wait(5s)
    expect subjects("ohm", since) == [restored] and subjects("ann", since) == []
    set_peer("smtp", :ok)
    wait(1h)
    expect subjects("ann", since) == [canceled, restored]
  })
}

test "the order is kept if the server crashes or its disk fails as it sends" with scenarios {
  play(() => {
    (Town { school, ohm, .. }, held) = ann_at_plant()
    wait(1m)
    since = checkpoint()
    set_peer("smtp", :down)
    ohm.send(canceling(held))
    school.coordinator.send(restoring(held))
    set_peer("smtp", :ok)
    simulate(() => wait(10s))
    wait(1h)
    expect without_repeats(subjects("ann", since)) == [canceled, restored]
  })
}

type Party = apprentice | employer | coordinator
type Relay = working | down | slow | hanging | dropping

table Relay.response(self) -> PeerResponse {
  :working  => :ok
  :down     => :down
  :slow     => :slow(20s)
  :hanging  => :stall
  :dropping => :drop
}

// `advance` accepts an application that's waiting, cancels one that's accepted, and restores one
// that's canceled.
type Step =
  | advance(is_second: Bool, by: Party)
  | shorten(is_second: Bool, by: Party)
  | set_relay(Relay)
  | pass(minutes: u8)
  | restart(is_crash: Bool)

type Steps = List<Step> where it.size <= 12

// What someone should be told about the application for one posting.
data Telling { reader: Text, title: Text, subject: Text }

test "whatever goes wrong, each person is told all that happens to an application, in order" (
  at_first: Relay,
  steps: Steps,
) with scenarios {
  set_time_limit(5m)
  play(() => {
    Town { school, ann, volt, houses, watt, hospital, .. } = Town()
    wait(1m)
    since = checkpoint()
    set_peer("smtp", at_first.response(), optional: true)
    (titles, bosses, boss_names) = (["Houses", "Hospital"], [volt, watt], ["volt", "watt"])
    var made = [apply_for(ann, houses, 1, 15), apply_for(ann, hospital, 16, 30)]
    var due = [0, 1].map(i => Telling {
      reader: boss_names[i],
      title: titles[i],
      subject: "You have a new applicant",
    })

    for step in steps {
      match step {
        :advance(is_second, party) | :shorten(is_second, party) => {
          (i, was) = (Int(is_second), copy made[Int(is_second)])
          (by, call, subject) = match was.status {
            :pending => (Party.employer, accepting(was), "Your application was accepted")
            :canceled => (Party.coordinator, restoring(was), restored)
            _ if step is :advance(_, _) => (party, canceling(was), canceled)
            else => (
              party,
              Server.endings.end_early(Seen.of(was), was.weeks.last - 1),
              "A placement is ending early",
            )
          }

          [ann, bosses[i], school.coordinator][Int(by)].send(call)
          made[i] = ann.send(Server.inbox.sent(none)).cards[i].agreement
          if by is not :apprentice {
            due.push(Telling { reader: "ann", title: titles[i], subject })
          }

          if by is not :employer {
            due.push(Telling { reader: boss_names[i], title: titles[i], subject })
          }
        }
        :set_relay(relay) => set_peer("smtp", relay.response(), optional: true)
        :pass(minutes) => wait(1m * Int(minutes))
        :restart(is_crash) => {
          if is_crash { kill() }
          start([])
        }
      }
    }

    set_peer("smtp", :ok, optional: true)
    wait(3h)
    for reader in ["ann", "volt", "watt"] {
      for title in titles {
        mailed = mailbox(reader, since)
          .filter(it => it.body.contains("Placement: {title}"))
          .map(it => it.subject)
        theirs = due.filter(it => it.reader == reader and it.title == title).map(it => it.subject)
        expect without_repeats(mailed) == without_repeats(theirs) and mailed.size >= theirs.size
      }
    }
  })
}

// A mail is sent again if the relay's answer was lost.
fn without_repeats(mailed: [Text]) -> List<Text> {
  var kept = List<Text>()
  for subject in mailed {
    if kept.last() != subject { kept.push(subject) }
  }

  kept
}
