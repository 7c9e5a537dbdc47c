import tasks
import server/scenarios
import ../share/hours { mix }
import ./logbook
import ./main { play }
import ./people { invited }
import ./school { ann_at_work, recorded_plus_booked, recording, slot }

test "what was really worked takes the place of what was booked" with scenarios {
  play(() => {
    (school, _, ann) = ann_at_work()
    coordinator = school.coordinator
    expect recorded_plus_booked(ann) == "0+0 0+80 0+40"
    coordinator.send(recording(ann, 1, [25, 5, 0]))
    coordinator.send(Server.timesheets.record_as_planned([slot(ann, 2)], []))
    school.credit(ann, [100])
    expect recorded_plus_booked(ann) == "125+0 25+40 10+20"

    (first, second) =
      (Sheet { hours: mix([25, 5, 0]) }, Sheet { hours: mix([0, 0, 0]), note: "Ill" })
    _ = coordinator.send(Server.timesheets.correct(slot(ann, 1), Edit.of(first, second)))
    expect recorded_plus_booked(ann) == "100+0 20+40 10+20"
    expect coordinator.send(Server.timesheets.erase(slot(ann, 1), Seen.of(first))) fails e
      and e.code == "changed_elsewhere"
    coordinator.send(Server.timesheets.erase(slot(ann, 1), Seen.of(second)))
    expect recorded_plus_booked(ann) == "100+0 20+60 10+30"
    expect coordinator.send(Server.timesheets.correct(slot(ann, 1), Edit.of(second, first))) fails e
      and e.message.contains("has been erased")
  })
}

test "only a coordinator records a week, and only one that was held and is over" with scenarios {
  play(() => {
    (school, volt, ann) = ann_at_work()
    coordinator = school.coordinator
    expect ann.send(recording(ann, 1, [40])) fails e and e.kind is :forbidden
    expect volt.send(recording(ann, 1, [40])) fails e and e.kind is :forbidden
    expect volt.send(Server.logbook.of(slot(ann, 1).apprentice_id)) fails e and e.kind is :not_found
    expect coordinator.send(recording(ann, 0, [40])) fails e
      and e.message == "ann had no placement in that week."
    expect coordinator.send(recording(ann, 3, [40])) fails e
      and e.message == "That week isn't over yet."
    expect coordinator.send(recording(ann, 1, [40, 21])) fails e
      and e.message.contains("at most 60")
    expect coordinator.send(
      Server.timesheets.record_as_planned([slot(ann, 1), slot(ann, 1)], [])
    ) fails e and e.message.contains("already been recorded")
    expect recorded_plus_booked(ann) == "0+0 0+80 0+40"
  })
}

test "a week that two coordinators record at once counts once" with scenarios {
  play(() => {
    (school, _, ann) = ann_at_work()
    (coordinators, call) =
      ([school.coordinator, invited("carol", :coordinator).0], recording(ann, 1, [7]))
    simulate(only: [], () => {
      replies = tasks.map_index(2, i => coordinators[i].post_call(call))
      expect replies.count(reply => reply.status() == 200) == 1
    })

    expect recorded_plus_booked(ann) == "7+0 0+60 0+30"
  })
}

test "a week counts once, even if the server crashes or its disk fails" with scenarios {
  play(() => {
    (school, _, ann) = ann_at_work()
    (same_call, call) =
      (school.coordinator.with_header("idempotency-key", "k1"), recording(ann, 1, [7]))
    _ = simulate(() => same_call.post_call(call))
    same_call.send(call)
    expect recorded_plus_booked(ann) == "7+0 0+60 0+30"
  })
}

type Writer = al | bea

table Wording | typed: Str      | words: Str {
  blank       | ""              | ""
  early       | "Left early"    | "Left early"
  respaced    | " Left  early " | "Left early"
  late        | "Left late"     | "Left late"
}

// One coordinator saves a week, which they may have erased first.
data Saving { by: Writer, note: Wording, is_full_week: Bool, is_erased_first: Bool }
type Savings = List<Saving> where it.size <= 8

test "a note is under the name of whoever last changed its words" (savings: Savings)
    with scenarios {
  set_time_limit(2m)
  play(() => {
    (_, _, ann) = ann_at_work()
    (writers, worked) = (Writer.all.map(it => invited(it.name, :coordinator).0), slot(ann, 1))
    var saved: Sheet? = none, words = "", author = ""
    for saving in savings {
      writer = writers[Int(saving.by)]
      hours = mix([if saving.is_full_week { 40 } else { 8 }, 0, 0])
      sheet = Sheet { hours, note: saving.note.typed }
      if saving.is_erased_first and saved.take() is some(was) {
        writer.send(Server.timesheets.erase(worked, Seen.of(was)))
        words = ""
      }

      match saved {
        some(was) => _ = writer.send(Server.timesheets.correct(worked, Edit.of(was, sheet)))
        none => writer.send(Server.timesheets.record(worked, sheet))
      }

      if saving.note.words != words { (words, author) = (saving.note.words, saving.by.name) }
      saved = sheet
      shown = ann.send(Server.logbook.of(none)).entries[0]
      expect shown.sheet == saved and (words == "" or shown.note_author == author)
    }
  })
}
