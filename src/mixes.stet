// Moves hours between a form, which has a field for each kind of work, and a saved row, which lists
// only the kinds that have any.
import calls
import ../share/hours { hours_of, KindHours, max_weekly_hours, Mix, WeeklyMix }
import ./rows { Program }

pub fn for_form(program: Program, saved: Mix) -> Mix {
  program.kinds.map(kind => KindHours { kind_id: kind.id, hours: hours_of(saved, kind.id) })
}

pub fn to_save(program: Program, sent: Mix) -> Mix {
  claim if succeeds {
    every kind_id: Int { hours_of(result, kind_id) == hours_of(sent, kind_id) }
  }

  for part in sent {
    if not program.has_kind(part.kind_id)
        or sent.count(other => other.kind_id == part.kind_id) > 1 {
      fail calls.invalid(
        "Those aren't this program's kinds of work. Reload the page and try again."
      )
    }
  }

  // No kind comes twice, so sorting can't change which part `hours_of` finds.
  prove every part in sent { sent.count(other => other.kind_id == part.kind_id) <= 1 }
  prove every one in sent {
    every other in sent { one.kind_id != other.kind_id or one == other }
  }

  kept = sent.filter(part => part.hours > 0).sorted_by(part => part.kind_id)
  prove every part in kept { sent.has(part) }
  kept
}

pub fn week_to_save(program: Program, sent: Mix) -> WeeklyMix {
  WeeklyMix.of(to_save(program, sent)) else fail calls.invalid(
    "That's {hours.total(sent)} hours, and a week can have at most {max_weekly_hours}."
  )
}
