// Runs generated steps on the server and on a plain model of NOTES.md. A server that refused
// everything would keep the proved rules, so this also checks that each valid step is accepted.
import calls { Edit, ExportCall, Seen }
import server/scenarios { TestClient, kill, start, wait }
import ../share/hours { mix }
import ../share/weeks { span }
import ./account { signed_in }
import ./applications { Agreement }
import ./endings
import ./inbox
import ./main { play }
import ./matches
import ./placements { Posting }
import ./progress
import ./restoring
import ./rows { Status }
import ./school { apply_for, as_seen, details, employer, place, School, slot, user_id, week }
import ./timesheets { Sheet, Slot }

type Apprentice = ann | bo

// Each employer has one posting, which runs in all the weeks that a step can name.
table Boss | wiring: Int | conduit: Int {
  volt     | 31          | 0
  watt     | 7           | 23
}

type Party = apprentice | employer | coordinator
type Few = Int where 0 <= it <= 3
type Decision = accept | decline | withdraw | cancel | cut(weeks: Few) | restore
type Switch = close | reopen | take_down | release
type Listing = open | closed | down

// `ahead` and `ago` count weeks from this one, and `back` counts applications from the latest.
type Step =
  | apply(who: Apprentice, boss: Boss, ahead: Few, extra: Few)
  | apply_together(who: Apprentice, bosses: [Boss; 2], ahead: [Few; 2])
  | place(who: Apprentice, boss: Boss, ahead: Few, extra: Few)
  | decide(back: Few, party: Party, decision: Decision)
  | restore_canceled(back: Few)
  | record(who: Apprentice, ago: Few, conduit: Few)
  | record_under(back: Few, ago: Few)
  | erase(back: Few)
  | rewrite(boss: Boss)
  | manage(boss: Boss, party: Party, switch: Switch)
  | next_week
  | restart

type Steps = List<Step> where it.size <= 24

data Request {
  id: Text,
  who: Apprentice,
  boss: Boss,
  first: Int,
  last: Int,
  status: Status = :pending,
  is_rewritten: Bool = false,  // since they applied
}

data Worked { who: Apprentice, number: Int, conduit: Int }

type Model {
  clients: Map<Text, TestClient>,
  postings: List<Posting>,
  listings: List<Listing> = [:open, :open],
  now: Int = 0,
  requests: List<Request> = [],
  worked: List<Worked> = [],
}

// Every run begins with these, so that there's a past to record and cut, a lapsed application, and
// two canceled placements, of which one overlaps another.
const opening: List<Step> = [
  :place(:ann, :watt, 2, 1),
  :decide(0, :employer, :cancel),
  :place(:bo, :volt, 3, 1),
  :decide(0, :apprentice, :cancel),
  :place(:bo, :watt, 1, 1),
  :apply(:ann, :watt, 1, 0),
  :place(:ann, :volt, 1, 3),
  :next_week,
  :next_week,
  :record(:ann, 1, 2),
  :apply(:ann, :watt, 3, 1),
  :apply(:bo, :volt, 1, 2),
]

test "the server agrees with a plain model of a school" (steps: Steps) with scenarios {
  set_time_limit(5m)
  play(() => {
    var model = Model()
    for step in opening + steps {
      model.run(step)
      for who in Apprentice.all { model.compare(who) }
    }
  })
}

fn Model.new() -> Model {
  school = School()
  var model = Model { clients: Map(), postings: [] }
  model.clients["admin"] = school.coordinator
  for who in Apprentice.all { model.clients[who.name] = school.apprentice(who.name) }
  for boss in Boss.all {
    model.clients[boss.name] = employer(boss.name)
    posted = details(boss.name, [boss.wiring, boss.conduit], first: 0, length: 40)
    model.postings.push(school.post(model.clients[boss.name], posted))
  }

  model
}

fn Model.run(edit self, step: Step) {
  match step {
    :apply(who, boss, ahead, extra) => _ = @apply(who, boss, @now + ahead, @now + ahead + extra)
    :apply_together(who, bosses, ahead) => @apply_together(who, bosses, ahead)
    :place(who, boss, ahead, extra) => if @apply(who, boss, @now + ahead, @now + ahead + extra) {
      @decide(0, :employer, :accept)
    }
    :decide(back, party, decision) => @decide(back, party, decision)
    :restore_canceled(back) => {
      canceled = @requests.filter(it => it.status is :canceled)
      wanted = canceled.reversed().get(back % max(1, canceled.size)) else return
      @decide(@requests.reversed().find(wanted) else never, :coordinator, :restore)
    }
    :record(who, ago, conduit) => {
      new = Worked { who, number: @now - ago, conduit }
      @record(new, @slot(new).application_id)
    }
    :record_under(back, ago) => {
      shown = copy @requests[@requests.size - 1 - back]
      @record(Worked { who: shown.who, number: @now - ago, conduit: 0 }, shown.id)
    }
    :erase(back) => if back < @worked.size {
      erased = @worked.remove(@worked.size - 1 - back)
      @check("admin", Server.timesheets.erase(@slot(erased), Seen.of(erased.sheet())), true)
    }
    :rewrite(boss) => @rewrite(boss)
    :manage(boss, party, switch) => @manage(boss, party, switch)
    :next_week => {
      wait(168h)
      @now += 1

      // A session only lasts 30 days.
      for name in @clients.keys() { @clients[name] = signed_in(name) }
    }
    :restart => {
      kill()
      start([])
    }
  }
}

fn Model.is_unanswered(self, made: Request) -> Bool {
  made.status is :pending and made.first >= @now
}

fn Model.stands(self, made: Request) -> Bool { made.status is :accepted or @is_unanswered(made) }

fn Model.holds_any(self, who: Apprentice, first: Int, last: Int) -> Bool {
  @requests.any(
    it => it.who == who and it.status is :accepted and max(first, it.first) <= min(last, it.last)
  )
}

fn Model.has_recorded_any(self, who: Apprentice, first: Int, last: Int) -> Bool {
  @worked.any(it => it.who == who and first <= it.number <= last)
}

fn Model.apply(edit self, who: Apprentice, boss: Boss, first: Int, last: Int) -> Bool {
  (client, posting) = (@clients[who.name], @postings[Int(boss)])
  is_repeat = @requests.any(it => it.who == who and it.boss == boss and @is_unanswered(it))
  listing = @listings[Int(boss)]
  if listing is :down and not @requests.any(it => it.who == who and it.boss == boss) {
    expect apply_for(client, posting, first, last) fails e and e.kind is :not_found
    return false
  }

  if listing is not :open or first <= @now or is_repeat or @holds_any(who, first, last) {
    expect apply_for(client, posting, first, last) fails e and e.kind is :invalid
    return false
  }

  @requests.push(Request { id: apply_for(client, posting, first, last).id, who, boss, first, last })
  true
}

// Each step is one week long.
fn Model.apply_together(edit self, who: Apprentice, bosses: [Boss], ahead: [Few]) {
  var steps = List<applications.Request>(), is_allowed = bosses[0] != bosses[1]
  for i, boss in bosses {
    (posting, number) = (@postings[Int(boss)], @now + ahead[i])
    wanted = span(week(number), week(number))
    steps.push(applications.Request {
      placement_id: posting.id,
      offer: as_seen(posting).value,
      wanted,
    })

    is_repeat = @requests.any(it => it.who == who and it.boss == boss and @is_unanswered(it))
    if @listings[Int(boss)] is not :open
        or number <= @now
        or is_repeat
        or @holds_any(who, number, number) {
      is_allowed = false
    }
  }

  @check(who.name, Server.applications.apply_together(Seen.of(steps), ""), is_allowed)
  if not is_allowed { return }
  cards = @clients[who.name].send(Server.inbox.sent(none)).cards
  for i, boss in bosses {
    [card] = cards.filter(it => {
      it.posting.id == steps[i].placement_id
        and not @requests.any(known => known.id == it.agreement.id)
    }) else never

    @requests.push(Request {
      id: card.agreement.id,
      who,
      boss,
      first: @now + ahead[i],
      last: @now + ahead[i],
    })
  }
}

fn Model.decide(edit self, back: Size, party: Party, decision: Decision) {
  at = @requests.size - 1 - back % @requests.size
  made = copy @requests[at]
  is_allowed = match decision {
    :accept => @is_unanswered(made)
      and party is :employer
      and @listings[Int(made.boss)] is not :down
      and not @holds_any(made.who, made.first, made.last)
    :decline => @is_unanswered(made) and party is :employer
    :withdraw => @is_unanswered(made) and party is :apprentice
    :cancel => @may_cut(made, party, made.first)
    :cut(count) =>
      0 < count <= made.last - made.first and @may_cut(made, party, made.last - count + 1)
    :restore => made.status is :canceled
      and party is :coordinator
      and not made.is_rewritten
      and @listings[Int(made.boss)] is not :down
      and not @holds_any(made.who, made.first, made.last)
  }

  sender = match party {
    :apprentice => made.who.name
    :employer => made.boss.name
    :coordinator => "admin"
  }

  @check(sender, made.call(decision), is_allowed)
  if not is_allowed { return }
  match decision {
    :accept | :restore => @requests[at].status = :accepted
    :decline => @requests[at].status = :declined
    :withdraw => @requests[at].status = :withdrawn
    :cancel => @requests[at].status = :canceled
    :cut(count) => @requests[at].last -= count
  }
}

fn Model.may_cut(self, made: Request, party: Party, from: Int) -> Bool {
  made.status is :accepted
    and (from > @now or party is :coordinator)
    and not @has_recorded_any(made.who, from, made.last)
}

fn Request.call(self, decision: Decision) -> ExportCall<()> {
  seen = Seen.of(Agreement { id: @id, weeks: span(week(@first), week(@last)), status: @status })

  match decision {
    :accept => Server.applications.accept(seen, "")
    :decline => Server.applications.decline(seen, "")
    :withdraw => Server.applications.withdraw(seen)
    :cancel => Server.endings.cancel(seen)
    :cut(count) => Server.endings.end_early(seen, week(@last - count))
    :restore => Server.restoring.restore(seen)
  }
}

fn Model.rewrite(edit self, boss: Boss) {
  (client, id) = (@clients[boss.name], copy @postings[Int(boss)].id)
  saved = client.send(Server.placements.edit_form(id)).details
  var edited = copy saved
  edited.description.about += "!"
  is_allowed = not @requests.any(it => it.boss == boss and @stands(it))
  @check(boss.name, Server.placements.update(id, Edit.of(saved, edited)), is_allowed)
  if not is_allowed { return }
  @postings[Int(boss)].description = edited.description
  for edit made in @requests {
    if made.boss == boss { made.is_rewritten = true }
  }
}

fn Model.manage(edit self, boss: Boss, party: Party, switch: Switch) {
  (id, was) = (copy @postings[Int(boss)].id, @listings[Int(boss)])
  (call, is_allowed, next) = match switch {
    :close => (Server.placements.close(id), true, if was is :open { Listing.closed } else { was })
    :reopen => (Server.placements.reopen(id), party is :employer and was is not :down, Listing.open)
    :take_down => (Server.placements.take_down(id), party is :coordinator, Listing.down)
    :release => (
      Server.placements.release(id),
      party is :coordinator,
      if was is :down { Listing.closed } else { was },
    )
  }

  if party is :apprentice {
    expect @clients["ann"].send(call) fails e and e.kind is :not_found | :forbidden
    return
  }

  @check(if party is :employer { boss.name } else { "admin" }, call, is_allowed)
  if is_allowed { @listings[Int(boss)] = next }
}

fn Model.record(edit self, new: Worked, application_id: Text) {
  shown = Slot { ..@slot(new), application_id }
  is_allowed = new.number < @now
    and @holds_any(new.who, new.number, new.number)
    and shown == @slot(new)
    and not @has_recorded_any(new.who, new.number, new.number)
  @check("admin", Server.timesheets.record(shown, new.sheet()), is_allowed)
  if is_allowed { @worked.push(new) }
}

fn Model.slot(self, worked: Worked) -> Slot {
  held = @requests.first_where(
    it => it.who == worked.who and it.status is :accepted and it.first <= worked.number <= it.last
  )

  Slot {
    apprentice_id: user_id(@clients[worked.who.name]),
    week: week(worked.number),
    application_id: held?.id else "",
  }
}

// Every recorded week has 10 hours of wiring.
fn Worked.sheet(self) -> Sheet { Sheet { hours: mix([10, @conduit, 0]) } }

// A call that breaks a rule of the store fails too, but not with either of these kinds.
fn Model.check<T: Owned>(self, sender: Str, call: ExportCall<T>, is_allowed: Bool) {
  if is_allowed {
    expect @clients[sender].send(call) succeeds
  } else {
    expect @clients[sender].send(call) fails e and e.kind is :invalid | :forbidden
  }
}

// Returns the recorded and the booked hours of each kind.
fn Model.totals(self, who: Apprentice) -> List<(Int, Int)> {
  var wiring = (0, 0), conduit = (0, 0)
  for it in @worked.filter(it => it.who == who) {
    wiring.0 += 10
    conduit.0 += it.conduit
  }

  for held in @requests.filter(it => it.who == who and it.status is :accepted) {
    for number in held.first..=held.last {
      if @has_recorded_any(who, number, number) { continue }
      wiring.1 += held.boss.wiring
      conduit.1 += held.boss.conduit
    }
  }

  [wiring, conduit, (0, 0)]
}

// Checks which postings are ranked for this apprentice, and has everyone ask for their hours and
// applications.
fn Model.compare(self, who: Apprentice) {
  (id, theirs) = (user_id(@clients[who.name]), @requests.filter(it => it.who == who))
  ranked = @clients[who.name].send(Server.matches.ranked(none, :total)).matches
  for i, posting in @postings {
    expect ranked.any(it => it.posting.id == posting.id) == (@listings[i] is :open)
  }

  for name, client in @clients {
    sees_all = name == who.name or name == "admin"
    if sees_all or theirs.any(it => it.boss.name == name and @stands(it)) {
      tallies = client.send(Server.progress.of(id)).tallies
      expect tallies.map(it => (Int(it.recorded), Int(it.booked))) == @totals(who)
    } else {
      expect client.send(Server.progress.of(id)) fails e and e.kind is :not_found
    }

    if sees_all {
      expect client.send(Server.inbox.sent(id)).cards.size == theirs.size
    } else {
      expect client.send(Server.inbox.sent(id)) fails e and e.kind is :not_found
    }
  }
}
