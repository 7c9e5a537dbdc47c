// Each role's links, with a count wherever something is waiting for the person.
import icons { Icon }
import router
import ../../src/inbox
import ../../src/logbook
import ../../src/people
import ../../src/roles { Role }

pub view Links(role: Role) {
  match role {
    :newcomer => {}
    :apprentice => <ApprenticeLinks/>
    :employer => <EmployerLinks/>
    :coordinator => <CoordinatorLinks/>
  }
}

view ApprenticeLinks() {
  <NavLink to="hours" icon={icons.gauge} label="My hours"/>
  <NavLink to="matches" icon={icons.compass} label="Matches"/>
  <NavLink to="plan" icon={icons.route} label="Plan"/>
  <NavLink to="applications" icon={icons.send} label="Applications"/>
  <NavLink to="logbook" icon={icons.notebook_text} label="Logbook"/>
}

view EmployerLinks() {
  live waiting = Server.inbox.waiting_count()

  <NavLink to="applicants" icon={icons.inbox} label="Applicants" count={@waiting else 0}/>
  <NavLink to="placements" icon={icons.briefcase} label="Placements"/>
}

view CoordinatorLinks() {
  live due = Server.logbook.due_count()
  live newcomers = Server.people.newcomer_count()

  <NavLink to="apprentices" icon={icons.gauge} label="Apprentices"/>
  <NavLink to="record" icon={icons.clipboard_check} label="Record" count={@due else 0}/>
  <NavLink to="placements" icon={icons.briefcase} label="Placements"/>
  <NavLink to="programs" icon={icons.graduation_cap} label="Programs"/>
  <NavLink to="people" icon={icons.users} label="People" count={@newcomers else 0}/>
}

view NavLink(to: Literal, icon: icons.Drawing, label: Str, count: Int = 0) {
  <a href="/{to}" aria-current={if router.segments().first() == to { "page" }}>
    <Icon name={icon} class="link-icon"/>
    <span class="label">{label}</span>
    if count > 0 { <span class="count">"{count}"</span> }
  </a>
}
