// The frames that go around the screens.
import avatar { Avatar }
import icons { Icon }
import router
import widgets/dialog
import widgets/toasts
import ../../src/account
import ../../src/roles { Role }
import ./sign_in { SignInAgain }

// Goes around every screen.
pub view Layout(children: view()) {
  <title>"The Hours I Still Need"</title>
  if Server.session_ended { <SignInAgain/> }

  // An invisible screen keeps its typing and its scroll position.
  <div class.signed-out={Server.session_ended}>children()</div>
  <dialog.ConfirmDialog/>
  <toasts.ToastList/>

  // The last title wins, and the screen's may be private.
  if Server.session_ended { <title>"Sign in again"</title> }
}

// Goes around the screens that need no account.
pub view Doorway(children: view()) in Layout {
  <main class="flow narrow">children()</main>
}

// Goes around the screens that need an account.
pub view Shell(children: view()) in Layout {
  live me = await Server.account.me()

  task live { await Server.follow_changes() }

  <div class="shell">
    <header>
      <a class="brand" href="/"><Icon name={icons.hard_hat}/>"The Hours I Still Need"</a>
      <nav><Links role={@me.role}/></nav>
      <div class="row">
        <a class="button ghost" href="/account" aria-label="Your account">
          <Avatar name={@me.name}/>
          <span class="wide-only">{@me.name}</span>
        </a>
        <button
          class="ghost icon"
          aria-label="Sign out"
          title="Sign out"
          on.click={Server.sign_out("/")}
        >
          <Icon name={icons.log_out}/>
        </button>
      </div>
    </header>
    <main class="flow">children()</main>
  </div>
}

view Links(role: Role) {
  match role {
    :newcomer => {}
    :apprentice => {
      <NavLink to="hours" icon={icons.gauge} label="My hours"/>
      <NavLink to="matches" icon={icons.compass} label="Matches"/>
      <NavLink to="applications" icon={icons.send} label="Applications"/>
      <NavLink to="logbook" icon={icons.notebook_text} label="Logbook"/>
    }
    :employer => {
      <NavLink to="applicants" icon={icons.inbox} label="Applicants"/>
      <NavLink to="placements" icon={icons.briefcase} label="Placements"/>
    }
    :coordinator => {
      <NavLink to="apprentices" icon={icons.gauge} label="Apprentices"/>
      <NavLink to="record" icon={icons.clipboard_check} label="Record"/>
      <NavLink to="placements" icon={icons.briefcase} label="Placements"/>
      <NavLink to="programs" icon={icons.graduation_cap} label="Programs"/>
      <NavLink to="people" icon={icons.users} label="People"/>
    }
  }
}

view NavLink(to: Literal, icon: icons.Drawing, label: Str) {
  <a href="/{to}" aria-current={if router.segments().first() == to { "page" }}>
    <Icon name={icon}/>
    {label}
  </a>
}

// An input and its label. If what's typed is refused, Stet puts the reason after the label, inside
// the div.
pub view Field(label: Str, ...input) {<div><label>{label} <input .../></label></div>}
