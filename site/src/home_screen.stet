// Sends each person to the screen that they use most. A newcomer waits here for a role.
import icons { Icon }
import router
import ../../src/account
import ./layout { Shell }

view Home() at "/" in Shell {
  live me = await Server.account.me()

  task go_to_first_screen {
    restart on @me.role

    match @me.role {
      :newcomer => {}
      :apprentice => router.replace("/hours")
      :employer => router.replace("/applicants")
      :coordinator => router.replace("/apprentices")
    }
  }

  if @me.role is :newcomer {
    <div class="empty">
      <Icon name={icons.hourglass}/>
      <h1>"You're on the list"</h1>
      <p>
        "The school's coordinator will set you up as an apprentice or an employer. This page will move on as soon as they have."
      </p>
    </div>
  }
}
