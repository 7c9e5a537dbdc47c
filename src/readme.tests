// The example in README.md, a step at a time and in one tab.
import test_tabs { BrowserTab, css, open_tab }
import server/scenarios { checkpoint, wait }
import ./account { mailed_code, sign_in_by_form }
import ./main { play }

fn accept_invitation(tab: BrowserTab, name: Str, code: Str) {
  tab.visit("/reset#{code}")
  tab.type("Password", "a-password")
  tab.click("Set password")
  tab.click("Sign in with it")
  sign_in_by_form(tab, name, "a-password")
}

test "the README's example goes as it says" with scenarios, test_tabs {
  play(() => {
    (tab, since) = (open_tab("/"), checkpoint())
    sign_in_by_form(tab, "admin", "a-password")
    tab.click("Programs")
    tab.click("New program")
    tab.type("Trade", "Electrician")
    tab.type("Kind of work 1", "Wiring")
    tab.type("Hours of kind 1", "400")
    tab.click("Add a kind of work")
    tab.type("Kind of work 2", "Conduit")
    tab.type("Hours of kind 2", "300")
    tab.click("Add program")

    tab.click("People")
    for (name, role) in [("Volt", "Employer"), ("Ann", "Apprentice")] {
      tab.click("Invite someone")
      tab.type("Their name", name)
      tab.type("Their email", "{name.lower_ascii()}@example.com")
      tab.type("Their role", role)
      if role == "Apprentice" { tab.type("Their program", "Electrician") }
      tab.click("Send invitation")
    }

    accept_invitation(tab, "volt", mailed_code("volt", since))
    for (title, wiring, conduit) in [("Houses", "40", "0"), ("Hospital", "10", "30")] {
      tab.click("Placements")
      tab.click("Post a placement")
      tab.type("Title", title)
      tab.type("Wiring", wiring)
      tab.type("Conduit", conduit)
      tab.click("Post")
    }

    accept_invitation(tab, "ann", mailed_code("ann", since))
    tab.click("Matches")
    expect tab.texts(css(".match h2")) == ["Hospital", "Houses"]
    expect tab.texts(css(".match dd")).chunks(6).map(six => six.join("; ")) == [
      "420 h; in 12 weeks; 100%; 40 of 40 h in week 1; May 30, 2027; the last week you can take",
      "400 h; in 10 weeks; 100%; 40 of 40 h in week 1; May 16, 2027; week 10 of 12",
    ]

    tab.click("Hospital")
    expect tab.is_visible("In 12 weeks you'd work 480 h, and 420 h would count.")
    tab.click("Send application")

    tab.click("Sign out")
    sign_in_by_form(tab, "volt", "a-password")
    expect tab.is_visible("420 h of these 480 h would count")
    wait(1s)
    tab.click("Accept Ann")
    tab.click("Accept")
    expect tab.texts(css(".application .badge")) == ["Accepted"]

    tab.click("Sign out")
    sign_in_by_form(tab, "ann", "a-password")
    tab.click("Matches")
    expect tab.texts(css(".to-find li")) == ["Still to find:", "Wiring 280 h", "Wouldn't count"]
  })
}
