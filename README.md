# The Hours I Still Need

A web app that matches a school's apprentices with employers, by the hours that each apprentice is still missing.

- **Employers** post placements, with the weekly hours of each kind of work, and answer their applicants.
- **Apprentices** see those ranked by useful hours, with a chart of the week when each would stop helping. They apply for just the weeks that they want. Their **Plan** strings placements together, says when they'd finish, and lets them apply for several steps at once. It's the best of a few drafts, so a faster plan may exist.
- **The coordinator** sets each trade's required hours, gives people their roles, records what was really worked each week, and can take a posting down, restore a canceled placement or read a plan.

NOTES.md has the rules, and any question that's open.

## Starting it

    ADMIN_EMAIL=you@example.com ADMIN_PASSWORD=a-long-password stet run --watch

Open http://127.0.0.1:8081 and sign in with those, as the coordinator. Add a program under Programs, and then invite an employer and an apprentice under People. `stet run` prints the mail that it would send them. Anyone can also join by themselves, and then waits for a role. Any coordinator can demote or disable another.

`stet prove` checks the proofs, and `stet test --scripts` runs the tests. The tests and `--watch` need Node 22.15 or later, and those that measure a screen's layout or scroll a plan need Chromium.

## What's proved, and what's only tested

The proofs take the word of Stet's libraries for storing rows and for who is signed in. They say nothing about a call that panics.

### Hours and matches
Proved, from any saved rows to the replies that give an apprentice's progress and matches:
- An apprentice's recorded hours are their credit and each recorded week, counted once. Their booked hours are what was posted for each accepted week that hasn't been recorded.
- No hour beyond a kind's requirement counts as useful, and every other hour that would be worked in that kind does.
- A ranking lists each open placement of the apprentice's program that has a week still to begin, once, and no others. It's given to that apprentice and to coordinators, and refused to anyone else.
- A match uses weeks that are offered, haven't begun and aren't taken, whenever there are any. No other such weeks give more useful hours, or give as many and start sooner.
- Each week up to the one named in "Stops helping after" adds useful hours, and no later week of that run does.
- The most useful hours come first, and of two equal matches, the one that gives them sooner. By everyday fit, the best share comes first, and ties keep that same order.

It's also proved that no hours are missing just when every kind is complete, whatever extra there is of others, and that the function which saves a week keeps just the hours that it's given.

Which dates a week's number stands for, a posting's total of weekly hours, passing a coordinator's hours to that function, saving a credit or a posting as it was sent, the logbook, the roster, and drawing any of this on the page are only tested.

### Plans
Proved, from any saved rows to the reply that gives a plan:
- Every planned week is offered by an open posting of the apprentice's program that they haven't left out. It hasn't begun, they're free in it, it's in one step only, and it adds a useful hour.
- A step calls useful just those of its hours that fit under each requirement, after the recorded hours, the booked ones and the earlier steps'. So no hour beyond a requirement is called useful.
- A finish is given only if every kind would be complete by then, and wouldn't be a week sooner. That counts all recorded hours, and the unrecorded booked weeks and the planned ones up to then. Otherwise recorded hours are enough, and it says so, or some kind would never be complete, and it gives just what each would lack.
- The postings that it lists as included or left out are all in the apprentice's ranking.
- It's given to that apprentice and to coordinators, and refused to anyone else.

A plan with no steps would keep those rules too. Which posting a step is at, when it moves on and which draft wins are only tested, against a plain model in share/planning.tests. So are the booked weeks that are shown, a step's "Applied" and its hours worked. test/largest_plan.mjs checks that the server gives a plan over 400 postings of 24 kinds within two seconds.

It's proved that applying for steps together either adds one application for each, with its weeks and the note, or changes nothing and queues no mail. It succeeds only if each is at a different posting, which is open and says what the page sent. That it's refused for a week that's taken or a posting that's already applied for, what a refusal says, and the mail for each application are only tested.

### Changes
Proved of every change that the server can make, and also checked as each is saved:
- No apprentice holds two placements in the same week. That's proved of the whole table, and rows that a release without this rule saved are checked before the server starts.
- Only the apprentice applies, for weeks of an open placement in their own program, and only its employer accepts. Accepted weeks can only be cut short or canceled.
- Only a coordinator restores a placement, and only one that was accepted and then canceled. It has just the weeks, the note and the reply that it had. Its posting still offers those weeks, in the apprentice's program, and says what it said when the placement was canceled. That last part isn't known, and isn't checked, for one that was canceled before Restore existed.
- Nobody applies for a week that has begun, or is accepted for one that's over except by being restored. Only a coordinator cuts a week that has begun. A lapsed application is never accepted, declined or withdrawn.
- Only a coordinator records hours, and only for past weeks that the apprentice held. They're saved as that apprentice's own. A recorded week is never cut from its placement.
- Only its employer changes what a posting says, and none of it changes while an application stands.
- Only a coordinator takes a posting down or releases it, and releasing leaves it closed. While it's down it's never open, so it's in no ranking, and nobody applies, is accepted or is restored for it.
- Only a coordinator changes programs and who is in them. A program in use keeps its kinds of work, and an apprentice who has credit or a standing application stays in theirs.
- Only the apprentice changes their shortest stay, or what they've left out.
- No change adds applications that take an apprentice past 200 for the weeks ahead, or a posting for an employer who already has 200.

It's proved that applying is refused unless the posting's words, weeks and hours are the ones that the page sent. That the page sends what it showed is only tested.

It's proved that a coordinator's restoring is refused only if the application isn't canceled, or isn't as the page sent it, or its apprentice has been disabled, or it would break one of those rules. A refusal changes nothing and queues no mail, and a success changes no row but that application's, so no posting is reopened. What a refusal says, and who is mailed after a success, are only tested.

That only a coordinator sets someone else's name is checked as each change is saved, and isn't proved.

It's proved that disabling someone, or giving them any role but employer, closes all their postings, and that neither those changes nor enabling them releases one. That none is posted or reopened afterward is only tested.

A server that refused everything would keep those rules too. Apart from restoring, that valid requests are accepted is only tested. src/model.tests compares the server with a plain model, on generated steps.

### Who sees what
Only two functions can open an apprentice's saved hours. It's proved that they answer just that apprentice, a coordinator or, for the amounts alone, an employer who has an application from them that was accepted and not canceled, or that's unanswered and hasn't lapsed. For the reply that gives an apprentice's progress, that's also proved by the calendar: an unanswered application shows nothing after its first Sunday. For the figures on an application's card, that's only tested.

It's proved of the functions in src/access.stet that an apprentice's list of applications and their choices for a plan go only to them or a coordinator, that an employer manages only their own postings and the applications to those, and that an apprentice gets a posting that's taken down only if they've applied for it.

That each route gets its rows from those functions, and that no reply gives a secret away by another road, is only tested. One test has strangers try every route. Others compare what's sent in two schools that differ in one secret:
- An apprentice's hours, as seen by another apprentice, and by an employer whose applications from them were withdrawn or have lapsed.
- When they worked those hours, and what they've agreed with a rival, as seen by employers who do have one.
- What a posting says once it's taken down, as seen by another employer, and by an apprentice who hasn't applied for it.
- An apprentice's choices for their plan, as seen by another apprentice, and by an employer who has accepted them.
- A member's email address, as seen by an employer and by a visitor.

Another checks that someone whose role has changed is mailed only what their screens would still show them.

Everything else is only tested, including the screens and the mail.

## Reading the code

- share/ has the sums, which both the server and the page use. Start with hours.stet and matching.stet. planning.stet and finishing.stet work out a plan.
- src/ is the server. rows.stet and state.stet have the data and its rules, and access.stet says who may see and do what. counting.stet says, for the proofs, what an apprentice's rows add up to. The files that routes.stet lists export what the screens call.
- site/src/ is the page, which starts in app.stet.

The page uses Stet's look, data tables, dialogs, menus, combobox, toasts, avatars and icons. Stet has no part for charts, so those are drawn here. Four parts that might have fitted were left. The switch between the two rankings reorders one list, so it isn't tabs. A week is picked from dates in order, where a plain select suits better than a combobox. A plan's steps are cards in calendar order with booked weeks among them, so they aren't a data table. And the charts have their figures beside them, where a phone can show them, and not in tooltips.

## Putting it online
Stet's pages are experimental, and `stet doc KNOWN.pages` lists their known bugs.

For a hosting service, run `stet release --verify --target x86_64-linux-gnu` and then `stet deploy docker`, which adds a Dockerfile and out/backup. Ship everything in out/, and give it these settings. `stet doc DEPLOY BACKUPS` has the rest.
- HOST=0.0.0.0 serves other machines, and PORT is 8080 by default. HOSTS lists the names that people call it by, separated by commas, such as notes.example.com or a router's nas.lan or nas.fritz.box. The server refuses any other, apart from an address or a local name such as localhost.
- STET_BEHIND_PROXY=https says that a proxy in front of it handles TLS. With no proxy, as on a local network, set it to `none`. Passwords and cookies then travel unencrypted.
- DATA is the folder that it saves in, which has to be on a disk that lasts. After the first start, set DATA_THERE=1, so that it won't start empty if that disk is missing. Back it up with `out/backup --from FOLDER --to NEW_FOLDER`, and never with cp.
- ADMIN_EMAIL and ADMIN_PASSWORD add a coordinator. Use an address that's yours, since its mail can reset the password. If no coordinator can sign in, a new address adds another.
- SMTP is the mail relay's HOST:PORT, and SMTP_LOGIN is user:password@HOST if it needs a login. MAIL_FROM is the sender's address, and SITE_URL is where a mail's links lead.
