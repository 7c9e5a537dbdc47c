# The Hours I Still Need

A web app that matches a school's apprentices with employers, by the hours that each apprentice is still missing.

- **Employers** post placements, with the weekly hours of each kind of work, and answer their applicants.
- **Apprentices** see those ranked by useful hours, with a chart of the week when each would stop helping. They apply for just the weeks that they want. Their **Plan** strings placements together, says when they'd finish, and lets them apply for several steps at once. It's the best of a few drafts, so a faster plan may exist.
- **The coordinator** sets each trade's required hours, gives people their roles, records what was really worked each week, and can take a posting down, restore a canceled placement or read a plan.

NOTES.md has the rules, and any question that's open.

## Starting it

    ADMIN_EMAIL=you@example.com ADMIN_PASSWORD=a-long-password stet run --watch

Open http://127.0.0.1:8081 and sign in with those, as the coordinator. Add a program under Programs, and then invite an employer and an apprentice under People. `stet run` prints the mail that it would send them. Anyone can also join by themselves, and then waits for a role. Any coordinator can demote or disable another.

`stet prove` checks the proofs, and `stet test --scripts` runs the tests. The tests and `--watch` need Node 22.15 or later, and those that measure a screen's layout or scroll a plan need Chromium.

## What's proved, and what's only tested

The proofs take the word of Stet's libraries for storing rows and for who is signed in. They say nothing about a call that panics.

An unanswered application *lapses* when its first week ends. An application *stands* if it's accepted and not canceled, or if it's unanswered and hasn't lapsed.

### Hours and matches
Proved, from any saved rows to the replies that give an apprentice's progress and matches:
- An apprentice's recorded hours are their credit and each recorded week, counted once. Their booked hours are what was posted for each accepted week that hasn't been recorded.
- A placement's useful hours are just those that fit under each kind's requirement, after the recorded and booked hours.
- A ranking lists each open placement of the apprentice's program that has a week still to begin, once, and no others. It's given to that apprentice and to coordinators, and refused to anyone else.
- A match uses one unbroken run of weeks that are offered, haven't begun and aren't taken, whenever there is one. No other such run gives more useful hours, or gives as many and starts sooner. If a booking splits a placement, its runs together may give more.
- Each week up to the one named in "Stops helping after" adds useful hours, and no later week of that run does.
- The most useful hours come first, and of two equal matches, the one that gives them sooner. By everyday fit, the best share comes first, and ties keep that same order.

Two smaller things are proved too. The missing hours come to zero exactly when every kind is complete, so extra hours of one kind never make up for another. And the function that saves a week keeps just the hours that it's given.

These are only tested: passing a coordinator's hours to that function, saving a credit or a posting as it was sent, which dates a week's number stands for, a posting's total of weekly hours, the logbook, the roster, and drawing any of this on the page.

### Plans
Proved, from any saved rows to the reply that gives a plan:
- Every planned week is offered by an open posting of the apprentice's program that they haven't left out. It hasn't begun, they're free in it, it's in one step only, and it adds a useful hour.
- A step calls useful just those of its hours that fit under each requirement, after the recorded hours, the booked ones and the earlier steps'. So no hour beyond a requirement is called useful.
- A finish is the first week by whose end every kind would be complete. That counts the planned and unrecorded booked weeks up to then, and all recorded hours, even those that were worked later.
- A plan with no such date either says, rightly, that the recorded hours are enough, or gives just what each kind would still lack.
- The postings that it lists as included or left out are all in the apprentice's ranking.
- It's given to that apprentice and to coordinators, and refused to anyone else.

A plan with no steps would keep those rules too. Which posting a step is at, when it moves on and which draft wins are only tested, against a plain model in share/planning.tests. So are the booked weeks that are shown, a step's "Applied" and its hours worked. test/largest_plan.mjs checks that the server gives a plan over 400 postings of 24 kinds within two seconds.

It's proved that applying for steps together either adds one application for each, with its weeks and the note, or changes nothing and queues no mail. It succeeds only if each is at a different posting, which is open and says what the page sent. That it's refused for a week that's taken or a posting that's already applied for, what a refusal says, and the mail for each application are only tested.

### Changes
Proved of every change that the server can make, and also checked as each is saved:
- No apprentice holds two placements in the same week. That's proved of the whole table, and rows that a release without this rule saved are checked before the server starts.
- Only the apprentice applies, for weeks of an open placement in their own program, and only its employer accepts. Accepted weeks can only be cut short or canceled.
- Only a coordinator restores a placement, and only one that was accepted and then canceled. It has just the weeks, the note and the reply that it had, and its posting still offers those weeks, in the apprentice's program.
- A placement is restored only if its posting says what it said at the canceling. That isn't checked for one that was canceled before Restore existed.
- Nobody applies for a week that has begun, or is accepted for one that's over except by being restored. Only a coordinator cuts a week that has begun. A lapsed application is never accepted, declined or withdrawn.
- Only a coordinator records or credits hours, and they're saved as that apprentice's own. A week is recorded only if it's over and the apprentice holds a placement in it. A recorded week is never cut from its placement.
- Only its employer changes what a posting says, and none of it changes while an application stands.
- Only a coordinator takes a posting down or releases it, and releasing leaves it closed. While it's down it's never open, so it's in no ranking, and nobody applies, is accepted or is restored for it.
- Only a coordinator changes programs and who is in them. An apprentice who has credit or a standing application stays in theirs.
- A program in use keeps its kinds of work. Noticing that an edit drops one is only tested.
- Only the apprentice changes their shortest stay, or what they've left out.
- An apprentice can't go past 200 applications for weeks that haven't begun. An employer who has 200 unexpired postings can't add another.

It's proved that applying is refused unless the posting's words, weeks and hours are the ones that the page sent, and that an application is for just the weeks that the page sent. That the page sends what it showed, and keeps the weeks that were chosen, is only tested.

It's proved that the function that saves a week, and the route that erases one, only do so while the placement that they're given holds that week. That they're given the one that the coordinator opened or ticked, that one changed week stops the other ticked ones, and whose name a note has are only tested.

It's proved that a coordinator can always restore a canceled placement, unless its weeks aren't the ones that the page sent, its apprentice has been disabled, or it would break one of the rules above. A refusal changes nothing and queues no mail, and a success changes no row but that application's and its mail's, so no posting is reopened. What a refusal says, and who is mailed after a success, are only tested.

That only a coordinator sets someone else's name is checked as each change is saved, and isn't proved.

It's proved that disabling someone, or giving them any role but employer, closes all their postings, and that neither those changes nor enabling them releases one. That none is posted or reopened afterward is only tested.

A server that refused everything would keep those rules too. Apart from restoring, that valid requests are accepted is only tested. src/model.tests compares the server with a plain model, on generated steps.

### Who sees what
Only two functions can open an apprentice's saved hours. It's proved that they answer just that apprentice, a coordinator or, for the amounts alone, an employer who has a standing application from them. That an unanswered application shows the employer nothing after its first Sunday is proved for the reply that gives an apprentice's progress, and only tested for the figures on an application's card.

It's proved of the functions in src/access.stet that an apprentice's list of applications and their choices for a plan go only to them or a coordinator, that an employer manages only their own postings and the applications to those, and that an apprentice gets a posting that's taken down only if they've applied for it.

That each route gets its rows from those functions, and that no reply gives a secret away by another road, is only tested. One test has strangers try every route. Others compare what's sent in two schools that differ in one secret:
- An apprentice's hours, as seen by another apprentice, and by an employer whose applications from them were withdrawn or have lapsed.
- When they worked those hours, and what they've agreed with a rival, as seen by employers who do have one.
- What a posting says once it's taken down, as seen by another employer, and by an apprentice who hasn't applied for it.
- An apprentice's choices for their plan, as seen by another apprentice, and by an employer who has accepted them.
- A member's email address, as seen by an employer and by a visitor.

Another checks that someone whose role has changed is mailed only what their screens would still show them.

Everything else is only tested, including the screens, their warning that an employer has left, and the mail. src/mail_order.tests checks the order in which the relay is given each person's mail about an application, through outages and crashes. REVIEWS.md has the known bugs.

## Reading the code

- share/ has the sums, which both the server and the page use. Start with hours.stet and matching.stet. planning.stet and finishing.stet work out a plan.
- src/ is the server. rows.stet and state.stet have the data and its rules, and access.stet says who may see and do what. counting.stet says, for the proofs, what an apprentice's rows add up to. The files that routes.stet lists export what the screens call.
- site/src/ is the page, which starts in app.stet.

The page uses Stet's look, data tables, dialogs, menus, combobox, toasts, avatars and icons. Stet has no part for charts, so those are drawn here. Four parts that might have fitted were left. The switch between the two rankings reorders one list, so it isn't tabs. A week is picked from dates in order, where a plain select suits better than a combobox. A plan's steps are cards in calendar order with booked weeks among them, so they aren't a data table. And the charts have their figures beside them, where a phone can show them, and not in tooltips.

## Putting it online
Stet's pages are experimental, and `stet doc KNOWN.pages` lists their known bugs.

For a hosting service, run `stet release --verify --target x86_64-linux-gnu` and then `stet deploy docker`, which adds a Dockerfile and out/backup. Ship everything in out/, and give it these settings. `stet doc DEPLOY BACKUPS` has the rest.
- HOST=0.0.0.0 serves other machines, and PORT is 8080 by default. HOSTS lists the names that people call it by, separated by commas, such as notes.example.com or a router's nas.lan or nas.fritz.box. The server refuses any other, apart from an address or a local name such as localhost.
- STET_BEHIND_PROXY=https says that a proxy in front of it handles TLS. With no proxy, as on a local network, set it to `none`. Passwords and cookies then travel unencrypted.
- DATA is the folder that it saves in, which has to be on a disk that lasts. After the first start, set DATA_THERE=1, so that it won't start empty if that disk is missing. Back it up with `out/backup --from FOLDER --to NEW_FOLDER`, and never with cp. Do that before an upgrade, since an earlier release may refuse the data afterward.
- ADMIN_EMAIL and ADMIN_PASSWORD add a coordinator. Use an address that's yours, since its mail can reset the password. If no coordinator can sign in, a new address adds another.
- SMTP is the mail relay's HOST:PORT, and SMTP_LOGIN is user:password@HOST if it needs a login. MAIL_FROM is the sender's address, and SITE_URL is where a mail's links lead.
