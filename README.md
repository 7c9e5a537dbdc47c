# The Hours I Still Need

An apprentice has to work a set number of hours in each of several kinds of work, and few employers offer them all. This web app helps a school's apprentices to choose each next employer by the hours that they are still missing.

An employer writes a *posting*, which says how many hours of each kind a week would give. An apprentice sees the postings ranked by the hours that would count for them, with the week when each would stop helping, and applies for the weeks that they want. An application that the employer accepts is a *placement*, though the screens often use that word for a posting too. The school's coordinator sets up the programs, gives people their roles and records the hours that were really worked.

An apprentice also has a Plan, which strings postings together, says when they would finish and lets them apply for several steps at once. It is the best of a few drafts, so a faster plan may exist.

NOTES.md has the rules in full.

## From starting the server to a placement

Run this in the project's folder, and leave it running. It saves its data in data/.

    ADMIN_EMAIL=you@example.com ADMIN_PASSWORD=a-long-password stet run

1. **Add a program.** Open http://127.0.0.1:8080, and sign in with that address and password. You are the coordinator. Under Programs, press "New program", and enter the trade Electrician. Give it 400 hours of Wiring, use "Add a kind of work" to give it 300 of Conduit, and press "Add program".
2. **Invite two people.** Under People, press "Invite someone", and invite Volt at volt@example.com as an employer. Then invite Ann at ann@example.com as an apprentice in the Electrician program. No mail is set up, so the server prints each invitation, with a link.
3. **Post as Volt.** Open Volt's link, choose a password and sign in with it. Under Placements, press "Post a placement", change the title to Houses, enter 40 hours of Wiring, and press "Post". Go back to Placements and post Hospital, with 10 hours of Wiring and 30 of Conduit. Leave the dates as they are, which is 12 weeks from next Monday.
4. **See Ann's matches.** Open Ann's link, choose a password and sign in with it. Under Matches she has these, with a date in the last column too:

   | Rank | Posting | Useful hours | Work you need | Stops helping after |
   |-|-|-|-|-|
   | 1 | Hospital | 420 h in 12 weeks | 100% | the last week you can take |
   | 2 | Houses | 400 h in 10 weeks | 100% | week 10 of 12 |

   Hospital would give her 120 hours of Wiring and 360 of Conduit, but she only needs 300 of Conduit. Houses would complete her Wiring in ten weeks, and then add nothing.
5. **Apply.** Open Hospital. Its form says "In 12 weeks you'd work 480 h, and 420 h would count." Press "Send application".
6. **Accept.** Sign out, and sign in as Volt. Under Applicants, Ann's card says "420 h of these 480 h would count". Press "Accept", and again in the question that opens. The card now says "Accepted".

Ann's next match is now worked out from the 280 hours of Wiring that she has yet to find. As each week of her placement ends, it appears under the coordinator's Record, and its hours count as done once they are recorded there.

People can also join without an invitation, and then wait for a coordinator to give them a role. Any coordinator can demote or disable another.

## Limits that remain

- A coordinator's "End early" is final. It can cut weeks that were worked but not yet recorded, and gives no warning.
- After a placement is restored, a second application to the same posting says "Placed elsewhere".
- A Restore question that is left open keeps its old dates. It also promises mail even where none is set up.
- Extending an expired posting can block a restoring for good. A placement that was canceled before Restore existed isn't checked against edits to its posting.
- A plan's finish can come before some of the hours that it counts, if a later week was recorded before an earlier one.
- A past application shows what its posting says now.
- Someone who has finished can't change their role or their trade.
- Weeks run from Monday to Sunday and turn at midnight UTC, but no screen says so.

## What is proved, and what is only tested

`stet prove` checks the proofs, which hold for every input. They take the word of Stet's libraries for storing rows and for who is signed in, and they say nothing about a call that panics.

**Hours and matches.** It is proved that an apprentice's progress and matches follow from the saved rows. Their credit and each recorded week count once, and their other accepted weeks count as booked. An hour is useful only if it fits under the requirement for its own kind. A ranking has each open posting of their program that still has a week to begin, once and in the right order. Each match uses their best unbroken run of free weeks, and stops helping in the week that it says. The logbook, the roster, and saving hours or a posting just as they were typed are only tested.

**Plans.** It is proved that every planned week is free, hasn't begun, adds a useful hour and is offered by an open posting that the apprentice hasn't left out. No week is in two steps, and no hour beyond a requirement is called useful. The finish, or else the hours that would be lacking, is what the steps and the saved rows add up to. A plan with no steps would meet all of that, so the choice of steps is only tested, against a plain model.

**Applications and placements.** It is proved that no apprentice ever holds two placements in one week, and that nobody is placed unless they applied and the posting's employer accepted. An application is for just the weeks and the posting's words that the page sent, and steps that are applied for together are all made or none is. Nobody applies for a week that has begun, and a placement's weeks are never moved or stretched. Only a coordinator restores a placement, and they always can unless a rule forbids it or their screen was out of date. That the page sends what it showed is only tested.

**Postings, programs and recording.** It is proved that only its employer changes what a posting says, and never while an application for it is accepted or could still be answered. Only a coordinator takes a posting down, and nobody applies, is accepted or is restored there while it is down. Only a coordinator changes a program or records hours. A week is recorded only once it is over and while its apprentice holds a placement in it, and it is never cut from that placement afterward. Disabling an employer or changing their role closes their postings, but that none is opened again afterward is only tested.

Each of the other rules in the four files named src/…_rules.stet is proved of every change too, such as the limits on applications and postings. The exception is that only a coordinator sets someone else's name, which is checked as each change is saved. A server that refused everything would keep those rules. So apart from restoring, it is only tested that valid requests succeed, mainly by comparing the server with a plain model.

**Who sees what.** It is proved that only two functions can open an apprentice's saved hours. They answer the apprentice and coordinators, and give the bare amounts to an employer who has an application from them that is accepted or could still be answered. It is also proved that a ranking or a plan goes only to its apprentice and to coordinators. That no route gives a secret away by some other road is only tested. Those tests have strangers try every route, and compare the replies of two schools that differ in one secret.

Anything that isn't called proved here or claimed in the code is only tested. That includes every screen, the words of each refusal, and who is mailed and in what order.

`stet test --scripts` runs the tests. They need Node 22.15 or later, and a few need Chromium. src/readme.tests follows the example above, and test/largest_plan.mjs checks that a plan over 400 postings takes under two seconds.

## Putting it online
Stet's pages are experimental, and `stet doc KNOWN.pages` lists their known bugs.

For a hosting service, run `stet release --verify --target x86_64-linux-gnu` and then `stet deploy docker`, which adds a Dockerfile and out/backup. Ship everything in out/, and give it these settings. `stet doc DEPLOY BACKUPS` has the rest.
- HOST=0.0.0.0 serves other machines, and PORT is 8080 by default. HOSTS lists the names that people call it by, separated by commas, such as notes.example.com or a router's nas.lan or nas.fritz.box. The server refuses any other, apart from an address or a local name such as localhost.
- STET_BEHIND_PROXY=https says that a proxy in front of it handles TLS. With no proxy, as on a local network, set it to `none`. Passwords and cookies then travel unencrypted.
- DATA is the folder that it saves in, which has to be on a disk that lasts. After the first start, set DATA_THERE=1, so that it won't start empty if that disk is missing. Back it up with `out/backup --from FOLDER --to NEW_FOLDER`, and never with cp. Do that before an upgrade, since an earlier release may refuse the data afterward.
- ADMIN_EMAIL and ADMIN_PASSWORD add a coordinator. Use an address that's yours, since its mail can reset the password. If no coordinator can sign in, a new address adds another.
- SMTP is the mail relay's HOST:PORT, and SMTP_LOGIN is user:password@HOST if it needs a login. MAIL_FROM is the sender's address, and SITE_URL is where a mail's links lead.

## Reading the code

- share/ has the sums that both the server and the page use. Start with hours.stet and matching.stet. A plan is worked out in planning.stet and finishing.stet.
- src/ is the server. The data is in rows.stet, which also lists the old names that say "placement" for a posting. state.stet lists the rules that every change must pass, access.stet says who may see and do what, and leaving.stet says who has left. The mail starts in news.stet, and the files that routes.stet lists export what the screens call.
- site/src/ is the page, which starts in app.stet. `stet run --watch` rebuilds it as you edit, and serves it on port 8081.

The page uses Stet's look, data tables, dialogs, menus, combobox, toasts, avatars and icons. Stet has no part for charts, so those are drawn here. Four parts that might have fitted were left. The switch between the two rankings reorders one list, so it isn't tabs. A week is picked from dates in order, where a plain select suits better than a combobox. A plan's steps are cards in calendar order with booked weeks among them, so they aren't a data table. And the charts have their figures beside them, where a phone can show them, and not in tooltips.
