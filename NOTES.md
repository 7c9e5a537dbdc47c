# Notes

## Open questions
There are none.

## Rules that always hold
### Who may see and do what
- **A newcomer** has joined and is waiting for a role. They see nothing but their own account.
- **An apprentice** is in one program. They see their own hours and applications, and their program's placements, of which only the open ones are listed. They apply, withdraw, and cancel or shorten their own placements.
- **An employer** sees the programs. They post, edit and close their own placements, answer the applications to those, and cancel or shorten what they've accepted.
- **A coordinator** sets up programs, gives out roles and records hours. They see everything, and can close, take down or release any posting, and cancel, shorten or restore any placement. They can't apply or accept for anyone.
- Nobody is mailed about an application that they can no longer see.
- Nobody is mailed older news of an application after newer news of it.
- Only an apprentice changes their shortest stay, or what they've left out. Only they and coordinators can read those, or their plan. An employer can't, even after accepting them.

### Hours
- Hours beyond what a kind of work requires never count as useful.
- Extra hours of one kind never make up for another. An apprentice has finished only when every kind is complete.
- Only a coordinator records or corrects hours.
- A week is recorded only once it's over, and only if the apprentice held a placement in it.
- A week is recorded, corrected or erased only against the placement that the coordinator opened or ticked. A placement that's canceled and restored is still the same one, and another application for its posting isn't.
- No week is counted twice, and a recorded week is never cut out of its placement.
- An employer sees an apprentice's hours only through an application to them that stands. No apprentice sees another's.
- Even then, an employer sees only the totals for each kind of work, recorded and booked anywhere, and whether the weeks that were asked for have been taken. They never see the logbook, or an application to another employer.

### Placements
- An apprentice never holds two placements in the same week, even part-time ones.
- Nobody is placed unless they applied and the placement's own employer accepted.
- An application is for just the weeks that the apprentice chose or was shown, or it isn't made.
- An application is for weeks that its placement offers, in the apprentice's own program. Its weeks can be cut short, but never moved or stretched.
- Only a coordinator restores a placement, and only one that its employer had accepted and that is now canceled.
- A restored placement is the same application, accepted again. It has its note, its reply, and just the weeks that it had when it was canceled.
- Restoring is refused if it would break another of these rules: if the apprentice holds any of those weeks or is no longer in the posting's program, or if the posting no longer offers the weeks.
- A placement isn't restored while its posting says anything but what it said at the canceling, since the apprentice never applied for the new words or hours. That wasn't kept for placements that were canceled before Restore existed, so their postings only have to offer the weeks still.
- A placement isn't restored while its posting is taken down or its apprentice has left, since nobody can be accepted then. A coordinator can release the posting, or enable the account, and then restore it.
- An application **stands** if it was accepted and isn't canceled, even once it's finished, or if it's unanswered and hasn't lapsed.
- An unanswered application **lapses** as its first week ends. It then counts as a withdrawn one does, and can't be accepted, declined or withdrawn.

### Postings
- Only its employer changes what a posting says: its title, company, place, "About the work", weeks and hours.
- Nothing that a posting says changes while an application for it stands.
- The names around a posting aren't part of what it says. Its employer can change their own name, and a coordinator can rename its program or a kind of work, while an application stands.
- Applying is refused if any of that has changed since the apprentice's screen showed it.
- Only a coordinator takes a posting down, or releases it. No edit lifts it, and nor does any change to its employer's account or role.
- A posting that's taken down is in no ranking, and nobody can apply for it, be accepted for it or reopen it.
- Only its employer, coordinators and apprentices who have applied for it can read a posting that's taken down. That includes one whose application was withdrawn, declined, canceled or lapsed.
- Taking a posting down doesn't keep its employer from posting the same job again. The new posting is open like any other.

### Plans
- Every planned week is offered by an open posting, hasn't begun, is free, is in one step only, and adds a useful hour.
- A finish is shown only if every kind would be complete by then.
- Steps that are applied for together are all made, or none is, and then no mail goes. Each is an ordinary application, so two can't be at one posting, and they can't take an apprentice past their limit.
- An apprentice's choices for their plan make no difference to Matches.

### Programs
- Only a coordinator changes a program, or who is in it.
- A kind of work isn't removed from a program that has apprentices or placements.
- An apprentice who has hours or a standing application stays in their program.

## Other rules that a user would notice
- A week runs from Monday to Sunday, and turns at midnight UTC.
- An apprentice applies for a run of whole weeks inside a placement, starting next Monday at the earliest. The employer can accept until the first of those weeks is over.
- The Apply form suggests weeks until the apprentice opens either box of weeks or begins a note. From then on only they change its weeks, and choosing a new start suggests a new end. If a week has since been taken or has begun, the form says so, and sending it is refused with the reason. The note stays, even if no week is left. "You've applied" gives the dates.
- Hours are whole numbers, and a week has at most 60, whether they're posted or recorded.
- Booked hours count against a match. Each accepted week is taken to give what was posted, until the coordinator records what it really gave. Only recorded hours count as done.
- A match is worked out over one unbroken run of the apprentice's free weeks: the earliest of those that give the most useful hours. If a booking interrupts it, it says when they could come back.
- Matches are ranked by their total of useful hours, and an apprentice can switch to their everyday fit.
- A posting starts within two years and runs for up to four. It's closed if its employer is disabled or given another role.
- An employer can reopen a closed posting, even one that a coordinator closed. An apprentice of its program can still read it by its address.
- The edit screen says when a posting is fixed, and to close it and post a new one. It can still be closed, reopened, or saved with nothing changed.
- Any posting can be taken down, even one that's closed or expired. Those who can read it see that the school took it down, as does each application for it.
- While a posting is down, its unanswered applications are on hold. They still stand and can be declined or withdrawn, but aren't counted as waiting. Its accepted placements go on, and its employer can edit it under the usual rules.
- Releasing a posting leaves it closed, and its unanswered applications are waiting again if there's still time. Neither taking down nor releasing sends mail.
- A lapsed application is listed under "Past", as "Too late to accept".
- A coordinator can credit an apprentice with hours from before or outside the app. They count like any others.
- An apprentice may apply to several employers for the same weeks, and the first to accept has them. They can have only one application waiting for each placement.
- Of two matches with the same useful hours, the one that gives them sooner ranks higher. "Everyday fit" is the share of the first week's hours that would count.
- A recorded week may have any of the program's kinds of work, whatever was posted, or no hours at all. A coordinator can correct or erase it later.
- A week's note is shown under the name of whoever last changed its words, and spacing isn't words. A note from before that rule keeps the name of whoever had last saved its week, until its words change.
- If a week that was opened or ticked now belongs to another placement, nothing is saved, not even the other ticked weeks. The refusal names each such apprentice, and clears the ticks. A ticked week that has just left the list, as when a colleague records it, doesn't stop the others.
- The apprentice or the employer can cut only the weeks that haven't begun. A coordinator can also cut past weeks, back to the last one that's recorded.
- Restore is on the apprentice's screen and the posting's, and asks first, naming the apprentice, the posting and the dates. The question before canceling says that a coordinator may be able to restore it.
- A placement can be restored whoever canceled it, even if its weeks have begun or are over, its posting is closed or has expired, or its employer has left. The posting isn't reopened. A refusal says why, changes nothing and sends no mail.
- The employer is mailed about a new application, and the apprentice about the answer. Both are mailed if someone else cancels, shortens or restores their placement.
- A mail that's held up is tried until it goes, and only that reader's later mails about that application wait for it. It's given up if the relay refuses it for good, or if it has failed for three days and a later one is waiting. A mail can arrive twice.
- An apprentice can have 200 applications for weeks that haven't begun, whatever became of them. An employer can have 200 postings that haven't expired, open or closed. One account can make 5,000 saves in a day. Anyone may join, and nothing limits the number of accounts.
- An apprentice whose account is disabled has left. Their hours and placements stay, and nobody can accept them or restore a placement of theirs.
- An application that's waiting says so if its apprentice or its employer has left. It's waiting again if they come back in time.
- An employer has left if they're disabled or have another role. Their accepted placements stay accepted and booked, and nobody is mailed. Until one is over, "The employer has left" shows on its card, on its booked weeks in the Plan, and on the roster where that names it.
- The Restore question says if the employer has left, even for weeks that are over. It promises to tell only those who'd be mailed, which includes an employer who has become a coordinator, unless they're the one restoring. If the apprentice has left, it says that the placement can't be restored.
- For an apprentice who has no placement this week, the roster gives the company and the starting Monday of their next one, if there is one. That includes those who have finished or left.

### How a plan is worked out
- It uses the postings in the apprentice's ranking, except those that they've left out. Booked hours count first, wherever they fall, and then each planned week's. Unanswered applications count for nothing.
- A draft goes week by week from next Monday, skipping weeks that they hold or when nothing gives a useful hour. A step starts at the posting that gives the most useful hours that week. Ties go to the one that ends sooner, then the one posted first.
- A step ends with its posting, or before a week that they hold, or one when it would give no useful hour. Once it has lasted their shortest stay, it also ends before a week when another posting gives strictly more.
- There's another draft for each kind of work, in the program's order. It compares postings by that kind's useful hours that week, and only then by all kinds', both to start a step and to end one.
- The plan is the draft that leaves the fewest hours to find, then whose last step ends soonest, then with the fewest steps, then the first made.
- The finish is the Sunday of the first week by whose end every kind is complete. It counts recorded hours, then all the hours of each unrecorded booked week and each planned week, in calendar order. With no such week, the screen lists what each kind would lack. If recorded hours are enough, it says that they've finished.
- If booked weeks that are over would complete the program once they're recorded, the finish is the Sunday that this count gives, though it has passed. The screen says that those weeks have yet to be recorded. Recorded hours count first, so if a later week was recorded before an earlier one, that Sunday can come before some of the hours that it counts.

### The Plan screen
- The booked weeks that it shows are those from next Monday on, so a placement that's under way shows only what's left of it.
- The shortest stay is 1 to 52 whole weeks, and 8 until they change it.
- They can leave out any posting in their ranking. One that drops out of the ranking isn't named, and is left out again if it comes back.
- A step whose posting has their unanswered application gives that application's weeks, and can't be ticked.
- A refusal names each step that was refused, and why. If there's room for only some of the steps, the later ones are named. Its dates are written as on the rest of the screen.
- Changing a choice clears their ticks. If a ticked step drops out of the plan for any other reason, their next press applies for nothing, and says which step has gone.
