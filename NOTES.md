# Notes

## Open questions
There are none.

## Rules that always hold
### What their words mean
- What a posting *says* is its title, company, place, "About the work", weeks and hours, and not the name of its employer, its program or a kind of work.
- An unanswered application *lapses* as its first week ends.
- An application *stands* if it was accepted and isn't canceled, even once it's finished, or if it's unanswered and hasn't lapsed.
- An apprentice has *left* if their account is disabled. An employer has if theirs is, or if they have another role.

### Who may see and do what
- **A newcomer** is waiting for a role, and sees nothing but their own account.
- **An apprentice** is in one program. They see their own hours and applications, and their program's postings, of which only the open ones are listed. They apply, withdraw, and cancel or shorten their own placements.
- **An employer** sees the programs. They post, edit and close their own postings, answer the applications to those, and cancel or shorten what they've accepted.
- **A coordinator** sees everything, and can close any posting, and cancel or shorten any placement. Only a coordinator gives out roles, changes a program or who is in it, records or corrects hours, takes a posting down or releases it, or restores a placement. They can't apply or accept for anyone.
- No apprentice sees another's hours. An employer sees them only through an application to them that stands, and then only the recorded and booked totals of each kind, and whether the weeks that were asked for have been taken. They never see the logbook, or an application to another employer.
- Only an apprentice changes their shortest stay, or what they've left out of their plan. Only they and coordinators can read those, or the plan.
- Nobody is mailed about an application that they can no longer see, or mailed older news of one after newer news of it.

### Hours
- Hours beyond what a kind of work requires never count as useful, or make up for another kind. An apprentice has finished only when every kind is complete.
- A week is recorded only once it's over, and only if the apprentice held a placement in it. No week is counted twice, and a recorded week is never cut out of its placement.
- A week is recorded, corrected or erased only against the placement that the coordinator opened or ticked. One that's canceled and restored is still the same placement, and another application for its posting isn't.

### Applications and placements
- An apprentice never holds two placements in the same week, even part-time ones.
- Nobody is placed unless they applied and the posting's own employer accepted. An apprentice who has left can't be accepted.
- An application is for weeks that a posting of the apprentice's own program offers. It's made for just the weeks that they chose or were shown, and only if the posting still says what their screen showed. Its weeks can be cut short, but never moved or stretched.
- A lapsed application counts as a withdrawn one does, and can't be accepted, declined or withdrawn.
- Only a placement that was accepted and then canceled is restored. It's the same application again, with the note, the reply and the weeks that it had. Restoring is refused if the apprentice has left, holds any of those weeks or is no longer in the posting's program, or if the posting is taken down, no longer offers the weeks or says anything but what it said at the canceling. One that was canceled before Restore existed is spared that last check.

### Postings
- Only its employer changes what a posting says, and nothing that it says changes while an application for it stands.
- A posting that's taken down stays so until a coordinator releases it, whatever happens to it or to its employer's account. It's in no ranking, and nobody can reopen it, apply for it or be accepted for it. Only its employer, coordinators and apprentices who have ever applied for it can read it.

### Plans
- Every planned week is offered by an open posting, hasn't begun, is free, is in one step only, and adds a useful hour. A finish is shown only if every kind would be complete by then.
- Steps that are applied for together are all made, or none is, and then no mail goes. Each is an ordinary application, so two can't be at one posting, and they can't take an apprentice past their limit.

### Programs
- A kind of work isn't removed from a program that has apprentices or postings.
- An apprentice who has hours or a standing application stays in their program.

## Other rules that a user would notice
### Matches
- A match is worked out over one unbroken run of the apprentice's free weeks: the earliest of those that give the most useful hours. If a booking interrupts it, it says when they could come back.
- Booked hours count against a match. Each accepted week is taken to give what was posted, until it's recorded.
- Of two matches with the same useful hours, the one that gives them sooner ranks higher. An apprentice can rank by "everyday fit" instead, which is the share of the first week's hours that would count.

### Postings
- Hours are whole numbers, and a week has at most 60, whether they're posted or recorded. A posting starts within two years and runs for up to four.
- An employer can reopen a closed posting, even one that a coordinator closed. An apprentice of its program can still read it by its address.
- The edit screen says when an application has fixed a posting, and to close it and post a new one. It can still be closed, reopened, or saved with nothing changed.
- Any posting can be taken down, even one that's closed or expired, and it and each application for it then say so. Its placements go on. Its unanswered applications are on hold: they stand and can be declined or withdrawn, but aren't counted as waiting. Releasing it leaves it closed, and they're waiting again if there's still time. Neither step sends mail.

### Applications and placements
- An apprentice applies for a run of whole weeks, starting next Monday at the earliest. They may ask several employers for the same weeks, and the first to accept has them. They can have only one application waiting for each posting. One that lapses is listed under "Past", as "Too late to accept".
- The Apply form suggests weeks until the apprentice opens either box of weeks or begins a note. From then on only they change its weeks, and choosing a new start suggests a new end. If a week has since been taken or has begun, the form says so, and sending it is refused with the reason. The note stays, even if no week is left. "You've applied" gives the dates.
- The apprentice or the employer can cut only the weeks that haven't begun. A coordinator can also cut past weeks, back to the last one that's recorded. The question before canceling says that a coordinator may be able to restore it.
- A placement can be restored whoever canceled it, even if its weeks have begun or are over, its posting is closed or has expired, or its employer has left. The posting isn't reopened. A refusal says why, changes nothing and sends no mail.
- Restore is on the apprentice's screen and the posting's. It asks first, naming the apprentice, the posting and the dates, and says if the employer has left, even for weeks that are over. It promises to tell only those who can be mailed, which includes an employer who has become a coordinator, unless they're the one restoring. If the apprentice has left or can't be mailed, it says that the placement can't be restored.
- An apprentice can have 200 applications for weeks that haven't begun, whatever became of them. An employer can have 200 postings that haven't expired, open or closed. One account can make 5,000 saves in a day, and nothing limits the number of accounts.

### People who have left
- Whoever leaves, their hours and placements stay, and nobody is mailed. An employer's postings are closed. An unanswered application says which side has left, and is waiting again if they come back in time.
- Until a placement is over, "The employer has left" shows on its card, on its booked weeks in the Plan, and on the roster where that names it.
- For an apprentice who has no placement this week, the roster gives the company and the starting Monday of their next one, even if they have left or finished.

### Recording
- A coordinator can credit an apprentice with hours from before or outside the app. They count like any others.
- A recorded week may have any of the program's kinds of work, whatever was posted, or no hours at all. A coordinator can correct or erase it later.
- A week's note is shown under the name of whoever last changed its words, and spacing isn't words. A note from before that rule keeps the name of whoever had last saved its week, until its words change.
- If a week that was opened or ticked now belongs to another placement, nothing is saved, not even the other ticked weeks. The refusal names each such apprentice, and clears the ticks. A ticked week that has just left the list, as when a colleague records it, doesn't stop the others.

### Mail
- The employer is mailed about a new application, and the apprentice about the answer. Each is mailed if someone else cancels, shortens or restores their placement.
- A mail that's held up is tried until it goes, and only that reader's later mails about that application wait for it. It's given up if the relay refuses it for good, or if it has failed for three days and a later one is waiting. A mail can arrive twice.

### How a plan is worked out
- It uses the postings in the apprentice's ranking, except those that they've left out. Booked hours count first, wherever they fall, and then each planned week's. Unanswered applications count for nothing.
- A draft goes week by week from next Monday, skipping weeks that they hold or when nothing gives a useful hour. A step starts at the posting that gives the most useful hours that week. Ties go to the one that ends sooner, then the one posted first.
- A step ends with its posting, or before a week that they hold, or one when it would give no useful hour. Once it has lasted their shortest stay, it also ends before a week when another posting gives strictly more.
- There's another draft for each kind of work, in the program's order. It compares postings by that kind's useful hours that week, and only then by all kinds', both to start a step and to end one.
- The plan is the draft that leaves the fewest hours to find, then whose last step ends soonest, then with the fewest steps, then the first made.
- The finish is the Sunday of the first week by whose end every kind is complete. It counts recorded hours, then all the hours of each unrecorded booked week and each planned week, in calendar order. With no such week, the screen lists what each kind would lack. If recorded hours are enough, it says that they've finished.
- If booked weeks that are over would complete the program once they're recorded, the finish is the Sunday that this count gives, though it has passed. The screen says that those weeks have yet to be recorded.

### The Plan screen
- The booked weeks that it shows are those from next Monday on, so a placement that's under way shows only what's left of it.
- The shortest stay is 1 to 52 whole weeks, and 8 until they change it.
- They can leave out any posting in their ranking. One that drops out of the ranking isn't named, and is left out again if it comes back.
- A step whose posting has their unanswered application gives that application's weeks, and can't be ticked.
- A refusal names each step that was refused, and why. If there's room for only some of the steps, the later ones are named. Its dates are written as on the rest of the screen.
- Changing a choice clears their ticks. If a ticked step drops out of the plan for any other reason, their next press applies for nothing, and says which step has gone.
