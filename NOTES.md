# Notes

## Open questions
The brief leaves these open. Each says what the app does for now.

1. **Do hours that are booked, but not yet worked, count against a match?** Yes. The app recommends the *next* employer, so it assumes that each accepted week gives what was posted, until the coordinator records what it really gave. Only recorded hours count as done.
2. **Is a placement ranked by its total of useful hours, or by how much of its everyday work is useful?** The brief says both. The total comes first, and an apprentice can switch to the share.
3. **For how long does applying show an apprentice's hours to an employer?** Until the application is withdrawn, declined or canceled. So one that's never answered goes on showing them, even after it's too late to accept or the apprentice has left. An employer who has had the apprentice goes on seeing their totals.
4. **May two part-time placements share a week?** No. Any shared week is an overlap.
5. **Are whole hours enough, and is 60 a fair limit for a week?** Both are assumed, for what's posted and for what's recorded.
6. **May an applicant's employer see the hours that they've booked elsewhere?** Yes, as a total for each kind of work, and whether the weeks that they asked for have been taken. An employer who keeps watching those totals can tell what each change added, such as a rival's placement or one week's record. They could be shown only the hours that are still to find, which would tell them less.
7. **Should a placement that another booking interrupts be ranked by all of its free weeks?** It's ranked by its best unbroken run, since that's what one application can ask for. So a one-week booking in the middle can halve its useful hours. The match says when the apprentice could come back.
8. **Should a coordinator be able to take a posting down for good?** Not for now. Its employer can reopen it, unless they're disabled or given another role. And an apprentice of its program who has its address can still read it while it's closed.
9. **May an employer rewrite a posting that someone has applied for?** Yes, all but its weeks and hours. That includes the pay, and the title and company that the logbook shows for past weeks. Nobody is told, and the old words aren't kept.
10. **Are 200 applications, 200 postings and 5,000 saves a day enough for one person?** They're assumed to be. Without such limits, one account could make other people's screens fail. Anyone may join, and nothing limits the number of accounts.

## Rules that always hold
### Who may see and do what
- **A newcomer** has joined and is waiting for a role. They see nothing but their own account.
- **An apprentice** is in one program. They see their own hours and applications, and their program's placements, of which only the open ones are listed. They apply, withdraw, and cancel or shorten their own placements.
- **An employer** sees the programs. They post, edit and close their own placements, answer the applications to those, and cancel or shorten what they've accepted.
- **A coordinator** sets up programs, gives out roles and records hours. They see everything, and can close any posting and cancel or shorten any placement. They can't apply or accept for anyone.
- Nobody is mailed about an application that they can no longer see.

### Hours
- Hours beyond what a kind of work requires never count as useful.
- Extra hours of one kind never make up for another. An apprentice has finished only when every kind is complete.
- Only a coordinator records or corrects hours.
- A week is recorded only once it's over, and only if the apprentice held a placement in it.
- No week is counted twice, and a recorded week is never cut out of its placement.
- An employer sees the hours of only those apprentices who have applied to them. No apprentice sees another's.
- Even then, an employer sees only the totals. They never see the logbook, or an application to another employer.

### Placements
- An apprentice never holds two placements in the same week.
- Nobody is placed unless they applied and the placement's own employer accepted.
- An application is for weeks that its placement offers, in the apprentice's own program. Its weeks can be cut short, but never moved or stretched.
- The weeks and hours that an apprentice has applied for don't change under them.
- Only its employer changes what a posting says.

### Programs
- Only a coordinator changes a program, or who is in it.
- A kind of work isn't removed from a program that has apprentices or placements.
- An apprentice who has hours or a standing application stays in their program.

## Other rules that a user would notice
- A week runs from Monday to Sunday, and turns at midnight UTC.
- An apprentice applies for a run of whole weeks inside a placement, starting next Monday at the earliest. The employer can accept until the first of those weeks is over.
- A match is worked out over one unbroken run of the apprentice's free weeks: the earliest of those that give the most useful hours.
- A posting starts within two years and runs for up to four. It's closed if its employer is disabled or given another role.
- A coordinator can credit an apprentice with hours from before or outside the app. They count like any others.
- An apprentice may apply to several employers for the same weeks, and the first to accept has them. They can have only one application waiting for each placement.
- Of two matches with the same useful hours, the one that gives them sooner ranks higher. "Everyday fit" is the share of the first week's hours that would count.
- A recorded week may have any of the program's kinds of work, whatever was posted, or no hours at all. A coordinator can correct or erase it later.
- The apprentice or the employer can cut only the weeks that haven't begun. A coordinator can also cut past weeks, back to the last one that's recorded.
- The employer is mailed about a new application, and the apprentice about the answer. Both are mailed if someone else cancels or shortens their placement.
- An apprentice can have 200 applications for weeks that haven't begun, whatever became of them. An employer can have 200 postings that haven't expired, open or closed. One account can make 5,000 saves in a day.
- An apprentice whose account is disabled has left. Their hours and placements stay, and nobody can accept them.
- An application that's waiting says so if its apprentice or its employer has left. It's waiting again if they come back in time.
