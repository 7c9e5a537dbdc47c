# Reviews

Findings that have since been mended are left out.

## January 8, 2027, at 1597f53

**Tried.** I read the server and the screens, and then played scenes and ran the built server.
- Restore by an apprentice, two employers and a visitor, with a lost reply, and with a `kill -9` after it.
- 60 rounds of two restorings and a rival's acceptance at once. Just one went through each time.
- Dialogs left open while someone else made a change, a kind of work added under an open form, and joining with an address that had been invited.
- Data from the release before Restore, a mail relay that was down, and the Plan screen on a phone.
- 1,600 postings of 24 kinds. The server ranked them, and planned over them, in under 0.2 s. Chromium drew the Plan in 0.5 s, and all 1,600 matches in 6 s.

I found no overlap, leak, panic or lost data, and broke no proved rule.

### Bugs, worst first
Each starts as the ticket's cases do. In week 0, Ann is accepted for Plant (Motors 40 a week) in weeks 12 to 15.

**1. An apprentice is said to be "Placed elsewhere" when she's placed right there.**
- Input: Ohm cancels by mistake, and Ann applies again for Plant in weeks 12 to 15. A coordinator restores the first application.
- Right: nothing tells Ohm or Ann that she has gone to another placement.
- Seen: on both their screens, the top card for Plant in those weeks says "Placed elsewhere in those weeks", above the accepted one for the same weeks. If Ohm's acceptance of it arrives now, it gets "They've taken another placement in some of those weeks." Ann's screen for Plant says only "You've applied. ohm hasn't answered yet."

**2. The Restore question says to check and try again, but never shows the change.**
- Input: Ohm cancels, and a coordinator opens the question. Another restores it, and Ann ends it after week 13 and cancels it. The first presses "Restore it", waits, and presses again.
- Right: after "this has changed since you saw it. Please check it and try again", the question shows May 24 to June 6, or closes.
- Seen: it still shows May 24 to June 20, and the second press is refused in the same words. Nothing wrong is saved.

### For the owner to decide
These are gaps that README.md or NOTES.md names. I tried each.

1. **An edit can block a restoring for good.** NOTES.md says that it's refused until the posting says again what it said. Ohm cancels, and in week 20 extends the expired Plant to week 30, changing nothing else. Restoring is refused, and so is putting the dates back ("Those weeks have passed"). So weeks that Ann worked can't be recorded, which is what the ticket set out to mend. A credit is the only way left. Also, no screen shows what an edited posting used to say.
2. **A placement that was canceled before Restore existed comes back on whatever its posting says now.** The earlier release canceled Ann's four weeks at Plant (Motors 40, "$24"). Ohm rewrote the posting as Yard (Wiring 60, "unpaid"). It was restored with no warning, and she has Wiring 240 booked at a job that she never applied for.
3. **A finish can come before hours that it counts, and Restore makes that easy to reach.** Ann is credited with Wiring 40 and Conduit 300, and Plant is canceled. She works at Houses in weeks 16 to 25, which are recorded. Once Plant is restored, her plan says "You would finish on Jun 20, 2027", though 360 of her 400 Wiring hours were worked between June 21 and August 29.

## January 8, 2027, at b613b9c

**Tried.** The review above looked mostly at Restore, so I looked at the rest, in scenes and on the built server in Chromium. I didn't retry its findings, and the code hasn't changed since.
- The Apply, End early, credit and program forms, left open over someone else's change or over Sunday midnight. Reloads part way through typing, double clicks, ticks hidden by a search, a sign-out in another tab, and about 2,900 random steps in the three roles.
- Numbers such as "1,000" and "37.5" in a German browser, and titles that are invisible, HTML or 100 letters with no space. The last makes Matches and Plan scroll sideways on a phone.
- Inviting someone twice, an `ADMIN_EMAIL` that's disabled or someone else's, a data file cut short, two servers on one folder, and a relay that refuses two readers among others.
- 300 apprentices with four years of weeks each, in 24 kinds, and a `kill -9` afterward. With those recorded, each screen that I opened took under 2 s. 15,600 due weeks were listed in 3 s, and recorded with one press. With all 62,400 due, the Record screen's query fails for lack of memory, which no real school should reach.

I found no overlap, leak, panic or lost hours, and broke no proved rule.

### For the owner to decide
These follow from rules in NOTES.md. I tried each. Week 0 begins on Monday, March 1, 2027.

1. **A slip in "End early" can't be put right, and can cut weeks that were worked.** Ann holds weeks 1 to 10. In week 4 a coordinator picks March 14 as the last day by mistake. The question doesn't say that this takes away past weeks, or that it's final. Weeks 2 and 3 leave her logbook, and recording week 2 gets "ann had no placement in that week". Canceling and restoring brings back only week 1, so a credit is the only way left.
2. **Someone who has finished can never have another role or trade under the same address.** With every hour done, making Ann an employer or moving her to a second program is refused, with advice to disable her account. After that, inviting her address is refused too.
3. **A past application shows whatever its posting says now.** Volt declines Ann for Houses in weeks 1 to 4, and rewrites the posting as Yard, from week 30. Her list then says that she was declined for Yard, March 8 to April 4. She never applied for Yard, and it doesn't run then.
4. **Weeks turn at midnight UTC, and no screen says so.** In Auckland at 12:30 on her first Monday, after a morning's work, Ann's placement isn't yet "Under way", and she can cancel all of it herself.
