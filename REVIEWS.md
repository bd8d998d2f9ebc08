# Reviews

## 2027-01-09, of ed7a300
**Tried,** in scenes and in Chromium: folds from old screens, twice, undone and reversed, offline and with lost replies; clashing edits; time zones and daylight saving; odd text in titles, names and mail; mail through outages; invitations, ADMIN_EMAIL, and two leads demoting each other at once; searches; random clicking. On the built server, with a local relay: a stranger, support, a repeated call, a ring of 20 folds at once, 3,000 measures with near the longest texts, a fold of 2,000 problems, and `kill -9`. Nothing was lost, leaked to support or slow, and nothing panicked.

Below, Ann and Bo are engineers, Marta and Kim are leads, and Sam is in support. As in the fold ticket's first case, Ann's A ("enter a coupon code") is left over, and Bo's B ("use coupons") is needed for "Card testing".

### Bugs
1. **A fold is accepted although the kept measure has changed, if the change is ten minutes old.**
   - Input: on B's page, Bo presses "Fold into another", picks A, and leaves the confirmation open. Ann edits A's undo steps. Eleven minutes later, Bo presses "Fold it in" once.
   - Right: it's refused with a message. NOTES.md and the ticket refuse a fold if "either measure has changed since it was shown".
   - Seen: B is folded and withdrawn with no warning, though nothing in the dialog shows the edit. It's accepted too if A's advice for support is edited, if A is handed over (the ticket's fifth case), or if it's marked ready. The press is refused 599 seconds after the change, and accepted after 605. A change to B is still refused after two hours.
2. **An engineer can take a name that shows exactly as the lead's.**
   - Input: on Your account, Bo enters U+202E, `atraM`, U+202C as his name. He then links "Card testing" to A.
   - Right: "Someone else goes by that name." NOTES.md says that nobody is given a name that reads like someone else's. Its only exception is letters of different alphabets, and these are all Latin.
   - Seen: it's accepted. A's page shows "Linked by Marta" and "Marta linked it to “Card testing”", just like the real Marta's entries. `Marta` followed by U+2800, which draws nothing, is accepted too.
3. **The tables' searches miss words that their rows show.** This one is small.
   - Input: on Measures, search for `Shoppers can't use coupons` or `can't use`. On Problems, search for `open`.
   - Right: B, whose row says "Shoppers can't use coupons", and "Card testing", whose row says "Open". README.md says that a search finds what's shown, and `left over` does work on Measures.
   - Seen: no results, so someone who checks whether a switch is already recorded is told that it isn't. `use coupons` finds B.

Also, a very long word in the kept measure's title runs off a phone's screen in "Bo folded it into …".

### For the owner to decide
Each of these was seen. Each follows a written rule, but could hurt someone.

1. **A fold can tell support that coupons are back while they're off.** An earlier measure, "use coupons", was put back this week, and B's matching wording hides that. Once B is folded into A, Sam sees both "Can't enter a coupon code" and "Shoppers can use coupons again". Should a folded measure's wording count while the kept one is in place?
2. **A fold gets round a colleague's open problem.** Ann links the open "Fraud" to B, and Bo is refused unlinking it. He folds B into A, where both links are now his. He unlinks them, marks A ready and puts it back, with "Fraud" still open. Should a gained link stay its first linker's?
3. **So do other runs of allowed steps,** as NOTES.md says. Ann closes a problem that Bo linked to A, unlinks it, reopens it and puts A back. Or she reopens A's only problem, and then withdraws A without a lead. Or she closes that problem again, and A's 18 days become 0.
4. **After a fold, the kept measure's recorder can withdraw the only record.** Bo folds B into A, and Ann withdraws A while "Card testing" is open. The board and support's page are then empty, and Bo isn't mailed. Nor is B's owner mailed when a lead folds B.
5. **A fold leaves behind the extra's undo steps and advice, with no warning.** If only B had them, support's card has no advice, and A's page says "Nobody has written this down" to whoever puts it back. They're still on B's page, but A's page doesn't link there.
6. **A Stop mail that's waiting is dropped by a fold.** Ann marks A ready. While the relay is down, Bo links an open problem to A, and Marta folds A into B. Ann is never told to stop, though the switch is still needed.
7. **A left-over measure can be in nobody's Monday mail.** Ann is disabled at 09:00 on Monday, while the relay is down, and is enabled before it's back. Nobody is mailed about her measure, left over for 10 days, that week. "Waiting mail is never passed on" allows that, but "Every left-over measure is in the Monday mail of its owner, or else of every active lead" doesn't.
8. **An engineer can't fold their own left-over measure,** though the ticket lets whoever recorded it. That's the open question in NOTES.md.

## 2027-01-09, of 0edb6ba
The code is the same as in the review above, so its findings are still open, and aren't repeated.

**Tried,** where that review didn't look:
- On the built server: upgrading from each of the four earlier releases, and going back; a store that's cut short, damaged, linked, or in use by another server; wrong or missing mail settings; the HTML that's served to support and to visitors.
- In Chromium: the keyboard, a half-typed date, a slow network, nine windows, a session that ends under a dialog, long words on a phone, and the screens with 2,000 measures.
- In scenes: a wrong clock; a full disk and a power cut at Monday 09:00; invitations that are expired, disabled or sent again; odd addresses; reloads and Back in forms; support's page through an outage; the dialogs for putting back, handing over and unlinking, eleven minutes after a change.

I found no leak, slowness or panic, and the app lost nothing that was saved. Backups weren't tried, since `stet deploy docker` needs a tool that wasn't installed.

### Bugs
1. **If the server's clock is wrong for a minute, the Monday mail can stop for a year.** Seen in scenes.
   - Input: Ann's A is left over. On 1 March 2027 the server's clock is set a year ahead, and a minute later it's corrected.
   - Right: Ann is mailed on 8 March and each Monday after it. NOTES.md says that the mail "goes to everyone active each Monday at 09:00 UTC".
   - Seen: one Monday mail goes at once, with A at 368 days. Nobody gets another until March 2028, even after a restart. Other mail still goes, and the board's days are right. The only sign is the store's general warning, in the log, that the clock was set back.
2. **The problem picker can't find a problem if 20 others match ahead of it.** This one is small.
   - Input: close "Timeouts", which has no ticket. Then close 20 later problems, such as "Gateway timeouts in region 1". On a measure's page, press "Link a problem" and type `Timeouts`.
   - Right: "Timeouts" is offered. NOTES.md says that the picker finds "what has all the typed words", and gives no limit on how many.
   - Seen: the list has only the other 20, and doesn't say that there are more. The whole title has been typed, so no search reaches it. It has to be edited before it can be linked.

Also, a name that's one very long word runs off a phone's screen on a measure's page.

### For the owner to decide
Each of these was seen. None breaks a written rule, but each could hurt someone.

1. **A measure that's needed today can top the board.** PayPal fails again, so Bo opens "PayPal is down", which was closed 200 days ago, and presses "Record a measure for it". The form doesn't say that the problem is closed. His new measure is at once "Left over for 200 days", anyone may put it back, and support reads "Cause is over". Should the form warn him, or offer to reopen it?
2. **One incident easily becomes two problems.** Ann and Bo each type "PayPal is down" under "Or a problem that isn't recorded yet", and neither is warned. Ann closes hers. Bo's measure stays "Still needed", and support reads "Problem is ongoing". The picker shows the two alike, and problems can't be folded.
3. **Someone who is putting a measure back isn't always told to stop.** Ann marks A ready and starts on it. Marta makes it permanent, or Bo takes the mark off and then links an open problem. Ann gets no mail in either case.
4. **A lead can withdraw a measure that has just become needed.** Marta opens Withdraw on a left-over measure, and Bo reopens its problem. Her dialog shows no change, and her first press is accepted. The dialogs for putting back and making permanent do say "Stop".
5. **Support can be told two things about one switch.** With "use coupons" in place, putting back "use coupons." adds "Shoppers can use coupons. again". With the same wording, a permanent measure and a needed one show under both "Not coming back" and "Problem is ongoing".
6. **Support's search is strict about pasted words.** `coupons?`, `cant use` and `Shoppers can't use coupons` each miss the card "Can't use coupons", and say that nothing that's switched off matches.
7. **People changes invitations without saying so.** To send one again, a lead fills in the form, whose role starts as support, so an invited engineer becomes support unless that's changed. Demoting a lead cancels their invitations with no question or message.
8. **A lead who has left can still be the reason that someone gets in as a lead.** Marta invites Lee as an engineer, Kim makes Lee a lead, and Kim is disabled. Lee accepts, as a lead. So does someone whom Kim invited before senders were recorded, as README.md warns.
9. **An engineer can pass for the lead with one Cyrillic letter,** as NOTES.md allows. `Mаrta`, with U+0430, is accepted beside `Marta`, so mending bug 2 of the review above won't stop that.
10. **Escape throws away what's typed in a dialog,** such as a problem's details, with no question. Opening it again gives an empty form.
