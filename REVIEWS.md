# Reviews

## 2027-01-09, of ed7a300
**Tried,** in scenes and in Chromium: folds from old screens, twice, undone and reversed, offline and with lost replies; clashing edits; time zones and daylight saving; odd text in titles, names and mail; mail through outages; invitations, ADMIN_EMAIL, and two leads demoting each other at once; searches; random clicking. On the built server, with a local relay: a stranger, support, a repeated call, a ring of 20 folds at once, 3,000 measures with near the longest texts, a fold of 2,000 problems, and `kill -9`. Nothing was lost, leaked to support or slow, and nothing panicked.

Below, Ann and Bo are engineers, Marta and Kim are leads, and Sam is in support. As in the fold ticket's first case, Ann's A ("enter a coupon code") is left over, and Bo's B ("use coupons") is needed for "Card testing".

### Bugs
1. **A fold is accepted although the kept measure has changed, if the change is ten minutes old.**
   - Input: on B's page, Bo presses "Fold into another", picks A, and leaves the confirmation open. Ann edits A's undo steps. Eleven minutes later, Bo presses "Fold it in" once.
   - Right: it's refused with a message. NOTES.md and the ticket refuse a fold if "either measure has changed since it was shown".
   - Seen: B is folded and withdrawn with no warning, though nothing in the dialog shows the edit. It's accepted too if A's advice for support is edited, if A is handed over (the ticket's fifth case), or if it's marked ready. The press is refused 599 seconds after the change, and accepted after 605. A change to B is still refused after two hours.
2. **An engineer can take a name that shows exactly as the lead's.**
   - Input: on Your account, Bo enters U+202E, `atraM`, U+202C as his name. He then links "Card testing" to A.
   - Right: "Someone else goes by that name." NOTES.md says that nobody is given a name that reads like someone else's. Its only exception is letters of different alphabets, and these are all Latin.
   - Seen: it's accepted. A's page shows "Linked by Marta" and "Marta linked it to “Card testing”", just like the real Marta's entries. `Marta` followed by U+2800, which draws nothing, is accepted too.
3. **The tables' searches miss words that their rows show.** This one is small.
   - Input: on Measures, search for `Shoppers can't use coupons` or `can't use`. On Problems, search for `open`.
   - Right: B, whose row says "Shoppers can't use coupons", and "Card testing", whose row says "Open". README.md says that a search finds what's shown, and `left over` does work on Measures.
   - Seen: no results, so someone who checks whether a switch is already recorded is told that it isn't. `use coupons` finds B.

Also, a very long word in the kept measure's title runs off a phone's screen in "Bo folded it into …".

### For the owner to decide
Each of these was seen. Each follows a written rule, but could hurt someone.

1. **A fold can tell support that coupons are back while they're off.** An earlier measure, "use coupons", was put back this week, and B's matching wording hides that. Once B is folded into A, Sam sees both "Can't enter a coupon code" and "Shoppers can use coupons again". Should a folded measure's wording count while the kept one is in place?
2. **A fold gets round a colleague's open problem.** Ann links the open "Fraud" to B, and Bo is refused unlinking it. He folds B into A, where both links are now his. He unlinks them, marks A ready and puts it back, with "Fraud" still open. Should a gained link stay its first linker's?
3. **So do other runs of allowed steps,** as NOTES.md says. Ann closes a problem that Bo linked to A, unlinks it, reopens it and puts A back. Or she reopens A's only problem, and then withdraws A without a lead. Or she closes that problem again, and A's 18 days become 0.
4. **After a fold, the kept measure's recorder can withdraw the only record.** Bo folds B into A, and Ann withdraws A while "Card testing" is open. The board and support's page are then empty, and Bo isn't mailed. Nor is B's owner mailed when a lead folds B.
5. **A fold leaves behind the extra's undo steps and advice, with no warning.** If only B had them, support's card has no advice, and A's page says "Nobody has written this down" to whoever puts it back. They're still on B's page, but A's page doesn't link there.
6. **A Stop mail that's waiting is dropped by a fold.** Ann marks A ready. While the relay is down, Bo links an open problem to A, and Marta folds A into B. Ann is never told to stop, though the switch is still needed.
7. **A left-over measure can be in nobody's Monday mail.** Ann is disabled at 09:00 on Monday, while the relay is down, and is enabled before it's back. Nobody is mailed about her measure, left over for 10 days, that week. "Waiting mail is never passed on" allows that, but "Every left-over measure is in the Monday mail of its owner, or else of every active lead" doesn't.
8. **An engineer can't fold their own left-over measure,** though the ticket lets whoever recorded it. That's the open question in NOTES.md.
