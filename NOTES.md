# Notes

## Open questions
The brief is silent on these. Each says what the app does today.

- **May the lead make a measure permanent while one of its problems is open?** No. The brief offers that choice for measures whose reasons have all ended. If a problem will never be fixed, close it with a note that says so.
- **What if an open problem turns up after a measure was marked ready?** The mark is taken off, whether the problem was newly linked or reopened. Someone has to mark it again once that's closed.
- **What is a day?** A whole 24 hours since the last closing, so everyone sees the same number in any time zone.
- **What about a measure that was recorded by mistake, or lifted while its problem was still open?** Whoever recorded it, or the lead, withdraws it and says why. Otherwise support would go on telling shoppers something false. It never counts as put back.
- **Is there only one lead?** There's one at first. A lead may appoint another, for a holiday or a handover, and either can then demote the other.
- **May an engineer unlink an open problem that a colleague linked?** Yes, after a warning, and the history shows it. They can then mark the measure ready, which gets round the brief's refusal. The alternative is to leave that to whoever linked it and the lead.
- **May an engineer withdraw their own measure once it's left over?** Yes, with a reason. If it's really still in place, it has then left the board and support's page for good, without the lead. The alternative is that only the lead withdraws a left-over measure.
- **Should history say what an edit changed?** It says only "edited it", and the old text is gone. That includes switching off a notice, after which support isn't told of a measure that's still in place. The alternative is to keep each earlier version.
- **Should a lead's unused invitations end when they're disabled or demoted?** They stay good for their week, even one for a new lead, so a leaver could come back by one. People lists them, and another lead can cancel them. The alternative is to cancel them automatically.
- **May a measure's start be edited to after it was put back?** Yes, and it still counts as put back. The alternative is to refuse that, as for a problem that would begin after its closing.

## Rules that always hold

### Who may see and do what
- Nobody gets in without an invitation from the lead, and a visitor sees nothing.
- **Support** sees what shoppers can't do, since when, what to tell them, and whether the cause is over. They never see a problem, a measure's own title, how to undo it, or its history, and they change nothing.
- **Engineers** see the whole board. They record problems and measures, link them, close and reopen problems, mark a measure ready to undo, and confirm that it's been put back.
- **The lead** does all that an engineer does, and also invites people and gives out roles.
- Only the lead makes a measure permanent, and only the lead changes one that is. An engineer can still add a note to it.
- Only its recorder or the lead withdraws a measure. Editing one doesn't change who recorded it.

### Measures
- Every measure is linked to at least one problem, and that problem exists.
- A measure only loses a problem when someone unlinks it, which its history shows.
- A measure is left over only when it's still in place and all of its problems are closed.
- Its days are counted from the last of those closings, and the one that has lingered longest is listed first.
- Nobody marks a measure ready to undo, confirms it put back or makes it permanent while one of its problems is open, even from a screen that's out of date.
- A measure that's marked ready never has an open problem.
- A measure is only confirmed put back after it was marked ready.
- Once a measure has left the board, its links are fixed, and reopening one of its problems doesn't bring it back.
- Support is told about every measure that shoppers notice, until it's put back or withdrawn.

### The record
- No problem is closed at a time that hasn't come yet.
- No problem or measure is ever deleted.
- Every change to one goes in its history, under the name of whoever made it, and history is never rewritten.
- Nobody is given a name that reads like someone else's. Case, extra spaces and invisible characters don't count.

## Other rules that someone would notice
- A problem's beginning and end, and the time that a measure was taken, can be entered afterward, back to the year 2000. A problem can't end before it began. To correct a closing's time, reopen the problem and close it again.
- A measure that's linked only to closed problems is left over at once, and counts from their last closing even if it was taken later.
- A measure that's marked ready is still left over, and its days go on counting.
- Of measures that have the same last closing, the one that was recorded first is listed first.
- Any engineer can take a ready mark off, unlink a problem other than the last, or return a measure that was put back or withdrawn to the board. The same engineer may mark a measure ready and confirm it.
- Support's search and the problem picker find what has all the typed words, in any order. They use the first 700 bytes.
- A form is stopped while its problem picker has words that were typed but not picked.
- Making a measure permanent or withdrawing it takes a reason.
- A step is refused if its measure has changed since it was shown, and a closing or a reopening if its problem has. A new note doesn't count as a change, and a change to a problem doesn't count as one to its measures.
- Support sees permanent measures under "Not coming back". They see one that was put back for a week, unless another measure with the same wording is still in place or permanent. Case, extra spaces and invisible characters don't count.
- Anyone can change their own name, and history shows people's present names. A lead whom ADMIN_EMAIL adds starts out as "Lead", or "Lead 2" and so on if that's taken. Letters of different alphabets count as different, even if they look alike.
