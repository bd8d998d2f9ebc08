# Notes

## Open questions
Each says what the app does today.

- **May an engineer reopen a left-over measure's problem, or link an open one, and then withdraw the measure?** Yes, if they recorded it, since it's then no longer left over. So they can still take it off the board without the lead, in two steps that the history shows. The alternative is that only a lead withdraws a measure that has ever been left over.
- **May an engineer close a problem that a colleague linked, unlink it, and reopen it?** Yes, since any engineer may do each of those, and the history shows all three. The alternative is that only whoever linked it, or a lead, unlinks even a closed problem.

## Rules that always hold

### Who may see and do what
- Nobody gets in without an invitation from the lead, and a visitor sees nothing.
- Disabling or demoting a lead cancels all their unused invitations at once, and enabling or promoting them again revives none. An invitation belongs to whoever sent it last, and people who have accepted stay. README.md has the exception for old invitations.
- **Support** sees what shoppers can't do, since when, what to tell them, and whether the cause is over. They never see a problem, a measure's own title, how to undo it, or its history, and they change nothing.
- **Engineers** see the whole board. They record problems and measures, link them, close and reopen problems, mark a measure ready to undo, and confirm that it's been put back.
- **The lead** does all that an engineer does, and also invites people and gives out roles. There's one at first. A lead may appoint another, and either can then demote the other.
- Only the lead makes a measure permanent, and only the lead changes one that is. An engineer can still add a note to it.
- A left-over measure leaves the board only by being put back, or by a lead's decision. So only a lead withdraws one, whether or not it's marked ready.
- While one of its problems is open, its recorder may withdraw a measure too. Editing one doesn't change who recorded it.
- Only a lead, or whoever linked it, takes an open problem off a measure. Linking a problem that's already linked doesn't change whose link it is.

### Measures
- Every measure is linked to at least one problem, and that problem exists.
- A measure only loses a problem when someone unlinks it, which its history shows.
- A measure is left over only when it's still in place and all of its problems are closed.
- Its days are counted from the last of those closings, and the one that has lingered longest is listed first. A day is a whole 24 hours, in any time zone.
- Nobody, not even a lead, marks a measure ready to undo, confirms it put back or makes it permanent while one of its problems is open, even from a screen that's out of date.
- A measure that's marked ready never has an open problem. Linking or reopening one takes the mark off, and someone has to mark it again once that's closed.
- A measure is only confirmed put back after it was marked ready. One that's withdrawn never counts as put back.
- Once a measure has left the board, its links are fixed, and reopening one of its problems doesn't bring it back.
- Support is told about every measure that shoppers notice, until it's put back or withdrawn.

### The record
- No problem is closed at a time that hasn't come yet.
- No edit moves a measure's start to after it was put back, withdrawn or made permanent. The same moment is allowed, and an edit that leaves the start alone is never refused for this. A blank start means the time that it was recorded.
- No problem or measure is ever deleted.
- Every change to one goes in its history, under the name of whoever made it, and history is never rewritten.
- Nothing written on a problem or a measure is lost by an edit, and support never sees an earlier version.
- Nobody is given a name that reads like someone else's. Case, extra spaces and invisible characters don't count.

## Other rules that someone would notice
- A problem's beginning and end, and the time that a measure was taken, can be entered afterward, back to the year 2000. A problem can't end before it began. To correct a closing's time, reopen the problem and close it again.
- A measure that's linked only to closed problems is left over at once, and counts from their last closing even if it was taken later.
- A measure that's marked ready is still left over, and its days go on counting.
- Of measures that have the same last closing, the one that was recorded first is listed first.
- Any engineer can take a ready mark off, unlink a closed problem other than the last, or return a measure that was put back or withdrawn to the board. The same engineer may mark a measure ready and confirm it.
- Support's search and the problem picker find what has all the typed words, in any order. They use the first 700 bytes.
- A form is stopped while its problem picker has words that were typed but not picked.
- Making a measure permanent or withdrawing it takes a reason. Withdrawing is for one that was recorded by mistake, or lifted while its problem was still open.
- Someone who may not unlink an open problem isn't offered it, and the refusal names who linked it. An engineer isn't offered withdrawing a left-over measure, and the refusal says to put it back or ask the lead.
- The history's entry for an edit shows each field that changed, and no other, with its whole value before and after. It says when support's notice was switched on or off. Long texts are folded away until they're opened. Saving with nothing changed adds no entry, and entries from before edits were kept read only "edited it".
- A step is refused if its measure has changed since it was shown, and a closing or a reopening if its problem has. A new note doesn't count as a change, and a change to a problem doesn't count as one to its measures.
- Support sees permanent measures under "Not coming back". They see one that was put back for a week, unless another measure with the same wording is still in place or permanent. Case, extra spaces and invisible characters don't count.
- "Switched back on in the last week" has the last to be put back first. Support's other lists have the last taken first.
- Anyone can change their own name, and history shows people's present names. A lead whom ADMIN_EMAIL adds starts out as "Lead", or "Lead 2" and so on if that's taken. Letters of different alphabets count as different, even if they look alike.
