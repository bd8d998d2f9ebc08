# Notes

## Rules that always hold

### Who may see and do what
- Nobody gets in without an invitation from a lead, and a visitor sees nothing.
- **Support** sees what shoppers can't do, since when, what to tell them, and whether the cause is over. They never see a problem, a measure's own title, its owner, how to undo it, its history or an earlier version of its notice, and they change nothing.
- **Engineers** see the whole board. They record problems and measures, link them, close and reopen problems, mark a measure ready to undo, and confirm that it's been put back.
- **A lead** does all that an engineer does, and also invites people and gives out roles. There's one at first. A lead may appoint another, and either can then demote the other.
- Only a lead makes a measure permanent, or changes one that is. An engineer can still add a note to it.
- A measure is withdrawn, or folded into another, only by a lead, or by its recorder while one of its problems is open. So one that's left over, marked ready or not, leaves the board only by being put back, or by a lead's decision.
- Only a lead, or whoever linked it, takes an open problem off a measure. Linking it again doesn't change whose link it is.

### Invitations and names
- Disabling or demoting a lead cancels all their unused invitations at once, and enabling or promoting them again revives none. An invitation belongs to whoever sent it last, and people who have accepted stay. README.md's notes on upgrading have the one exception.
- Nobody is given a name that reads like someone else's. Two texts *read alike* if they differ only in case, extra spaces or invisible characters, and U+2800 counts as a space.
- Nobody is given a name with a control character, a line break of any kind, or a character that sets the direction of text, and the refusal says which. One with nothing that shows is refused as blank.

### Measures
- Every measure is linked to at least one problem, and that problem exists. It only loses one when someone unlinks it.
- A measure is left over only when it's still in place and all of its problems are closed. Its days are counted from the last of those closings, and the one that has lingered longest is listed first. A day is a whole 24 hours, in any time zone.
- Nobody, not even a lead, marks a measure ready to undo, confirms it put back or makes it permanent while one of its problems is open. Linking or reopening one takes a ready mark off, so a measure that's marked ready never has an open problem. Someone has to mark it again once that's closed.
- A measure is only confirmed put back after it was marked ready. One that's withdrawn never counts as put back.
- Making a measure permanent, or withdrawing it other than by a fold, takes a reason.
- Once a measure has left the board, its links are fixed, and reopening one of its problems doesn't bring it back.

### Screens that are out of date
- A step such as marking ready or putting back, a handover or a fold is refused with a message if its measure has changed since it was shown. So is a handover if the owner has stopped or started being active, and a closing or a reopening if its problem has changed.
- That includes the measure to keep, so nobody's first press folds into one that has changed since they picked it, however long ago. Their next press does, unless it has changed again.
- A handover counts as a change to its measure, and a fold as one to both, even if no problem is gained. A new note doesn't count, and a change to a problem doesn't count as one to its measures.

### What support is told
- Support is told about every measure that shoppers notice, until it's put back or withdrawn. They never see a folded measure, even once the kept one is put back.
- A measure that was put back is listed as back for a week, but never while one whose wording reads alike is in place or permanent, or has been folded into one that is. If the kept measure is folded in turn, it's the last one that counts, with or without a notice of its own.

### Owners
Someone is *active* if they're an engineer or a lead, have accepted their invitation, and aren't disabled.
- A measure's owner starts as its recorder, and only changes by a handover, whose history names the old and new owners. Owning gives no extra powers.
- Anyone active may hand a measure that's on the board to anyone active, themselves included. That leaves its days and any ready mark alone.
- While its owner isn't active, a measure on the board shows "No owner", and every active lead is mailed in the owner's place. It's theirs again when they're active again, unless it has been handed over.

### Folds
A measure that was recorded twice is cleaned up by folding the *extra* into the one that's *kept*, which withdraws the extra.
- After a fold, the kept measure has every problem that either had. It gains those that it lacked just as if whoever folded had linked them, and the only mail is what that linking would send. Its owner and all that's written on it stay as they are.
- A fold happens whole or not at all. Each one's history shows it and names the other, even if no problem was gained.
- A fold is refused, with a message that says why, if:
  - either measure has left the board;
  - they're the same measure;
  - the extra is marked ready to undo;
  - only the extra has a notice for support. The message says to give the kept one a notice first.

### The record
- No problem or measure is ever deleted, and its recorder never changes.
- Every change to one goes in its history, under the name of whoever made it. History is never rewritten, and an edit loses nothing that was written.
- No problem is closed at a time that hasn't come yet, or before it began.
- No edit moves a measure's start to after it was put back, withdrawn or made permanent. The same moment is allowed, and an edit that leaves the start alone is never refused for this. A blank start means the time that it was recorded.

### Mail about the board
- An action sends each person one mail at most, and none to whoever acted.
- A mail goes only to someone who is active when it's sent. It leaves out whatever is no longer true for its reader, so it never calls a measure left over unless it is then, and it's dropped if nothing remains. It's never passed on to whoever answers for the measure now.
- Mail that can't be sent never blocks or undoes a change, and one person's doesn't hold up another's. It's tried again for at least two days, through restarts. A crash may send one twice.
- Every left-over measure is in the Monday mail of its owner, or else of every active lead. But a measure can miss one Monday's mail if its owner becomes active again while that mail is waiting.
- Whatever the server's clock said before, each Monday's mail goes once it's right, with no restart. Setting the clock back by up to 90 minutes doesn't repeat a week's mail.

## Other rules that someone would notice
- A problem's beginning and end, and the time that a measure was taken, can be entered afterward, back to the year 2000.
- A measure that's linked only to closed problems is left over at once, and counts from their last closing even if it was taken later.
- A measure that's marked ready is still left over, and its days go on counting.
- Of measures that have the same last closing, the one that was recorded first is listed first.
- Any engineer can take a ready mark off, unlink a closed problem other than the last, or return a measure that was put back or withdrawn to the board. The same engineer may mark a measure ready and confirm it.
- Withdrawing is for a measure that was recorded by mistake, or lifted while its problem was still open.
- Nobody is offered an unlinking, a withdrawal or a fold that isn't theirs to make. The refusal to unlink names who linked the problem, and the refusal to withdraw a left-over measure says to put it back or ask the lead.
- Support's search and the problem picker find what has all the typed words, in any order. They use the first 700 bytes.
- The problem picker offers only the first 20 matches. Open problems come first, and then those that were closed most recently. A form is stopped while its picker has words that were typed but not picked.
- The history's entry for an edit shows each field that changed, and no other, with its whole value before and after. It says when support's notice was switched on or off. Long texts are folded away until they're opened. Saving with nothing changed adds no entry.
- Support sees permanent measures under "Not coming back".
- Anyone can change their own name, and history shows people's present names. A lead whom ADMIN_EMAIL adds starts out as "Lead", or "Lead 2" and so on if that's taken.
- The board, the Measures table and a measure's page show its owner. One that has left the board shows its last owner, active or not. Handing a measure to its owner does nothing.
- "Mine" narrows the board and its figures to the measures that you own, in the same order. A lead's doesn't include those with no owner.
- "Fold into another", on a measure's page, lists the others on the board by title, and finds those whose title has all the typed words.
- A folded measure's page says which measure it was folded into, and links to it. Returning it to the board undoes the fold, and then only its history tells of it. The kept one's problems stay until someone unlinks them.

### What each mail says
The subject begins with the kind. Each measure comes with its title, a link to its page, and its days if it's left over.
- **Left over** goes to the owner when closing or unlinking a problem makes a measure left over, or when one returns to the board left over.
- **Stop** goes to whoever marked it and the owner when an open problem takes off a ready mark. It says not to put the measure back, and names each problem that's open when it's sent, with who linked or reopened that. Nobody is mailed in place of a marker who isn't active.
- **Yours now** tells the new owner who handed it over. It's dropped if the measure has left the board since.
- **Monday** goes to everyone active each Monday at 09:00 UTC, unless it would list nothing. It has these parts, and no measure twice. A lead's first two include the measures with no owner.
  1. Their left-over measures, ready or not, in the board's order.
  2. Their measures on the board with an open problem that began 30 days ago or more. Each names its oldest open problem, and the oldest comes first, or in a tie the measure that was recorded first.
  3. For leads, everyone else's measures that have been left over for 14 days or more, with their owners, in the board's order.
- A Monday mail describes the board as it is when it's sent. If the server was down, it goes once when it's back, however many Mondays were missed, and one that's still waiting gives way to the next.
- A clock that jumps ahead past a Monday 09:00 sends a stray Monday mail, even if it's only coming back from being behind, and that one doesn't give way to the next if it has to wait. A clock that's set back by over 90 minutes is taken to have been wrong, so the mail goes at its next Monday 09:00, even if that week has had one. If the server was down as the clock was set back, a mail that has gone for a Monday at most 90 minutes away stands for it.
