# Still Switched Off

This is a web app for an online store's checkout team. It shows which of their temporary workarounds are still in place after the reasons for them have ended.

During an incident, an engineer takes a *measure*, such as hiding a payment option. They record it here, and link it to each *problem* that needs it. Once all of those have been closed, the measure is *left over*. The board then ranks it by the days that it has lingered, until an engineer confirms putting it back or a lead accepts it as permanent. Support staff have a page of their own, where each measure's *notice* says what shoppers can't do and what to tell them.

Each measure has an owner, who is mailed when it's left over or needed again, and each Monday. A measure that was recorded twice can be *folded* into the other record. NOTES.md has the rules in full.

## Try it
You need Stet, and Node 22.15 or later. Start the server from this folder:

    ADMIN_EMAIL=you@example.com ADMIN_PASSWORD=a-long-password stet run --watch

When it says so, open http://127.0.0.1:8081, and take a measure through its life:

1. Sign in as `you@example.com`, with the password `a-long-password`. You're the team's lead.
2. Press **Record a measure**, fill in these fields, and press **Record it**.

   | Field | What to enter |
   |-|-|
   | What did you change? | Hid the PayPal button |
   | Part of checkout | Payments |
   | Or a problem that isn't recorded yet | PayPal is down |
   | Shoppers can't… | pay with PayPal |

3. The measure's page says "Still needed". Open **Shoppers**, which is the page that support sees. It says "Can't pay with PayPal".
4. Suppose that PayPal has recovered. Open **Problems**, choose "PayPal is down", and press **Close problem** and then **Close it**.
5. Open **Board**. The measure is now left over, at 0 days.
6. Press **Mark ready to undo**. This is when you'd bring the button back in the real store, which the app can't see, so it takes your word for that. Press **Confirm put back**, and then **Yes, it's back**.
7. The board now says "Nothing has outlived its reasons", and Shoppers says "Shoppers can pay with PayPal again".

To bring in a colleague, invite them from **People**. `stet run` prints their mail in the terminal, and sends none. Stop the server with Ctrl-C. What you recorded stays in the folder data/.

## Searching the tables
The search on Measures finds a row by its title, its "Shoppers can't…" line, its status, its owner and its part of checkout. On Problems it goes by the title, the status and the ticket. A row has to have all the words, in any order, with a straight or a curly apostrophe. Don't rely on either search to find a date or a count.

## Limits that you may meet
- Nothing warns you that the problem under "Record a measure for it" is closed, so the new measure is left over at once. Nor are you warned that a problem you name is already recorded.
- A fold leaves the extra measure's undo steps and advice on its own page, so copy what you need to the kept one. It also drops any Stop mail about the extra that's still waiting to be sent.
- Whoever marked a measure ready isn't mailed if it's then made permanent, or if someone takes the mark off.
- Punctuation counts in support's search and in matching wordings. So `coupons?` doesn't find "Can't use coupons", and "use coupons." can be listed as back while "use coupons" is off.
- Sending an invitation again starts at the role support, so choose the role each time.
- Escape discards what you've typed in a dialog, without asking.
- Names may be in any script, and letters of different alphabets count as different even if they look alike. So `Mаrta` with a Cyrillic а is accepted beside `Marta`, and reads the same in a history. People shows the address that goes with each name.

## What's proved
`stet prove` shows that the statements in this section hold for every input. It takes Stet's store and sign-in on trust, and says nothing of a call that panics. The proofs are about the server. What the page shows and sends is only tested, and so is that a valid change is accepted.

### The saved data
No single change can break these rules, even by a feature that's added later. Each is also checked on every save. They're in src/rules.stet and src/rules/.
- Only a lead makes a measure permanent, changes one that is, withdraws one that someone else recorded, or sets someone else's name. Support changes nothing on the board.
- Nobody is given a name that matches someone else's, shows nothing, or has a control character or one that sets the direction of text. Which texts match or show nothing, and which characters those are, is only tested.
- A left-over measure, marked ready or not, leaves the board only by being put back, or by a lead's decision.
- A measure isn't marked ready, put back or made permanent while one of its problems is open, and one that's marked ready never has an open problem.
- A measure is marked ready before it's put back. Making it permanent, or withdrawing it other than by a fold, takes a reason.
- A measure's status only changes by a *step*, such as marking it ready or putting it back, by a fold, or when a ready mark is taken off. Its history shows each.
- A problem or a measure is recorded in one's own name, and its recorder never changes. Each new link and each decision is in one's own name too.
- A measure's start isn't moved to after it was put back, withdrawn or made permanent.
- No problem or measure is deleted. Each change to one adds to its history, with the account that made it and the time, and no entry is ever changed or removed.
- An edit's entry holds all that was written on the problem or measure, before and after.
- No problem is closed at a time that hasn't come, or before it began. A closing's time only changes by reopening the problem and closing it again, and the history shows both.
- A measure has at least one problem, and only loses one by an unlinking that its history shows. Its links are fixed once it has left the board, and a new link is to a problem that exists.
- Only a lead, or whoever linked it, takes an open problem off a measure. On that measure, whose link it is only changes by unlinking it and linking it again.
- A measure's owner starts as its recorder. It only changes on the board, by a handover whose entry names the old and new owners, and which changes nothing else about the measure. The new owner is active at that time.
- A fold happens whole. It takes two different measures that are on the board, withdraws one of them, the *extra*, and is in both histories.
- After a fold, the *kept* measure is on the board with every problem that either had. Those that it gained count as linked by whoever folded. Its earlier links, its owner and all that's written on it are unchanged.
- A fold doesn't withdraw a measure that's marked ready, or one that has a notice if the kept one has none. The limits above on who withdraws a measure hold for a fold too.
- The time of the next Monday mail is never removed, or set more than a week ahead of the server's clock. That it's a Monday at 09:00 UTC, that it's set again when that clock is corrected, and that the mail then goes, is only tested.

Several changes in a row can do what one can't, and the history shows each. An engineer can reopen the problem of a left-over measure that they recorded, or link an open one, and then withdraw the measure. They can also shed a colleague's open problem, by closing, unlinking and reopening it, or by folding their own measure into another and unlinking it there.

Data that another release saved may not follow these rules. The server only checks, as it starts, that each measure's problems exist and that no ready measure has an open one.

### The board
These are about what `board.current` sends to the page.
- The left-over list has exactly the measures that are in place with all their problems closed, each once. The others that are in place are listed as still needed.
- A left-over measure's days are the whole days since its last closing, and the longest comes first. A measure's own page is sent the same days.
- Each left-over measure comes with the right title and owner. Those of the still-needed ones are only tested, and so are owners' names, "No owner" and "Mine".
- An engineer isn't refused the board, as long as the measures' problems exist.

### Support's page
These are about what `shoppers.limits` sends.
- Support is sent every measure that has a notice and is in place or permanent, however old, with the wording and advice that were written for it.
- Something is listed as back on exactly when it was put back in the last week, and no measure whose wording matches is in place or permanent, or has been folded into one that is, through any number of folds. Which wordings match is only tested.
- What's back on comes with the last to be put back first, and the other lists with the last taken first.
- Support is sent nothing else about the board. No reply or refusal to support depends on more than each notice, its part of checkout, when it was taken and where it stands (`known_to_support` in src/notices.stet). A folded measure's notice only shows by keeping its match out of what's back on. This covers only the calls that src/privacy.stet lists. It says nothing of timing, or of a change that copies a secret into a notice. Support's open page may also be able to tell when something was saved.

### Mail
These are about what `wording.write` and `letters.sections` pick for a mail about the board.
- A mail is only written for someone who is active, and to their own address.
- What it lists as left over is left over, with the right days. What it lists under Stop, or as waiting on an old problem, is still needed. What it lists under Yours now is the reader's.
- A Monday mail that's written for a left-over measure's owner lists that measure, and so does each active lead's if the owner isn't active.

No proof says that anyone gets a mail, even a Stop. Who is mailed, that the other kinds of mail leave nothing out, that the text has all that was picked, and that it's still true when the relay takes it are only tested.

### Editing, linking and deciding
- The changes that `edits.changes_in` works out for an edit's entry list no field that stayed the same. They leave nothing out, since two different versions never give the same changes. That each is under the right name, and reaches the page, is only tested.
- If recording or linking a measure is accepted, the measure has every existing problem that the page sent.
- A step or a handover is refused if its measure has changed since the version that the page sends. So is a fold if either measure has, and a closing or a reopening if its problem has. That the page sends the version that the person saw, or picked, is only tested.
- A step, a closing or a handover that's accepted saves the status, the time or the owner that was asked for.
- A fold that's accepted folds the measure that was named into the one that was picked. If either was still needed, the kept one then is, and isn't marked ready.
- The table of who may take each step (src/steps.stet) lets any engineer mark a left-over measure ready and put it back, and lets a lead make it permanent, or return any measure to the board. It lets a lead withdraw any measure on the board, and a recorder their own while it's needed.

## What's only tested
The tests try many cases of what follows, but nothing proves it. Run them with `stet test --thorough --scripts`, which needs Chromium.

### The board
- A valid change is accepted, including an edit that leaves a measure's start alone. src/story.tests plays generated stories of two engineers, the lead and support, who close, reopen, link, unlink, edit, decide, hand over, fold and add notes, from fresh screens and old ones. It compares each answer, the board and support's lists with the plain model in src/model.tests.
- A newly named problem is linked, and unlinking or editing from an out-of-date screen is refused.
- A fold brings the kept measure no other problems.
- Each measure on the board is sent with the right problems, buttons and wording for shoppers. The days are right in the Measures table and on a problem's page too.
- The rules still hold when people act at once, a reply is lost or the server crashes, and a store from an earlier release opens (src/upgrade.tests).

### The page
- Each screen shows what it should, including the wording of refusals and of history, and a folded measure's link to the kept one. The example above is one of those tests.
- The page sends the problems and the version that it showed, and the fold's dialog stops the first press after a change of any age.
- Each search finds the words that it should, and none is taken for unsaved text.

### Mail
- The right people get each mail, with the right things in it, in the right order. The same stories move engineers to support and back, hold the mail up and let Mondays pass, and compare each mail with src/mail_model.tests.
- Mail is tried for three days, through outages, refusals and crashes, and one person's holds up nobody else's. Each is written again just before its last line goes to the relay, and is abandoned for a fresh try if that differs.
- Missed Mondays make one mail, and each Monday has one after the clock has been wrong. src/mondays.tests sets it ahead and behind, by minutes or years, with restarts.

### People and privacy
- People can be invited, sign in and reset their passwords, and nobody gets in uninvited.
- Visitors and people who have left are refused, and so is support outside their page. That test finds each route by itself, so it covers new ones.
- No mutation copies a secret to support. src/access.tests varies every text that they may not read, including a notice's earlier versions, on measures of each standing, and adds a measure that shoppers don't notice.
- Disabling or demoting a lead cancels their unused invitations, and no others. src/staffing.tests compares generated stories with a model. Every save also checks that no unused invitation's recorded sender has stopped being a lead.
- Names and wordings match when they differ only in case, spacing or invisible characters, and not otherwise. The characters that a name can't have are those in Unicode's lists. The proofs and the code share src/reading.stet for this.

## Finding your way
- src/ is the server. Start with rows.stet for the data, steps.stet and folds.stet for a measure's life, and access.stet for who may do what. rules/ has the rules for saved data, with a file for each subject. notices.stet has what support may know, and in_effect.stet follows folds to find what's still off. For the board's mail, outbox.stet has whom to tell and the sending, letters.stet what's listed, wording.stet the words and mondays.stet the schedule. After changing a saved type, run `stet accept`.
- site/src/ is the page, with a file for each screen. share/ has what both sides use.
- src/helpers.tests has what the tests share, from signing in to folding a measure. src/sample.tests makes a lifelike board, for tests and screenshots.

The page uses Stet's look, data tables, combobox, dialogs, menus, toasts and tooltips. The board and People are lists and not data tables, since the board's order is the point and mustn't be re-sorted, and People is a handful of names. The board isn't sortable by dragging for the same reason. A new owner is picked from a plain select and not the combobox, since the team is a handful of names too. There are no shortcuts or tabs, since each screen has few actions and an address of its own. An edit's changes don't use diff_view, which merges two versions or cuts them into a file's lines, since each has to be read and copied whole. Stet has no part for charts, so the timeline is drawn by hand.

## Putting it online
Stet's pages are experimental.

For a hosting service, run `stet release --verify --target x86_64-linux-gnu` and then `stet deploy docker`, which adds a Dockerfile and out/backup. Ship everything in out/, and give it these settings. `stet doc DEPLOY BACKUPS` has the rest.
- HOST=0.0.0.0 serves other machines, and PORT is 8080 by default. HOSTS lists the names that people call it by, separated by commas, such as notes.example.com or a router's nas.lan or nas.fritz.box. The server refuses any other, apart from an address or a local name such as localhost.
- STET_BEHIND_PROXY=https says that a proxy in front of it handles TLS. With no proxy, as on a local network, set it to `none`. Passwords and cookies then travel unencrypted.
- DATA is the folder that it saves in, which has to be on a disk that lasts. After the first start, set DATA_THERE=1, so that it won't start empty if that disk is missing. Back it up with `out/backup --from FOLDER --to NEW_FOLDER`, and never with cp.
- ADMIN_EMAIL and ADMIN_PASSWORD add a lead. The password needs at least 8 characters, so choose a long one of your own. Use an address that's yours, since its mail can reset the password. If no lead can sign in, a new address adds another.
- SMTP is the mail relay's HOST:PORT, and SMTP_LOGIN is user:password@HOST if it needs a login. MAIL_FROM is the sender's address, and SITE_URL is where a mail's links lead. Nobody can be invited until mail can be sent. Mail about the board waits until these are set. One that fails is tried 500 times, which takes over three days, and is then given up with an error in the log.

### Upgrading
**Take a backup first.** Once a release with owners has started, an earlier one won't start on its data. Likewise, once a measure has been folded, a release from before folds won't start.
- Measures that were saved before there were owners belong to their recorders. That upgrade mails nobody, and the first Monday mail goes at the next Monday 09:00 UTC.
- Invitations that were sent before the app recorded their senders stay good for their week, even if the sender is disabled or demoted. So if a lead leaves soon after that upgrade, cancel theirs by hand on People. Sending one again makes it the sender's.
- Edits from before the history kept both versions read only "edited it".
- Names that were saved before the present checks stay as they are, so look on People for any that pass for someone else's.
