# Still Switched Off

A checkout team's board of temporary workarounds. Engineers record each measure that they take in an incident, and link it to the problems that need it. Once those have all been closed, the board ranks it by the days that it has lingered, until an engineer confirms putting it back or the lead accepts it as permanent. A measure that was recorded twice can be folded into the other record. Each measure has an owner, who is mailed when it's left over or needed again, and each Monday. Support has a page of what shoppers can't do, and what to tell them. NOTES.md has the rules.

    ADMIN_EMAIL=you@example.com ADMIN_PASSWORD=… stet run --watch

Open http://127.0.0.1:8081, and sign in with those as the lead. Invite the others from People. `stet run` prints their mail, and needs Node 22.15 or later. A lead can demote or disable any other lead, which cancels that lead's unused invitations.

Invitations that were sent before the app recorded their senders are left alone, and stay good for their week. So if a lead leaves soon after this upgrade, cancel theirs by hand on People. Sending one again makes it the sender's. Likewise, edits from before the history kept both versions read only "edited it".

Measures that were saved before there were owners belong to their recorders. The upgrade mails nobody, and the first Monday mail goes at the next Monday 09:00 UTC. **Take a backup first,** since once this release has started, an earlier one won't start on its data. Likewise, once a measure has been folded, a release from before folds won't start.

## What's proved
`stet prove` shows all of these. It takes Stet's store and sign-in on trust, and says nothing of a call that panics.

**No mutation can break these,** including one that's added later (src/rules.stet). Each is also checked on every save.
- Only a lead makes a measure permanent, changes one that is, withdraws someone else's, or sets someone else's name. Support changes nothing on the board.
- A left-over measure, marked ready or not, leaves the board only by being put back, or by a lead's decision.
- Nobody is given a name that matches someone else's. Which texts match is only tested.
- A problem or a measure is recorded in one's own name, and its recorder never changes. Each new link and each decision is in one's own name too.
- A measure isn't marked ready, put back or made permanent while one of its problems is open, and one that's marked ready never has an open problem.
- A measure is marked ready before it's put back. Making it permanent, or withdrawing it other than by a fold, takes a reason.
- A measure has at least one problem, and only loses one by an unlinking that its history shows. Its links are fixed once it has left the board, and a new link is to a problem that exists.
- Only a lead, or whoever linked it, takes an open problem off a measure. Whose link it is only changes by unlinking it and linking it again.
- A measure's status only changes by a step or a fold that its history shows, or when a ready mark is taken off.
- No problem is closed at a time that hasn't come, or before it began. A closing's time only changes by reopening the problem and closing it again, and the history shows both.
- A measure's start isn't moved to after it was put back, withdrawn or made permanent.
- No problem or measure is deleted. Each change to one adds to its history, with the account that made it and the time, and no entry is ever changed or removed.
- An edit's entry holds all that was written on the problem or measure, before and after.
- A measure's owner starts as its recorder. It only changes on the board, by a handover whose entry names the old and new owners, and which changes nothing else about the measure. The new owner is active at that time.
- A fold happens whole. It takes two different measures that are on the board, withdraws the extra, and is in both histories. The kept one stays on the board with every problem that either had, and its earlier links, its owner and all that's written on it are unchanged.
- A fold doesn't withdraw a measure that's marked ready, or one that has a notice if the kept one has none. The limits above on who withdraws a measure hold for a fold too.
- The time of the next Monday mail is never removed, or set more than a week ahead. That it's a Monday at 09:00 UTC, and that the mail then goes, is only tested.

These are about changes. Of rows that another release saved, a start only checks that their problems exist and that no ready measure has an open one.

**What the board is sent** (`board.current`):
- Its left-over list has exactly the measures that are in place with all their problems closed, each once. The others that are in place are listed as still needed.
- A left-over measure's days are the whole days since its last closing, and the longest comes first. A measure's own page is sent the same days.
- Each measure comes with its owner's id. Their name, "No owner" and "Mine" are only tested.
- An engineer isn't refused the board, as long as the measures' problems exist.

**What support is sent** (`shoppers.limits`):
- Every measure that has a notice and is in place or permanent, however old, with the wording and advice that were written for it.
- Something is listed as back on exactly when it was put back in the last week, and no measure whose wording matches is in place or permanent.
- What's back on comes with the last to be put back first, and the other lists with the last taken first.
- Nothing else about the board. Take two boards that agree on what support may know, which is `known_to_support` in src/notices.stet. Each query of the board gives support the same reply or refusal on both, and each mutation the same refusal. This covers only the exports that src/privacy.stet lists. It says nothing of timing, or of a mutation that copies a secret into a notice. Support's open page may also be able to tell when something was saved.

**What a mail about the board is written from** (`wording.write` and `letters.sections`):
- One is only written for someone who is active, and to their own address.
- What it lists as left over is left over, with the right days. What it lists under Stop, or for an old problem, is still needed, and what it lists as yours now is the reader's.
- A Monday mail that's written for a left-over measure's owner lists that measure, and so does each active lead's if the owner isn't active.

These are about the board and the accounts that the writing is given. Whom a mail is queued for, its words, and that it's still true when the relay takes it are only tested.

**The changes that are worked out for an edit's entry** (`edits.changes_in`):
- They list no field that stayed the same, and leave nothing out: two different versions never give the same changes. That each is under the right name, and reaches the page, is only tested.

**Linking and deciding:**
- If recording or linking a measure is accepted, the measure has every existing problem that the page sent.
- A step, a closing or a reopening is refused if its record has changed since the version that the page sends. A step or a closing that's accepted saves the status or the time that was asked for.
- A handover is refused if its measure has changed since the version that the page sends. After one that's accepted, the owner is whoever was named.
- A fold is refused if either measure has changed since the version that the page sends. One that's accepted folds the measure that was named into the one that was picked. If either was still needed, the kept one then is, and isn't marked ready.
- The table of steps lets any engineer mark a left-over measure ready and put it back, and lets a lead make it permanent, or return any measure to the board. It lets a lead withdraw any measure on the board, and a recorder their own while it's needed.

## What's only tested
- That a valid change is accepted, including an edit that leaves a measure's start alone. src/story.tests plays generated stories of two engineers, the lead and support, who close, reopen, link, unlink, edit, decide, hand over, fold and add notes, from fresh screens and old ones. It compares each answer, the board and support's lists with the plain model in src/model.tests.
- Who gets which mail, and what's in it, in what order. The same stories move engineers to support and back, hold the mail up and let Mondays pass, and compare each mail with src/mail_model.tests.
- That mail is tried for three days, through outages, refusals and crashes, and that one person's holds up nobody else's. Each is written again just before its last line goes to the relay, and is abandoned for a fresh try if that differs.
- That missed Mondays make one mail, and that a store from the last release opens (src/upgrade.tests).
- That disabling or demoting a lead cancels their unused invitations, and no others. src/staffing.tests compares generated stories with a model. Every save also checks that no unused invitation's recorded sender has stopped being a lead.
- That no mutation copies a secret to support. src/access.tests varies every text that they may not read, including a notice's earlier versions, on measures of each standing, and adds a measure that shoppers don't notice.
- That visitors and people who have left are refused, and support too outside their page. That test finds each route by itself, so it covers new ones.
- The days in the Measures table and on a problem's page, and unlinking or editing from an out-of-date screen.
- That names and wordings match when they differ only in case, spacing or invisible characters, and not otherwise. The proofs and the code share src/reading.stet for this.
- That a fold brings the kept measure no other problems, and that a folded measure's page links to the kept one.
- That a newly named problem is linked, that the page sends the problems and the version that it showed, and that a search finds what's shown.
- The problems, buttons and wording for shoppers that are sent with each measure on the board.
- All that the page shows, the wording of refusals and of history, and accounts and invitations.
- People acting at once, lost replies and crashes.

Run them with `stet test --thorough --scripts`, which needs Chromium. The app can't see the store itself, so it takes an engineer's word that something was put back.

## Finding your way
- src/ is the server. Start with rows.stet for the data, steps.stet and folds.stet for a measure's life, rules.stet, and access.stet. For the board's mail, outbox.stet has whom to tell and the sending, letters.stet what's listed, wording.stet the words and mondays.stet the schedule. After changing a saved type, run `stet accept`.
- site/src/ is the page, with a file for each screen. share/ has what both sides use.
- src/sample.tests makes a lifelike board, for tests and screenshots.

The page uses Stet's look, data tables, combobox, dialogs, menus, toasts and tooltips. The board and People are lists and not data tables, since the board's order is the point and mustn't be re-sorted, and People is a handful of names. The board isn't sortable by dragging for the same reason. A new owner is picked from a plain select and not the combobox, since the team is a handful of names too. There are no shortcuts or tabs, since each screen has few actions and an address of its own. An edit's changes don't use diff_view, which merges two versions or cuts them into a file's lines, since each has to be read and copied whole. Stet has no part for charts, so the timeline is drawn by hand.

## Putting it online
Stet's pages are experimental.

For a hosting service, run `stet release --verify --target x86_64-linux-gnu` and then `stet deploy docker`, which adds a Dockerfile and out/backup. Ship everything in out/, and give it these settings. `stet doc DEPLOY BACKUPS` has the rest.
- HOST=0.0.0.0 serves other machines, and PORT is 8080 by default. HOSTS lists the names that people call it by, separated by commas, such as notes.example.com or a router's nas.lan or nas.fritz.box. The server refuses any other, apart from an address or a local name such as localhost.
- STET_BEHIND_PROXY=https says that a proxy in front of it handles TLS. With no proxy, as on a local network, set it to `none`. Passwords and cookies then travel unencrypted.
- DATA is the folder that it saves in, which has to be on a disk that lasts. After the first start, set DATA_THERE=1, so that it won't start empty if that disk is missing. Back it up with `out/backup --from FOLDER --to NEW_FOLDER`, and never with cp.
- ADMIN_EMAIL and ADMIN_PASSWORD add a lead. Use an address that's yours, since its mail can reset the password. If no lead can sign in, a new address adds another.
- SMTP is the mail relay's HOST:PORT, and SMTP_LOGIN is user:password@HOST if it needs a login. MAIL_FROM is the sender's address, and SITE_URL is where a mail's links lead. Nobody can be invited until mail can be sent. Mail about the board waits until these are set. One that fails is tried 500 times, which takes over three days, and is then given up with an error in the log.
