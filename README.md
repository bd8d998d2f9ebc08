# Still Switched Off

A checkout team's board of temporary workarounds. Engineers record each measure that they take in an incident, and link it to the problems that need it. Once those have all been closed, the board ranks it by the days that it has lingered, until an engineer confirms putting it back or the lead accepts it as permanent. Support has a page of what shoppers can't do, and what to tell them. NOTES.md has the rules.

    ADMIN_EMAIL=you@example.com ADMIN_PASSWORD=… stet run --watch

Open http://127.0.0.1:8081, and sign in with those as the lead. Invite the others from People. `stet run` prints their mail, and needs Node 22.15 or later. A lead can demote or disable any other lead.

## What's proved
`stet prove` shows that no mutation can break these, which are in src/rules.stet:
- Only a lead makes a measure permanent, or changes one that is. Only a lead withdraws someone else's measure. Support changes nothing on the board.
- A measure isn't marked ready, put back or made permanent while one of its problems is open, and one that's marked ready never has an open problem.
- A measure is marked ready before it's put back.
- No problem is closed at a time that hasn't come.
- No problem or measure is deleted. Each change to one adds to its history, under the account that made it, and no entry is ever changed or removed.

It also proves these, of the functions that work them out. That the queries and screens use them rightly is only tested.
- A measure is left over exactly when it's on the board and all of its problems are closed, and it has been since the last of those closings.
- Its days are the whole days since then, and the ranking has each left-over measure once, longest first.
- The table of steps lets any engineer mark a left-over measure ready and put it back, and lets a lead make it permanent, or return any measure to the board.
- Each measure that's in place or permanent, and has a notice for support, yields that notice, and never as one that's back on.

That a measure has at least one problem, and that its problems exist, is checked on every save.

## What's only tested
- Who may read what. The tables are private to the `state` module, and reading a row takes an `Engineer`, which support can't get. Tests call each route as support, and check that changing a measure's title, its undo steps or its problem's title changes nothing that support is sent.
- All that the page shows, the wording of refusals and of history, and accounts.
- Screens that are out of date, people acting at once, lost replies and crashes. src/story.tests also compares the server with a plain model on generated stories.

Run them with `stet test --thorough --scripts`. The app can't see the store itself, so it takes an engineer's word that something was put back.

## Finding your way
- src/ is the server. Start with rows.stet for the data, steps.stet for a measure's life, rules.stet, and access.stet. After changing a saved type, run `stet accept`.
- site/src/ is the page, with a file for each screen. share/ has what both sides use.
- src/sample.tests makes a lifelike board, for tests and screenshots.

The page uses Stet's look, data tables, combobox, dialogs, menus, toasts and tooltips. The board and People are lists and not data tables, since the board's order is the point and mustn't be re-sorted, and People is a handful of names. The board isn't sortable by dragging for the same reason. There are no shortcuts or tabs, since each screen has few actions and an address of its own. Stet has no part for charts, so the timeline is drawn by hand.

## Putting it online
Stet's pages are experimental.

For a hosting service, run `stet release --verify --target x86_64-linux-gnu` and then `stet deploy docker`, which adds a Dockerfile and out/backup. Ship everything in out/, and give it these settings. `stet doc DEPLOY BACKUPS` has the rest.
- HOST=0.0.0.0 serves other machines, and PORT is 8080 by default. HOSTS lists the names that people call it by, separated by commas, such as notes.example.com or a router's nas.lan or nas.fritz.box. The server refuses any other, apart from an address or a local name such as localhost.
- STET_BEHIND_PROXY=https says that a proxy in front of it handles TLS. With no proxy, as on a local network, set it to `none`. Passwords and cookies then travel unencrypted.
- DATA is the folder that it saves in, which has to be on a disk that lasts. After the first start, set DATA_THERE=1, so that it won't start empty if that disk is missing. Back it up with `out/backup --from FOLDER --to NEW_FOLDER`, and never with cp.
- ADMIN_EMAIL and ADMIN_PASSWORD add a lead. Use an address that's yours, since its mail can reset the password. If no lead can sign in, a new address adds another.
- SMTP is the mail relay's HOST:PORT, and SMTP_LOGIN is user:password@HOST if it needs a login. MAIL_FROM is the sender's address, and SITE_URL is where a mail's links lead. Nobody can be invited until mail can be sent.
