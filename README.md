# Vouched For Without Gaps

A board of a company's continuing contract promises, such as keeping a site insured. An administrator gives each promise its owners, for spans of dates. Owners check in by saying that it was kept, broken or unknown over days that they held. The app joins those statements into one timeline for each promise, and lists every gap with who owned it then, including the days when nobody did.

    ADMIN_EMAIL=you@example.com ADMIN_PASSWORD=a-long-password stet run --watch

Open http://127.0.0.1:8081 and sign in. Set the time zone in Settings, add a promise, and invite its owners from People. Until mail is set up, the server prints each invitation and reminder instead of sending it. That command and `stet test` need Node 22.15 or later, and `stet test --scripts` needs Python 3 too.

Any administrator can demote or sign out any other. NOTES.md has the rules, and the questions that the brief leaves open.

## What's proved
`stet prove` shows these for every change that the server can make. Each is also checked on every save.
- A statement is made in its author's own name, only for days before today, and only for days on which they held the promise. Working out today's date in the company's time zone is only tested.
- A statement is never edited or deleted. It can be withdrawn once, by its author unless it reports a breach, or by an administrator who isn't its author.
- No edit takes from an owner a day that their standing statement covers, and a promise that has any statement is never deleted.
- Only an administrator changes a promise, its owners or the time zone. Each edit of a promise is added to its history, which is never rewritten.

It shows these about the functions that decide:
- A timeline has each past day of a promise's term exactly once. A day is broken if any standing statement says so, or else kept, or else unknown, or else a gap. Each stretch has exactly the people who held the promise on its days.
- The check of a statement's dates accepts every period whose days are all past and all held by its author.
- Apart from the rules above, only two functions can look inside a saved statement. They answer only an administrator, or someone who is assigned to its promise.

## What's only tested
- Everything after the timeline: its labels and names, the totals, the lists of gaps and of waiting days, the spreadsheet and all that the page draws. So is joining days that are alike into as few stretches as possible.
- That what's saved is what was typed, that a handover leaves no day between two owners, and how the history is worded.
- That no reply tells an owner about a promise that isn't theirs.
- Accounts and reminders. That only an administrator changes people is also checked on every save.
- Screens that are out of date, two people acting at once, lost replies, crashes and failing disks.
- Size. test/large_board.py gives the built server 100 promises with 10,400 statements, and the board's query took about 40 ms when that was measured. An open screen repeats its queries every two seconds.

## Reading the code
Start with src/records.stet for what's saved, src/state.stet for the rules, src/access.stet for who may see what, and src/timeline.stet for how statements are joined. The other files in src/ export what the screens in site/src/ call, and share/ has what both sides use.

The page uses Stet's look, data table, dialogs, menus, tabs, toasts, tooltips, comboboxes, avatars and icons. It leaves three parts that might seem to fit:
- extra/zoomable enlarges a whole picture, where a timeline has to stretch only its dates and keep its rows and labels.
- widgets/range_slider isn't exact enough for dates that someone answers for, so those are typed.
- extra/diff_view shows formatted documents and files. The history has one short sentence for each change, and quotes the old words.

## Putting it online
Stet's pages are experimental.

For a hosting service, run `stet release --verify --target x86_64-linux-gnu` and then `stet deploy docker`, which adds a Dockerfile and out/backup. Ship everything in out/, and give it these settings. `stet doc DEPLOY BACKUPS` has the rest.
- HOST=0.0.0.0 serves other machines, and PORT is 8080 by default. HOSTS lists the names that people call it by, separated by commas, such as vouched.example.com or a router's nas.lan or nas.fritz.box. The server refuses any other, apart from an address or a local name such as localhost.
- STET_BEHIND_PROXY=https says that a proxy in front of it handles TLS. With no proxy, as on a local network, set it to `none`. Passwords and cookies then travel unencrypted.
- DATA is the folder that it saves in, which has to be on a disk that lasts. After the first start, set DATA_THERE=1, so that it won't start empty if that disk is missing. Back it up with `out/backup --from FOLDER --to NEW_FOLDER`, and never with cp.
- ADMIN_EMAIL and ADMIN_PASSWORD add an administrator. Use an address that's yours, since its mail can reset the password. If no administrator can sign in, a new address adds another.
- SMTP is the mail relay's HOST:PORT, and SMTP_LOGIN is user:password@HOST if it needs a login. MAIL_FROM is the sender's address, and SITE_URL is where a mail's links lead.
