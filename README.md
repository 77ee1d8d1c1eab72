# Vouched For Without Gaps

A board of a company's continuing contract promises, such as keeping a site insured. An administrator gives each promise its owners, for spans of dates, and can hand all of one person's promises to another at once. Owners check in by saying that it was kept, broken or unknown over days that they held. The app joins those statements into one timeline for each promise, and lists every gap with who owned it then, including the days when nobody did. A promise can have a weekly, monthly or quarterly rhythm, which gives its gaps deadlines, and the app mails the owners who are behind. Days that were vouched for before a promise was reworded are marked, and a company history shows administrators every deletion, every change of term that took away past days, and every invitation and change of role, name or time zone.

    ADMIN_EMAIL=you@example.com ADMIN_PASSWORD=a-long-password stet run --watch

Open http://127.0.0.1:8081 and sign in. Set the time zone in Settings, add a promise, and invite its owners from People. Until mail is set up, the server prints each invitation and reminder instead of sending it. That command and `stet test` need Node 22.15 or later, and `stet test --scripts` needs Python 3 too.

Any administrator can demote or sign out any other. Invitees whom that one last made administrators then become owners. That doesn't reach people who have already accepted, or invitations from before the company history recorded who sent them, so check those on People. For a removal that an earlier release made, it happens at start-up, unless the administrator had only been marked as having left and has been let back in, which left no record.

Names that only look alike count as different, so "Ann" with a Cyrillic A or an invisible character is free beside "Ann", and so is "Ann (left)". NOTES.md has the rules, and the questions that the brief leaves open.

## What's proved
`stet prove` shows these for every change that the server can make. Each is also checked on every save.
- A statement is saved under the account that made it, only for days before today, and only for days on which they held the promise. The name that's shown for an account, and the time zone that decides today, are whatever an administrator last set.
- A statement is never edited or deleted, and it *stands* until it's withdrawn. It can be withdrawn once, by its author unless it reports a breach, or by an administrator who isn't its author.
- Nobody comes to have a standing "kept" on a day of a breach report that they withdrew from the same account.
- No edit takes from an owner a day that their standing statement covers, and a promise that has any statement is never deleted.
- Someone who is marked as having left is given no day that they didn't already hold. Nobody has two assignments to one day, and no change leaves an assignment with no day in force, unless it already had none.
- Only an administrator changes a promise, its rhythm, its owners or the time zone, renames someone, or marks them as having left. That only an administrator changes a role is only tested.
- Everyone stays on record, even once they've left, and no unknown time zone is saved.
- Each edit of a promise is saved in its history, which is never rewritten. That its screen lists them all is only tested.
- Nobody is given the name "Nobody", or a name that someone else has. Only a canceled invitation's name can be used again. Which spellings count as one name, or as one contract, is only tested.
- Every deletion, invitation, rename and change of time zone adds an entry to the company history, with who did it and when. No entry is edited or removed, or added for something that didn't just happen. The details of a deletion or an invitation are only tested.
- An edit that takes any past day from a promise's term adds such an entry too, and no other edit does. That it adds just one, and its count of those days and other details, are only tested.

It shows these about what the server sends, starting from the saved rows:
- A timeline has each day of a promise's term exactly once. A past day is broken if any standing statement says so, or else kept, or else unknown, or else a gap. Each stretch names exactly the people who held the promise on its days.
- Those statuses and owners don't depend on the rhythm or the grace. Each stretch counts a day as overdue exactly when it's a gap whose deadline has passed or that nobody can answer for, and has the right due days and earliest deadline.
- Yesterday is never overdue while someone can answer for it. On a weekly, monthly or quarterly promise, a gap that's over 121 days old is always overdue.
- The board's pages have that timeline for every promise that the user may see, once each, and for no other. Whatever the page or the search, its totals have the kept, broken, unknown and gap days of them all. What a search finds is only tested.
- A promise's screen has it too, with every statement about that promise and no others, even those that are outranked or withdrawn. It marks just those that were made under earlier words, meaning that the promise read differently then. It offers just the withdrawals that would be accepted. Showing when each was made, and who withdrew it and why, is only tested.
- Each stretch has the exact count of its days that are kept under earlier words. Where a kept stretch's count is 0, someone has vouched for each of its days under the present words. Adding up those counts, or the overdue ones, is only tested.
- Every past day that has no standing statement is on one of the pages of an administrator's list of gaps, with the name of everyone who owned it then, or "Nobody". Broken days, unknown days and days to come that need an owner are each on their own list, and every stretch that's listed is true, with its overdue days and earliest deadline. What a search, a filter or another order gives is only tested.
- The spreadsheet's rows have every past day of every promise, with the right dates, status, owners, count of days under earlier words and count of overdue days.
- Each promise on an owner's check-in screen lists as overdue just the overdue days that they held. That none of their promises is missing from that screen's pages is only tested.
- Every entry of the company history has its place on one of the pages that are offered, newest first. How it's worded is only tested.
- The list for handing over all of a person's promises has just those on which they hold a day from the first day on, once each, with their titles and exactly those days.
- An owner's board and check-in screen have no promise that isn't theirs. If they ask for one by its id, to view it, read its history, check in or withdraw, they get just the answer that they would if it didn't exist.
- Only an administrator is sent a deleted promise's history. Anyone else gets just the answer that they would if it had never existed.
- A saved statement is only read for an administrator, for someone who is assigned to its promise, to check the rules above, or to count an owner's gaps for a reminder.

And these about what it accepts and works out:
- A check-in is accepted whenever its days are all past and all held by its author, the description is the one that they read, they're under the limit of 400 in 24 hours, and it doesn't vouch for a day of a breach that they withdrew. It's saved with the dates, verdict and note that were sent. A withdrawal that the rules above allow is accepted too, from anyone who can see the promise.
- An assignment that's accepted gives its owner just those of its days that are in force, and changes nobody else's. Handing over one assignment gives each side its days, and leaves no day without an owner that had one. That it takes the later days from the old owner, and changes no third person's, is only tested.
- If handing over all of a person's promises is accepted, every day that they held from the first day on is the new owner's and no longer theirs, and they keep every earlier one. No day that had an owner is left without one, and no third person's days change. Each promise that changes has that saved in its history, under the administrator's account, and any other stays as it was.
- Such a handover is only accepted if the new owner is someone else who hasn't left, there's something to move, and the list that was confirmed has the same checksum as the list has now. That any change to the list changes its checksum is only tested, and so is that a valid handover is accepted.
- A change of role goes in the company history, with the old role and the new. That's proved of the code that changes a role, and it's only tested that every way to change one uses it.
- An automatic reminder is only queued, and only mailed, for someone who holds a day that's due or overdue. That everyone who should get one does, and when, is only tested.
- No reminder is queued for someone who is on record as reminded today. That queuing one puts it on record is only tested.
- A reminder is only mailed if no mail to that person is on record for today, and it's recorded first. That the record is only undone when the mail can safely be tried again is only tested. So a recorded reminder may never have arrived.
- "Vouched for" is 100% just when every past day that it counts is kept.

### Where the proofs stop
- They end at what a query returns, and at the spreadsheet's cells. Sending those, writing the file and drawing the page are only tested.
- They take today's date in the company's time zone as given. Working it out is only tested, as is giving it to the spreadsheet.
- They trust Stet's libraries to store rows, to give out ids in order (which is how a statement is matched with the words of its time), to say who is calling, and to keep everyone else from the calls that are marked as for administrators (`Staff`). That a handover's list is marked so is only tested.
- They say nothing of a request that runs out of memory or time, or that panics, as one would if a saved assignment named someone who isn't on record.
- They know accounts, and not people, so they don't stop an administrator who has two, though the company history shows who invited the second.
- The first list is about changes. Rows that an earlier release saved aren't checked again, so days that it gave to someone who had left stay theirs until an administrator takes them back. The same goes for names that it let people share, and a "kept" over a breach that its author withdrew.

## What's only tested
- That no other reply tells an owner about a promise that isn't theirs, by a count, an order or a refusal. src/access.tests plays a scene with and without such a promise, and compares all that they're sent. It doesn't compare how long a reply takes, and an owner's board took 0.05 ms longer beside 1,000 hidden promises.
- That valid changes to promises and owners are accepted, what changing dates or removing an owner saves, the days waiting for each owner, and that the gaps and the spreadsheet list no day twice. src/routes.tests compares these with a model that goes a day at a time.
- Counting statements toward the limit of 400, the other totals, the counts on the lists of gaps, the grouping and naming of contracts, the filters, who is on either side of days with no owner, how the history is worded, and joining days that are alike into as few stretches as possible.
- That only administrators see the company history. Outside src/state.stet the compiler lets only code that has a `Staff` read it, and src/access.tests compares what others are sent with and without an entry.
- That valid invitations and renames are accepted, which free name an administrator gets at start-up, what each refusal says, and that Escape asks before discarding a note.
- That earlier releases' data opens. test/before_demotions.py, test/before_rhythms.py and test/earlier_data.py each start on a folder that one saved.
- Which days the check-in screen gives as due, by when, or as not due yet, its order, the badge, and the numbers beside an owner and in their mail. src/reminders.tests compares a mail with that screen, and src/deadlines.tests compares the days and numbers with a model that goes a day at a time over four quarters, and checks that no rhythm splits a stretch.
- The daily round of reminders, through restarts, outages and changes of time zone.
- That handing over all of a person's promises keeps a last day that's past the term, mails nobody, and names the promise that stops it. It's all or nothing because it's one change to Stet's store, which src/handovers.tests tries with crashes and failing disks. src/routes.tests compares it with the model.
- That a removed administrator's invitees become owners. src/roles.tests compares that with a model, and races a removal with an invitation.
- Accounts, and that someone who is shut out is marked as having left.
- That no request breaks a rule's check or panics. The search for one can't set a password by a mailed link or join without an invitation, so those two have only their scenes.
- Screens that are out of date, two people acting at once, lost replies, crashes and failing disks.
- Size. test/large_board.py gives the built server 100 promises with 10,400 statements, and the board's query took about 20 ms when that was measured. test/long_notes.py gives it 290 MB of notes and a flood of check-ins, test/long_wording.py 300 promises with the longest wording, test/long_rota.py four years of daily assignments, test/long_history.py 5,000 renames, test/large_handover.py a handover of 1,500 promises with the longest words allowed, which took a quarter of a second, and test/large_round.py 300 owners of 1,500 promises, who were all reminded in under a second. slow/years_of_check_ins.py, which the gate doesn't run, has the 600 promises below, and opens each screen in Chromium.
- That people can open their account and sign out when their timelines can't be worked out.

## How large it can get
These were measured on eight cores, with weekly promises that each have three owners and five years of Monday-to-Friday check-ins. That's 260 statements and 260 gaps to a promise. Wording and notes make no difference to them.

| Promises | What happens |
|-|-|
| 600 | Each screen opens in under two seconds, and the spreadsheet's 26 MB take half a second. |
| Between 3,000 and 4,000 | The spreadsheet stops downloading, once the file would pass about 130 MB. Each row repeats its contract, title and owners, so long ones get there sooner. |
| Between 8,000 and 10,000 | The list of gaps stops opening, at over two million gaps. The board then takes five seconds. |
| 20,000 | The board and the check-in screen take over ten seconds. So does the daily round, which holds up other saves for that long and is then given up, so reminders stop. |

A screen or a file that's too large fails whole, and never leaves days out. People can still open their account and sign out. An open screen repeats most of its queries every two seconds, and with 600 promises each takes a third of a second of one core, so many open tabs slow each other down.

Two things grow with no limit. A promise's screen is sent all of that promise's notes, and stops opening at between 100 and 170 MB of them. And each version of a promise repeats all its assignments, so one that's assigned a day at a time takes about 200 MB of the server's memory after four years, and 1 GB after ten.

One change to the store can be up to 64 MiB, so a handover of more than about 1,800 promises with the longest words allowed is refused whole. One of 10,000 with short words took under a second.

## Reading the code
Start with src/records.stet for what's saved, src/state.stet for the rules, src/access.stet for who may see what, src/timeline.stet for how statements are joined, src/deadlines.stet for when a gap is late, src/dossiers.stet for how a request goes through the promises, src/handovers.stet for moving all of a person's promises, and src/rounds.stet for who is reminded. src/truth.stet says what each day has to show, and src/privacy.stet proves what a refusal keeps hidden. The other files in src/ export what the screens in site/src/ call, and share/ has what both sides use.

The page uses Stet's look, data table, pagination, dialogs, menus, tabs, toasts, tooltips, comboboxes, avatars and icons. It leaves these parts where they might seem to fit:
- extra/data_table is for rows to sort, search or choose from. What a handover confirms is a plain list, all of which moves.
- extra/zoomable enlarges a whole picture, where a timeline has to stretch only its dates and keep its rows and labels.
- widgets/range_slider isn't exact enough for dates that someone answers for, so those are typed.
- extra/diff_view shows formatted documents and files. The history has one short sentence for each change, and quotes the old words.

## Putting it online
Stet's pages are experimental.

For a hosting service, run `stet release --verify --target x86_64-linux-gnu` and then `stet deploy docker`, which adds a Dockerfile and out/backup. Ship everything in out/, and give it these settings. `stet doc DEPLOY BACKUPS` has the rest.
- HOST=0.0.0.0 serves other machines, and PORT is 8080 by default. HOSTS lists the names that people call it by, separated by commas, such as vouched.example.com or a router's nas.lan or nas.fritz.box. The server refuses any other, apart from an address or a local name such as localhost.
- STET_BEHIND_PROXY=https says that a proxy in front of it handles TLS. With no proxy, as on a local network, set it to `none`. Passwords and cookies then travel unencrypted.
- DATA is the folder that it saves in, which has to be on a disk that lasts. After the first start, set DATA_THERE=1, so that it won't start empty if that disk is missing. Back it up with `out/backup --from FOLDER --to NEW_FOLDER`, and never with cp. Once this release has run with mail set up, or saved a rhythm, an invitation or a term that lost past days, an earlier one won't start on that folder.
- ADMIN_EMAIL and ADMIN_PASSWORD add an administrator. Use an address that's yours, since its mail can reset the password. If no administrator can sign in, a new address adds another.
- SMTP is the mail relay's HOST:PORT, and SMTP_LOGIN is user:password@HOST if it needs a login. MAIL_FROM is the sender's address, and SITE_URL is where a mail's links lead. Mail to a non-ASCII address may never arrive. Reminders go out by themselves at 08:00 company time. One is lost, rather than repeated, if the server is killed while it's being sent.
