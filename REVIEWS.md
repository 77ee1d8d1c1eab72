# Reviews

## 9 January 2027, at 7bf7165

### What was tried
- On the built server, 40 random promises and 480 handovers of all of a person's promises, against a separate model that goes a day at a time. It compared what was accepted, the handover's list, each day of the spreadsheet, the overdue and due days, and which promises each owner sees. They all agreed.
- Each handover from a visitor and from an owner, and each accepted one sent again. The server was also killed 16 times around a handover of 1,000 promises, and all or none had moved each time.
- Formulas, quotes and commas in names and titles, terms from the year 0, four years of daily assignments, an expired invitation, and ADMIN_EMAIL set to an owner's address or a leaver's.
- On the page, dialogs that were open during a reload, a demotion, a handover, midnight or the new owner's leaving, and the filters on the gaps.
- Size, with up to 400 promises and 41,600 statements, on the server and in Chromium.

### Bugs
**1. The spreadsheet can't be downloaded once promises with long wording have many stretches.**
- Input: 300 promises, each with 4,000 ASCII characters under "What the contract says". Each is in force for 104 weeks from Monday 6 January 2020, and its owner has said "kept" for each Monday to Friday, with no note. An administrator asks for /timelines.csv, which is "Download every timeline" on Gaps.
- Right answer: a file of about 5 MB, with 62,400 rows. The wording is within its limit, and isn't even in the file. With no wording, 400 such promises download in 0.1 s. README.md names two things that grow until they fail, and this is neither.
- What it did: 507, "this needs more than a request's memory limit of 268435456 bytes: ask for less at a time". There's no way to ask for less, and the board and the gaps still open. It worked with 250 promises. With 4,000 Chinese characters it fails by 150, and with 4,000 emoji by 100, which is test/large_board.py's 10,400 statements.

### For the owner to decide
Each of these follows the notes or a ticket, but could hurt someone. All were seen.
1. **Renewing a promise can give it back to someone whose promises were all handed over.** After the ticket's case 1, extend Permit to 31 December. Ann holds it for the rest of the year, with no warning, and it isn't under "Needs an owner". The notes only stop that if she's marked as having left, and not if she has changed jobs.
2. **A deputy can't take over** (open question 1). If Bo shares Insurance with Ann, handing her promises to him is refused whole, with "Bo already owns this for 15 Mar 2027 onward."
3. **A postponed promise stops a whole handover** (open question 2). Audit and Ann's assignment start on 10 March, and Audit is then put off to 1 April. A handover from 1 April is refused. Here and in 2, the list first says that the promise will move, and a refusal names only one promise at a time.
4. **The days of someone whose invitation was canceled can't all be handed over** (open question 3). Even "Hand over…" on the promise refuses their first day, so each promise takes a new assignment and a removal. Correcting a mistyped address leads to this.
5. **A reminder that the mail relay refuses outright still shows as "Reminded today".** After a 550, no mail arrives and it isn't tried again, and the screen doesn't say so.
6. **An administrator can vouch for a day before it's over.** At 11:00 UTC on 1 March, one moved the company to Pacific/Kiritimati, said that 1 March was kept, and moved it back. The next day it counted as kept.
7. **An administrator with a second account can turn a breach into "kept".** They withdraw the report, invite another address, assign it those days and vouch from it. The withdrawn report stays on the promise's screen.
8. **Names that look alike are accepted:** "Ann" with a Cyrillic A or a zero-width space, "Ann (left)", and "Nobody" with a zero-width space.
9. **The sizes that README.md warns of are real.** A promise's screen stopped opening at 128 MB of notes, which can't be removed. A handover of 2,000 promises with the longest words was refused whole, by a message about `max_change_bytes` that doesn't say what to do. Also, an owner's check-in screen took 4 s to draw with 10,400 gaps, and 18 s with 41,600.

## 9 January 2027, second review, at 5ff3b90
No code has changed since the review above, so its bug and its questions are still open.

### What was tried
All of it was on the built server, and the page was driven by keys and clicks in Chromium.
- A round of 30 reminders through an SMTP relay that deferred, refused, hung or dropped the connection, and a restart during a round. Nobody was mailed twice, no bad address held up the rest, and deferred mail went out five minutes later.
- Random data saved by three earlier releases (8ca7e38, 8548457 and a02cf1d), each killed and then replaced by this one. Timelines, statements, histories and people were kept.
- A store that was cut short, damaged, missing a file, reached through a link or opened by two servers. It lost nothing without saying so.
- Two administrators removing each other at once, odd addresses, and the links of people who had left or were invited again.
- Dates that don't exist or are half typed, an owner or time zone that's typed but not chosen, double clicks, Back, a check-in whose card moves while it's open, a session that ends or changes hands, and filters on names with punctuation.
- Size, with up to 1,500 promises and 390,000 statements.
- Not tried: backups, since `stet deploy docker` needs a tool that wasn't installed.

### Bugs
**1. Years of ordinary check-ins stop the board from opening, and then every screen of an owner.**
- Input: 400 weekly promises with short titles and no wording, in force from Monday 10 January 2022. Ann, Bo and Cy all hold each one throughout. On each, one of them has said "kept" for Monday to Friday of each of 260 weeks, with no note. An administrator or an owner opens the board.
- Right answer: the board, and every other screen. The ticket's case 7 has more promises than this, and the check-ins are the shape of test/large_board.py's. README.md names two things that grow until they fail, and this is neither. Unlike the bug above, it needs no long text.
- What it did: board/get and /timelines.csv gave 507, "this needs more than a request's memory limit". They worked with 300 promises. With 500, Ann's list for the check-in screen (duties/worklist) failed too. With 600, each screen that Ann opened, even "Your account", had only "Something went wrong." and a link to the board, with no header and no way to check in or sign out.
- With one owner for each promise, the administrator's board and the spreadsheet worked with 700 promises and failed with 750, and the gaps failed by 1,000.
- A restart, a search and "90 days" didn't help. A promise that has statements can't be deleted, and "Add a promise" is only on the board.

### For the owner to decide
All were seen, and none breaks a rule in the notes.
1. **An administrator's invitations outlast their removal.** Dee invites another address as an administrator, and is then marked as having left. The link still works, and that account is an administrator. The invitation is in the company history, but nothing points to it when she's removed.
2. **Shortening a term erases gaps, and only that promise's history shows it.** An administrator who had 70 days of gaps on their own promise moved its first day past them. The spreadsheet then had one row for it, "Kept", and the company history had no entry, as it would for a deletion.
3. **A reminder about a promise with no rhythm says "You have 0 days overdue and 0 due."** That went to an owner with 100 days to answer for, and it gives no other number. Every promise from before there were rhythms is like this.
4. **A change of time zone redates old statements.** One that was made on 9 January in UTC, for days up to the 8th, read "on 8 Jan 2027" after a move to Los Angeles. It then looks as if its author vouched for a day that wasn't over.
