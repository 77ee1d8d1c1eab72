# Reviews

## 9 January 2027, at 7bf7165

### What was tried
- On the built server, 40 random promises and 480 handovers of all of a person's promises, against a separate model that goes a day at a time. It compared what was accepted, the handover's list, each day of the spreadsheet, the overdue and due days, and which promises each owner sees. They all agreed.
- Each handover from a visitor and from an owner, and each accepted one sent again. The server was also killed 16 times around a handover of 1,000 promises, and all or none had moved each time.
- Formulas, quotes and commas in names and titles, terms from the year 0, four years of daily assignments, an expired invitation, and ADMIN_EMAIL set to an owner's address or a leaver's.
- On the page, dialogs that were open during a reload, a demotion, a handover, midnight or the new owner's leaving, and the filters on the gaps.
- Size, with up to 400 promises and 41,600 statements, on the server and in Chromium.

### Bugs
**1. The spreadsheet can't be downloaded once promises with long wording have many stretches.**
- Input: 300 promises, each with 4,000 ASCII characters under "What the contract says". Each is in force for 104 weeks from Monday 6 January 2020, and its owner has said "kept" for each Monday to Friday, with no note. An administrator asks for /timelines.csv, which is "Download every timeline" on Gaps.
- Right answer: a file of about 5 MB, with 62,400 rows. The wording is within its limit, and isn't even in the file. With no wording, 400 such promises download in 0.1 s. README.md names two things that grow until they fail, and this is neither.
- What it did: 507, "this needs more than a request's memory limit of 268435456 bytes: ask for less at a time". There's no way to ask for less, and the board and the gaps still open. It worked with 250 promises. With 4,000 Chinese characters it fails by 150, and with 4,000 emoji by 100, which is test/large_board.py's 10,400 statements.

### For the owner to decide
Each of these follows the notes or a ticket, but could hurt someone. All were seen.
1. **Renewing a promise can give it back to someone whose promises were all handed over.** After the ticket's case 1, extend Permit to 31 December. Ann holds it for the rest of the year, with no warning, and it isn't under "Needs an owner". The notes only stop that if she's marked as having left, and not if she has changed jobs.
2. **A deputy can't take over** (open question 1). If Bo shares Insurance with Ann, handing her promises to him is refused whole, with "Bo already owns this for 15 Mar 2027 onward."
3. **A postponed promise stops a whole handover** (open question 2). Audit and Ann's assignment start on 10 March, and Audit is then put off to 1 April. A handover from 1 April is refused. Here and in 2, the list first says that the promise will move, and a refusal names only one promise at a time.
4. **The days of someone whose invitation was canceled can't all be handed over** (open question 3). Even "Hand over…" on the promise refuses their first day, so each promise takes a new assignment and a removal. Correcting a mistyped address leads to this.
5. **A reminder that the mail relay refuses outright still shows as "Reminded today".** After a 550, no mail arrives and it isn't tried again, and the screen doesn't say so.
6. **An administrator can vouch for a day before it's over.** At 11:00 UTC on 1 March, one moved the company to Pacific/Kiritimati, said that 1 March was kept, and moved it back. The next day it counted as kept.
7. **An administrator with a second account can turn a breach into "kept".** They withdraw the report, invite another address, assign it those days and vouch from it. The withdrawn report stays on the promise's screen.
8. **Names that look alike are accepted:** "Ann" with a Cyrillic A or a zero-width space, "Ann (left)", and "Nobody" with a zero-width space.
9. **The sizes that README.md warns of are real.** A promise's screen stopped opening at 128 MB of notes, which can't be removed. A handover of 2,000 promises with the longest words was refused whole, by a message about `max_change_bytes` that doesn't say what to do. Also, an owner's check-in screen took 4 s to draw with 10,400 gaps, and 18 s with 41,600.
