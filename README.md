# Vouched For Without Gaps

This web app shows a company which days of its contract promises, such as keeping a site insured, nobody has vouched for.

An administrator gives each promise its owners, each for a span of dates. Owners check in by stating that it was kept, broken or unknown on days that they held it. The app joins those statements into one timeline, and lists every *gap*, which is a run of past days with no statement, beside who owned it then. It also reminds owners who are behind, and gives auditors a spreadsheet.

## Try it
You need Stet, and Node 22.15 or later. Start the server from this folder:

    ADMIN_EMAIL=you@example.com ADMIN_PASSWORD=a-long-password stet run

1. Once it says that it's listening, open http://127.0.0.1:8080 and sign in with that address and password.
2. On **People**, choose **Invite someone**, and invite Ann at ann@example.com. Then invite Bo at bo@example.com.
3. On **Board**, choose **Add a promise**. Add "Keep the site insured" to the contract "Depot lease", from 1 to 31 January 2026.
4. On the screen that opens, choose **Assign an owner**, and give Ann 1 to 15 January 2026. Then give Bo 17 to 31 January 2026.
5. Open **Gaps**. Its second row is the day that fell between them.

| Dates | Days | Status | Owner then |
|-|-|-|-|
| 1–15 Jan 2026 | 15 | Gap: no statement | Ann |
| 16 Jan 2026 | 1 | Gap: no owner | Nobody (After Ann, before Bo) |
| 17–31 Jan 2026 | 15 | Gap: no statement | Bo |

Until mail is set up, the server prints each invitation instead of sending it. To close Ann's gap, open her link, choose a password, sign in as her and go to **Check in**. Before real use, set the company's time zone in **Settings**.

## What's proved
`stet prove` shows that these hold for every input. A statement *stands* until it's withdrawn.

**What gets saved**
- People speak only from their own account, and only for past days on which they held the promise.
- A statement is never edited or deleted. It can be withdrawn once, by its author unless it reports a breach, or by another person who is an administrator. Nobody comes to have a standing "kept" on a day of a breach that they withdrew.
- No edit takes a day from an owner whose standing statement covers it, and a promise that has statements is never deleted.
- Nobody has two assignments to one day, no change strands an assignment outside the promise's term, and someone who has left is given no more days.
- Only an administrator changes a promise, its owners or the time zone, renames someone, or marks them as having left. Nobody is given the name "Nobody", or a name that's in use.
- Each edit of a promise stays in its history. Each deletion, invitation, rename, change of time zone and loss of past days from a term stays in the company history, with who did it and when.
- A check-in that follows the rules is accepted, and saved as it was sent. A withdrawal that follows them is accepted too.
- No handover leaves a day without an owner that had one. A whole handover, of all of a person's promises, moves just their days from the chosen day on.

**What people are shown**
- A timeline has each day of a promise's term exactly once, with the people who held it. A past day is broken if any standing statement says so, or else kept, or else unknown, or else a gap.
- Each stretch has the exact count of its overdue days, and of its days that were kept under earlier words.
- The board's pages have the timeline of every promise that the user may see, and its totals have all of their kept, broken, unknown and gap days. "Vouched for" is 100% only when every past day is kept.
- A promise's screen has every statement about it, even those that are outranked or withdrawn.
- Every past day that has no standing statement is on a page of the administrator's list of gaps, with its owners or "Nobody". Every row on that list has the right status, owners and overdue days.
- The spreadsheet's rows have every past day of every promise, and every row has the right dates, status, owners and counts of days.
- An owner's board and check-in screen have no promise that isn't theirs. Asking for one by its id gets the same answer as if it didn't exist.

**Who is reminded**
- An automatic reminder only goes to someone who holds a day that's due or overdue.
- No reminder is mailed to someone who is on record as having been mailed that day.

The proofs end at what a query returns and at the spreadsheet's cells, and they take today's date as given. They trust Stet's libraries to store rows, give out ids in order, say who is calling and keep owners from administrators' calls. They say nothing of a request that panics or runs out of memory or time.

## What's only tested
`stet test` mostly runs the real page and server in a simulation. `stet test --scripts` adds the built server, and needs Python 3.
- Tests cover working out today's date, drawing the page, writing the spreadsheet's file, and how refusals and histories are worded.
- They cover searches, filters, sorting, the other totals, who is named on either side of a day with no owner, and which spellings count as one name or contract.
- They compare the server with a model that goes a day at a time. That checks that valid changes to promises and owners are accepted, that no day is listed twice, and each owner's days to answer for.
- They check that no promise is missing from an owner's check-in screen, and that everyone who should be reminded is, on time and once a day.
- They cover accounts and roles, including that a removed administrator's invitees become owners, and that each change of role is in the company history.
- They check that no other reply tells an owner about someone else's promise, or about the company history. They don't compare how long replies take.
- They try screens that are out of date, people acting at once, lost replies, crashes and failing disks. That includes checking that a whole handover is all or nothing.
- The scripts open earlier releases' data, and try large companies. slow/years_of_check_ins.py, which is run by hand, has the 600 promises below.

## Limits
**Trust**
- A change of time zone can move the date shown on an old statement, and lets an administrator vouch for a day early.
- The app knows accounts, and not people. An administrator with two can withdraw a breach from one and vouch from the other, though the company history shows who invited the second.
- Any administrator can demote or sign out any other. That leaves in place the administrators whom that one invited, if they have already accepted, so check People afterward.
- Names that only look alike count as different, such as "Ann" with a Cyrillic A, or "Ann (left)".
- What an earlier release saved isn't checked against today's rules, and the company history lacks whatever that release didn't record. Its invitees may therefore outlast the removal of the administrator who invited them.

**Handovers**
- Renewing an ended promise gives it back to its old owner, even after a whole handover.
- A deputy who shares the days, a postponed promise or a canceled invitation stops a whole handover. Each can be moved one promise at a time.

**Mail**
- A reminder that the relay refuses still shows as "Reminded today".
- A reminder is lost rather than repeated. If the server is killed while it sends one, or the relay never confirms it, it counts as sent.
- Mail to a non-ASCII address may never arrive.

**Size**

These were measured on eight cores, with promises that each have three owners, 260 statements and 260 gaps.

| Promises | What happens |
|-|-|
| 600 | Each screen opens in under two seconds. An open tab repeats queries that take a third of a second each, so many tabs slow each other down. |
| 3,000 to 4,000 | The spreadsheet stops downloading, once it would pass about 130 MB. |
| 8,000 to 10,000 | The list of gaps stops opening. |
| 20,000 | The board and the check-in screen take over ten seconds. The daily round of reminders holds up other saves for that long, and is then given up. |

- A screen or a file that's too large fails whole, and never leaves days out.
- A promise's screen stops opening at between 100 and 170 MB of notes.
- A promise that's assigned a day at a time takes about 200 MB of memory after four years, and 1 GB after ten.
- A whole handover of more than about 1,800 promises with the longest words allowed is refused.

## Putting it online
Stet's pages are experimental.

For a hosting service, run `stet release --verify --target x86_64-linux-gnu` and then `stet deploy docker`, which adds a Dockerfile and out/backup. Ship everything in out/, and give it these settings. `stet doc DEPLOY BACKUPS` has the rest.
- HOST=0.0.0.0 serves other machines, and PORT is 8080 by default. HOSTS lists the names that people call it by, separated by commas, such as vouched.example.com or a router's nas.lan or nas.fritz.box. The server refuses any other, apart from an address or a local name such as localhost.
- STET_BEHIND_PROXY=https says that a proxy in front of it handles TLS. With no proxy, as on a local network, set it to `none`. Passwords and cookies then travel unencrypted.
- DATA is the folder that it saves in, which has to be on a disk that lasts. After the first start, set DATA_THERE=1, so that it won't start empty if that disk is missing. Back it up with `out/backup --from FOLDER --to NEW_FOLDER`, and never with cp. Once this release has run with mail set up, or saved a rhythm, an invitation or a term that lost past days, an earlier one won't start on that folder.
- ADMIN_EMAIL and ADMIN_PASSWORD add an administrator. Use an address that's yours, since its mail can reset the password. If no administrator can sign in, a new address adds another.
- SMTP is the mail relay's HOST:PORT, and SMTP_LOGIN is user:password@HOST if it needs a login. MAIL_FROM is the sender's address, and SITE_URL is where a mail's links lead.

## Working on it
NOTES.md has the rules, and AGENTS.md says where things are in the code.

The page uses Stet's look, data table, pagination, dialogs, menus, tabs, toasts, tooltips, comboboxes, avatars and icons. It leaves these parts where they might seem to fit:
- extra/data_table is for rows to sort, search or choose from. What a handover confirms is a plain list, all of which moves.
- extra/zoomable enlarges a whole picture, where a timeline has to stretch only its dates and keep its rows and labels.
- widgets/range_slider isn't exact enough for dates that someone answers for, so those are typed.
- extra/diff_view shows formatted documents and files. The history has one short sentence for each change, and quotes the old words.
