# Notes

## Rules that always hold

### Who may see and do what
- A visitor sees only the sign-in form. People join by an administrator's invitation, and in no other way.
- An **owner** sees the promises that they're assigned to, for any dates, with their histories and everyone's statements about them. They can't tell that any other promise exists, or ever did.
- An **administrator** sees every promise and every gap. Only administrators change promises, owners, people and the company's settings, or see the company history, a deleted promise's history or the list for a handover.
- An administrator can be an owner too, and has no more right to make a statement than any other owner.
- Nobody joins as an administrator on the word of someone who has since been removed as one. When an administrator is marked as having left or made an owner, every invitee who hasn't accepted, and whom they last made an administrator, becomes an owner at once. If an earlier release made the removal, that happens when the server starts.
- Nobody is given a name that someone else has, ignoring case and spacing, or the name "Nobody". People who have left or are only invited count, but a canceled invitation frees its name.
- Anyone who is signed in can open their account and sign out, even if their timelines are too large to work out. A screen that fails offers both, and their account's header then has no badge.

### Statements
- People speak only from their own account, and only for past days on which they held the promise. That takes an assignment on a day when the promise was in force.
- A statement is never edited or deleted. It can be withdrawn once, with a reason, and that can't be undone. It then stops counting, but stays on the record.
- Nobody withdraws their own report that a promise was broken. An author may withdraw their other statements, and an administrator may withdraw anyone else's, but for the next rule.
- Nobody comes to have a standing "kept" on a day of a breach report that they withdrew. Whichever would come second is refused, with the first day that they share, and such a withdrawal isn't offered. They may still say "broken" or "unknown", and other owners may say anything.
- Nobody makes more than 400 statements about one promise in 24 hours, withdrawn ones included.

### Promises and their owners
- No change to a promise's dates or owners takes away a day that someone has spoken for, unless that statement has been withdrawn. A promise that has any statement is never deleted.
- Each edit of a promise, its rhythm, its grace or its owners stays in its history, with who made it and when, even once the promise is deleted.
- Someone who has left is given no day that they didn't already hold, whether by an assignment, a handover, a change of dates or a longer term. Their days can still be shortened, handed over or removed.
- Nobody has two assignments to the same day of a promise.
- An assignment needs at least one day on which the promise is in force. A shorter term or a handover that would leave one with none is refused.
- A handover leaves no day without an owner that had one, and changes no third person's days.
- A whole handover, of all of a person's promises, is all or nothing, even if the server is killed. If one promise can't move without breaking a rule above, nothing moves, and the refusal names the first such promise and its contract.

### The company history
- Every deletion of a promise, invitation, change of role, rename and change of time zone stays in the company history for good. So does each edit that takes past days from a promise's term, as one entry.
- Nothing else adds an entry, and nor does a request that's refused or changes nothing.

### The timeline
- Each past day on which a promise was in force is on its timeline exactly once, as kept, broken, unknown or a gap. A day with no standing statement is a gap, even if it's a single day.
- Broken outranks kept, and kept outranks unknown. Outranked statements stay visible.
- A gap names everyone who owned the promise on those days, or says that nobody did. It's split wherever the owners change.
- No gap is dropped, merged away or miscounted to make a screen or the spreadsheet fit. A screen that comes in pages has every stretch on one of them, and its totals, counts, search, filters and order cover them all.
- The board and the spreadsheet never count a day as kept under words that nobody vouched for without saying so.
- A day is overdue exactly when it's a gap whose deadline has passed or that nobody can answer for, on every screen and in the spreadsheet.
- No rhythm, grace or deadline hides a gap, splits a stretch, or changes a timeline or a percentage.

### Reminders
- Nobody is reminded twice in a day, by hand or automatically, even across a restart or a change of time zone.
- Nobody is reminded automatically when none of their days is due or overdue.
- A reminder names no promise.

## Other rules

### Days and totals
- A period includes both its first and its last day.
- Today is the company's, in a time zone that an administrator sets. It's UTC until they do.
- A change of time zone applies at once. If it moves today back, a day that was just spoken for stays off the timeline until it has ended again, and someone who was reminded on a later date counts as reminded until that date has passed.
- An unknown day isn't a gap, and isn't vouched for. Administrators get a list of such days.
- "Vouched for" is the share of past days that show as kept, rounded down, so 100% means every day. The totals count the whole term, whichever days are drawn.

### Lists and pages
- The board has 25 promises to a page, the check-in screen 10, and the company history 50 entries. The lists of gaps have 25 rows, unless the reader chooses otherwise.
- Asking for a page past the end gives the last one, except in the company history, where it has no entries.
- The board's totals and scale are those of every promise, whatever is searched for. A search starts again at the first page.
- The search, filters and order of a list of gaps are kept in the address until another list is chosen. Each choice of a filter gives the number of its rows that pass the search and the other filters, as in "Ann (3)".
- Filtering the gaps by an owner includes the days that they shared with someone else. The list can also be filtered to rows with overdue days.
- Contracts whose names differ only in case or spacing are shown as one, under the first spelling. A promise's own screen and its check-in keep what was typed for it.

### People
- Someone who has left can't sign in, be assigned or be reminded. Their assignments and statements stay, marked "(left)", and their days from today on are listed as needing an owner. Canceling an invitation counts as leaving, and takes them off the People screen.
- Sending an invitation again changes nobody's name or role. Inviting an invitee's address again is no new invitation either, but under another name it's a rename, and with another role it's a change of role. A request that changes no role doesn't make its sender the one who last made them an administrator.
- An invitee who becomes an owner by an administrator's removal keeps their link and assignments. The company history has that as a change of role, by whoever made the removal, or by "The server" if it happened at start-up. Any administrator can give the role back, and letting the removed one back in doesn't.
- After a rename, earlier statements show the new name.
- An administrator who is added at start-up gets the first free name of "Administrator", "Administrator 2" and so on. They aren't in the company history, since nobody invited them.
- A name that an earlier release let two people share blocks no other change. Changing only its case or spacing is refused, as any rename to it is.

### Owners and check-ins
- An owner can be assigned to days that have passed.
- Two people can own a promise on the same day, and either may speak for it.
- An owner can still speak for their old days after a handover, and can speak for a day again, as when they find a breach later.
- A deletion is refused if the promise or its owners changed after the administrator saw them, and a check-in if the description changed after the owner read it.
- Escape in the check-in dialog asks before it discards a note that isn't blank. Cancel doesn't ask, and nor does Escape in any other dialog.
- A statement is under earlier words if the title, wording, clause or contract differs now from when it was made, apart from the contract's case and spacing. It goes on counting, and the promise's screen marks it.
- A day that shows as kept is under earlier words if every standing "kept" on it is, so vouching again clears the mark. That changes no percentage or stretch. The board's total, its rows and the promise's screen count such days if there are any, and the spreadsheet has a column for them.

### Handovers
- A handover ends one assignment on the day before the next begins.
- A whole handover is "Hand over promises…", in everyone's menu on the People screen, including those who have left and the administrator's own. The first day can be any day, and the form suggests the company's today.
- Every day that the old owner holds from then on goes to the new owner, and earlier days stay. An assignment across that day is split, one that starts on or after it moves whole, and last days stay as they were. One that has no day in force from then on is left alone.
- Before it's confirmed, the dialog lists each promise with its contract and the days that will move, which are those in force. If any of that has changed by then, it's refused, and the new list is shown.
- It's refused if the new owner is the same person, or if there's nothing to move. The new owner's own assignments are never merged with those that move.
- Each promise that changes gets one entry in its own history, and nobody is mailed.

### Entries in the company history
- They're newest first, with who did each and when, to the minute in UTC. They name people as they were called then, and add their present name if that differs, as in "Ann (now Ann Lee)".
- A deletion gives the promise's title, contract and term, and each owner's name and dates, and leads to the promise's own history. An invitation gives the name, address and role. A change of role, name or time zone gives the old and the new.
- A change of term gives the old and new term, and how many past days went. If the same edit renamed the promise or its contract, the entry has the new names.

### Rhythms and deadlines
- A promise has a rhythm (none, weekly, monthly or quarterly) and a grace of 1 to 30 days, which its screen gives. The form for a new one suggests monthly and 5. One that was saved before there were rhythms has none.
- A change of rhythm or grace applies at once to all days. It isn't a rewording.
- Periods are calendar months, calendar quarters, or Monday to Sunday.
- Only gaps have deadlines. A day closes at the end of its period, or sooner if its owner's unbroken hold on the promise ends first. A shared day takes the latest closing among its owners who haven't left.
- A day's deadline is its closing day plus the grace. It's "not due yet" through the closing day, "due" through the deadline, and then "overdue". It falls due on the day after it closes, even if it only became a gap later, as by a withdrawal.
- A gap with no owner, or only owners who have left, is overdue at once and has no deadline, whatever the rhythm. Any other gap of a promise with no rhythm is none of the three.
- The board's total, its rows, the promise's screen, the list of gaps and the spreadsheet's last column count overdue days. Each row in the list of gaps gives its earliest deadline too.
- The check-in screen says which days are overdue, due (and by when) or not due yet. Promises with overdue days come first, then those with due ones, then any others with gaps.
- An owner's "days to answer for" are their gaps, apart from those that aren't due yet. The badge in the header, the board's banner and the check-in screen's heading count them. The heading gives the days not due yet beside that.

### Sending reminders
- Owners who have days to answer for are offered for reminding by hand, with their overdue and due days, most overdue first and then most due. A reminder for anyone else is refused.
- Once a day, at 08:00 company time or as soon after as the server is running, the app reminds each owner who has due or overdue days. It does so if they've had no reminder today or in the six days before, or if one of those days fell due on a later date than their last reminder. Reminders by hand count too.
- A server that missed 08:00, and starts before 08:00 on a later day, waits until 08:00. Nobody is reminded automatically while mail isn't set up.
- One mail covers all of an owner's promises, and gives their days to answer for as they are when it's sent. It adds the overdue and due days, unless both are 0.
- A mail that's held up counts as a reminder on the day that it goes out too. It's dropped if its owner has left by then, or no longer has days that call for it.
