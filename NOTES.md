# Notes

## Open questions
Neither the brief nor a ticket settles these. Each has the answer that the app gives today.

1. **What of the invitees of an administrator who was removed under an earlier release?** They become owners when the server starts, or they could still join as administrators. Who marked someone as having left was never recorded, so the company history has these changes as by "The server".
2. **If one edit both renames a promise and takes past days from it, which title does its entry give?** The new one, and the new contract. The promise's own history has the old.

## Rules that always hold

### Who may see and do what
- A visitor sees only the sign-in form. People join by an administrator's invitation.
- An **owner** sees the promises that they're assigned to, for any dates, with everyone's statements about those. They can't tell that any other promise exists.
- An **administrator** sees every promise and every gap. Only administrators change promises, owners, people and the company's settings.
- An administrator can be an owner too, and has no more right to make a statement than any other owner.
- Nobody joins as an administrator on the word of someone who has since been removed as one. When an administrator is marked as having left or made an owner, every invitee who hasn't accepted, and whom they last made an administrator, becomes an owner at once.
- Anyone who is signed in can open their account and sign out, even if their timelines are too large to work out. A screen that fails offers both, and their account's header then has no badge.

### Names
- Nobody is given a name that someone else has, ignoring case and spacing, or the name "Nobody". People who have left or are only invited count, but a canceled invitation frees its name.

### Statements
- Nobody speaks from someone else's account.
- Nobody speaks for today, or for a day that's still to come.
- Nobody speaks for a day on which they didn't hold the promise, which takes an assignment on a day when the promise was in force.
- A statement is never edited or deleted. It can be withdrawn once, with a reason, and that can't be undone. It then stops counting, but stays on the record.
- Nobody withdraws their own report that a promise was broken. An author may withdraw their other statements, and an administrator may withdraw anyone else's, but for the next rule.
- Nobody comes to have a standing "kept" on a day of a breach report that they withdrew. Whichever would come second is refused, with the first day that they share, and such a withdrawal isn't offered. They may still say "broken" or "unknown", and other owners may say anything.
- No change to a promise's dates or owners takes away a day that someone has spoken for, unless that statement has been withdrawn.
- Each edit of a promise, its rhythm, its grace or its owners stays in its history, even once the promise is deleted.
- Nobody makes more than 400 statements about one promise in 24 hours, withdrawn ones included.
- A promise that anyone has made a statement about is never deleted.

### The company history
- Every deletion of a promise, invitation, change of role, rename and change of time zone stays in the company history for good, and only administrators see it.
- No past day leaves a promise's timeline by an edit of its term without an entry. Such an edit adds one, and any other edit adds none.
- Only administrators see a deleted promise's own history. Anyone else is answered as for a promise that never existed.
- A refused request, or one that changes nothing, adds no entry.

### Owners
- Someone who has left is given no day that they didn't already hold, whether by an assignment, a handover, a change of dates or a longer term. Their days can still be shortened, handed over or removed.
- Nobody has two assignments to the same day of a promise.
- An assignment needs at least one day on which the promise is in force. A shorter term or a handover that would leave one with none is refused.

### Handing over all of a person's promises
- Only an administrator does it, or sees its list.
- It's all or nothing, even if the server is killed.
- No day that had an owner is left without one, and no third person's days change.
- The rules above outrank it. If one promise can't move, because the old owner's standing statement covers one of the days, the new owner already has one, or an assignment would be left with no day in force, nothing moves. The refusal names the first such promise, and its contract.

### The timeline
- Each past day on which a promise was in force is on its timeline exactly once, as kept, broken, unknown or a gap.
- A day that anyone says was broken shows as broken, whoever says it was kept. Both statements stay visible.
- Kept outranks unknown, so an owner who finds the evidence later can settle the matter.
- A day with no statement is a gap, even if it's a single day.
- No gap is dropped, merged away or miscounted to make a screen or the spreadsheet fit. One that comes in pages has every stretch on one of them.
- A gap names everyone who owned the promise on those days, or says that nobody did. It's split wherever the owners change.
- The board and the spreadsheet never count a day as kept under words that nobody vouched for without saying so.

### Deadlines
- A day is overdue exactly when it's a gap whose deadline has passed or that nobody can answer for, on every screen and in the spreadsheet.
- No rhythm or grace hides a gap, or changes a timeline or a percentage.

### Reminders
- Nobody is reminded twice in a day, by hand or automatically, even across a restart or a change of time zone.
- Nobody is reminded automatically when none of their days is due or overdue.
- A reminder names no promise.

## Other rules
- A period includes both its first and its last day.
- Today is the company's, in a time zone that an administrator sets. It's UTC until they do.
- An unknown day isn't a gap, and isn't vouched for. Administrators get a list of such days.
- "Vouched for" is the share of past days that show as kept, rounded down, so 100% means every day. The totals count the whole term, whichever days are drawn or searched for.
- The board has 25 promises to a page. Its totals and its scale are those of every promise, and its search looks through them all and starts again at the first page.
- An owner can still speak for their old days after a handover, and can speak for a day again, as when they find a breach later.
- Two people can own a promise on the same day. Either may speak for it, and a gap on it names both.
- An owner can be assigned to days that have passed. The promise's history shows who did that, and when.
- A handover ends one assignment on the day before the next begins.
- Someone who has left can't sign in, be assigned or be reminded. Their assignments and statements stay, marked "(left)", and their days from today on are listed as needing an owner. Canceling an invitation counts as leaving.
- A longer term is refused if it would give days to someone who has left, until an administrator shortens their assignment.
- Sending an invitation again changes nobody's name or role. Like any request that changes no role, it doesn't make its sender the one who last made them an administrator.
- An invitee who becomes an owner by an administrator's removal keeps their link and assignments. The company history has that as a change of role, by whoever made the removal. Any administrator can give the role back, and letting the removed one back in doesn't.
- A deletion is refused if the promise or its owners changed after the administrator saw them.
- A check-in is refused if the promise's description changed after the owner read it.
- Escape in the check-in dialog asks before it discards a note that isn't blank. Cancel doesn't ask, and nor does Escape in any other dialog.
- A statement is under earlier words if the title, wording, clause or contract differs now from when it was made, apart from the contract's case and spacing. It goes on counting, and the promise's screen marks it.
- A day that shows as kept is under earlier words if every standing "kept" on it is, so vouching again clears the mark. That changes no percentage or stretch.
- A promise's row on the board, its own screen and the board's total say how many such days there are, if any. The spreadsheet has a column with the count for each row, or 0.
- Everyone who can see a promise can see its history.
- The company history is newest first, 50 entries to a page, with who did each and when, to the minute in UTC. A deletion gives the promise's title, contract and term, and each owner's name and dates, and leads to the promise's own history. A change of term gives the title and contract as that edit saved them, the old and new term, and how many past days went. An invitation gives the name, address and role. The others give the old and the new.
- Changes of term that an earlier release accepted aren't filled in.
- It names people as they were called then, and adds their present name if that differs, as in "Ann (now Ann Lee)".
- Inviting an invitee's address again is no new invitation. Under another name it's a rename, and with another role it's a change of role.
- Only an administrator changes a name, and earlier statements then show the new one.
- An administrator who is added at start-up gets the first free name of "Administrator", "Administrator 2" and so on. They aren't in the company history, since nobody invited them.
- Names that an earlier release let people share, and statements that it accepted, stay as they are and block no other change. Changing only the case or spacing of a shared name is refused, as any rename to it is.
- The lists of gaps come a page at a time. Their counts, search, filters and order cover every page, and are kept in the address until another list is chosen. Each choice of a filter gives its number of rows, as in "Ann (3)".
- Filtering the gaps by an owner includes the days that they shared with someone else.
- Contracts whose names differ only in case or spacing are shown as one, under the first spelling. A promise's own screen and its check-in keep what was typed for it.
- A change of time zone applies at once. If it moves today back, a day that was just spoken for stays off the timeline until it has ended again.

### Hand over promises
- It's in everyone's menu on the People screen, including those who have left and the administrator's own. The first day can be any day, and the form suggests the company's today.
- Every day that the old owner holds from then on goes to the new owner, and earlier days stay. An assignment across that day is split, one that starts on or after it moves whole, and last days stay as they were.
- An assignment that has no day in force from then on is left alone, and so is a promise that has only those.
- Before it's confirmed, the dialog lists each promise with its contract and the days that will move, which are those in force. If any of that has changed by then, it's refused, and the new list is shown.
- It's refused if the new owner is the same person or has left, or if there's nothing to move.
- If the new owner already holds one of the days, the whole handover is refused, as a single one is. The two assignments aren't merged.
- It's refused too, as a single one is, if the old owner would keep only days from before a promise is in force. Say a promise starts on 1 April, and its assignment on 1 January: a handover from 15 March waits until those dates are changed.
- Someone whose invitation was canceled isn't on the People screen, so they have no menu, and their promises are handed over one at a time.
- Each promise that changes gets one entry in its own history. Nobody is mailed for it, and the company history gets no entry. The new owner is reminded of due days like any other owner.

### Rhythms and deadlines
- A promise has a rhythm (none, weekly, monthly or quarterly) and a grace of 1 to 30 days. The form for a new one suggests monthly and 5. One that was saved before there were rhythms has none.
- A change of rhythm or grace applies at once to all days. It isn't a rewording.
- Periods are calendar months, calendar quarters, or Monday to Sunday.
- Only gaps have deadlines. A day closes at the end of its period, or sooner if its owner's unbroken hold on the promise ends first. A shared day takes the latest closing among its owners who haven't left.
- A day's deadline is its closing day plus the grace. It's "not due yet" through the closing day, "due" through the deadline, and then "overdue".
- A gap with no owner, or only owners who have left, is overdue at once and has no deadline, whatever the rhythm. Any other gap of a promise with no rhythm is none of the three.
- Deadlines split no stretch. Each row in the list of gaps gives its overdue days and earliest deadline, and the list can be filtered to rows with overdue days.
- The board's total, its rows, the promise's screen and the spreadsheet's last column count overdue days. The promise's screen gives the rhythm and grace.
- The check-in screen says which days are overdue, due (and by when) or not due yet. Promises with overdue days come first, then those with due ones, then any others with gaps. There are 10 to a page, and its heading counts the days of them all.
- An owner's "days to answer for" are their gaps, apart from those that aren't due yet. The badge in the header, the board's banner and the check-in screen's heading count them. The heading gives the days not due yet beside that.

### Sending reminders
- Owners who have days to answer for are offered for reminding by hand, with their overdue and due days, most overdue first and then most due. Someone whose open days are all not due yet isn't offered, and a reminder for them is refused. Days of a promise with no rhythm allow one.
- Once a day, at 08:00 company time or as soon after as the server is running, the app reminds each owner who hasn't left and has due or overdue days. It does so if they've had no reminder today or in the six days before, or if one of those days fell due on a later date than their last reminder. Reminders by hand count too.
- A server that missed 08:00, and starts before 08:00 on a later day, waits until 08:00.
- A reminder is lost rather than repeated. If the server is killed while it sends a mail, or the relay never confirms it, it isn't sent again that day, and it counts as a reminder.
- A day falls due on the day after it closes, even if it only became a gap later, as by a withdrawal.
- One mail covers all of an owner's promises, and gives their days to answer for as they are when it's sent. It adds the overdue and due days, unless both are 0.
- A mail that's held up counts as a reminder on the day that it goes out too. It's dropped if its owner has left by then, or no longer has days that call for it.
- If a change of time zone moves today back, someone who was reminded on a later date counts as reminded until that date has passed.
- Nobody is reminded automatically while mail isn't set up.
