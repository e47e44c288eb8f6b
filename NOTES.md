# Notes

## Rules that always hold

### Windows
- A window has just the days that leave all the remaining sessions possible. So nobody is offered a day that has passed, one on which the lab is closed, or one that's full for them, and a full day counts as closed for each of their remaining sessions.
- Someone is shown as within the rules just when there's still a way to keep every gap. If each such way has a day that's full for them, they're waiting for a place, and are offered nothing.
- A gap that contradicts the others is refused, and one that doesn't is accepted.

### Places
- A day is full for someone if they have no place on it and others take them all. Nobody gets a booking or a hold on such a day, even when two ask at once.
- Held days are always a way to finish, and nothing that another participant books or attends takes them away.
- Nothing is held in a study with no limit, or by someone who is waiting, withdrawn or outside the rules.

### Attendance
- If two assistants check someone in for the same session, it's recorded once.
- A recorded day is never overwritten. Only the latest check-in can be undone, and the participant's history keeps who did that.
- Nobody is checked in for a day that hasn't come yet, or for one before their previous session. Nor is a visit saved for a day before the lab's today, unless an assistant chose that day.
- The check-in form says that someone will be waiting just when recording that visit would leave them waiting, whether or not its day was offered.
- Nobody is erased, withdrawn or reinstated, no check-in is undone and no draft is deleted, from a screen that's out of date. A booking doesn't count as a change.
- Someone who is withdrawn has no booking. Reinstating them never books any day but the one that their latest withdrawal dropped, and only for the same session.
- An enrollment begins with no visits, and never moves to another study.

### Changes of rules
- A study's sessions aren't added or removed once it's open.
- No change of rules ever gives someone a booking.
- No change of rules puts anyone outside them without a warning, even someone who is withdrawn.
- An open study's rules never change without a line that says who changed what, and no line is ever altered.
- Saving the calendar never undoes another lead's closing or reopening of a day that this lead didn't change.

### Who may see and do what
- **A participant** sees only their own dates, and learns nothing of the others except which days are full for them. They can book a day for their next session, and can't record or undo a visit.
- **An assistant** sees every study and participant, enrolls people, books for them, checks them in and withdraws them. They can also disable a participant's account.
- **A lead researcher** does all of that, and is the only one who can create or change a study, erase a participant, or give someone a role.
- **Someone who has only made an account** sees no study until they're enrolled, and a visitor sees nothing.

## Other rules

### Studies
- There's one lab, and all of its staff work on every study. A day has no times or rooms.
- A study has 2 to 20 sessions with different names, and runs for up to five years. A pair of sessions has one gap at most, and its largest size can be left open.
- Sessions are taken in the order that they're listed, and two can share a day unless a gap keeps them apart. Removing a session removes its gaps, and one can't be moved to where a gap couldn't be kept.
- Gaps count calendar days in the study's time zone, including days when the lab is closed.
- A study begins as a draft. It can only be opened if a new participant could finish it, and can only go back to being a draft while nobody is enrolled. Only a draft can be deleted.
- A study's "last day to start" goes by its rules, and not by its places.

### Changing an open study
- Its gaps, calendar, limit and sessions' names can still change. Statuses follow today's rules, even for those who have finished.
- A change that would put someone outside the rules, leave them waiting when they're on track, or end their booking, names them once and has to be confirmed. Someone who is withdrawn is named, and marked as withdrawn, only if it would put them outside the rules once they were reinstated.
- Saving the calendar closes and reopens just the days that its lead changed, and the warning and the history go by the calendar that results. Their form shows other leads' days beside their own, and a second click on a day takes the first back, so it's then as it's saved. A day that two leads both close is closed, but two who both change the dates, time zone or weekdays are asked which to keep.
- Each save that changes a rule adds one line to the study's history, with who, when, what it was and what it became. A refused save adds none, and nor does a draft's, or one that only lists the same days in another order. Lines name no participant, call sessions what they were called then, and stay until the study is deleted. Changes from before the app kept this history have none.

### Bookings and places
- A booking is for the next session, and the rest of that window stays open. It lapses when its day passes or stops being offered, and is dropped by a check-in, an undo or a withdrawal. One that has lapsed never comes back, though its day can be booked afresh if it's offered.
- A limit is 1 to 500 places a day. It can't be lowered below what's taken on any day from today on, and the refusal names the first such day. A study's first limit isn't a lowering, so it's accepted even if it leaves today overfull.
- A person takes one place on each day that they attended or hold, however many sessions fall on it, and even if they've since withdrawn. With no limit, the staff's calendar counts those who attended or have booked.
- The days that someone holds are their booked day, if any, and the last day of each other window as then shown. A hold isn't a booking, and doesn't narrow its owner's windows. Once the first held day has passed, they all lapse for good.
- Held days are worked out afresh at each of their owner's bookings, check-ins, undos, reinstatements and cancellations, even of a booking that had lapsed. So an undo gives no place on a day that others have since filled, and may leave them waiting.
- After a change of rules, held days that still make a way to finish stay. Those that don't are all freed, and their owners get theirs afresh, as does anyone who holds none when the limit changes. Those with bookings are served first, and then the rest, each in order of enrollment. A booking that isn't offered at its turn lapses, and its owner joins the rest.
- When room appears, someone who was waiting is offered days again, but holds nothing yet.

### Checking in
- The form accepts any day up to the lab's present today. A date that the assistant chose stays, even if it was today, and one that they haven't touched moves on with the lab's day. If "Record visit" arrives with an untouched date that's no longer today, nothing is saved, and the form shows today, keeps their note and asks them to check the date.
- The second of two check-ins for a session saves nothing, whatever its date. Its assistant is told who recorded the visit, and is shown their own note back.
- A visit today is judged with places. One that's recorded late is judged by the window that today's rules would have given on its day, as if no day were full.
- A visit on a day that wasn't offered needs a written reason. If it breaks a gap, they're shown as outside the rules, and are offered no more days. A day that's closed, outside the study's dates or short of room doesn't by itself break the rules, and a visit may overfill it, but displaces nobody.
- The form says that someone won't finish within the rules only if, seen from the day of the visit, it leaves no way to finish. If a day that wasn't offered left a way then, but there's none from today, it says that the day doesn't by itself break the rules. With no valid date, it gives no verdict.
- Staff who are enrolled in a study may record their own visits.

### Withdrawing and erasing
- Someone who is withdrawn keeps their dates, is offered no days, and can't be checked in. The booking that their withdrawal dropped is shown to nobody and takes no place. A second withdrawal, or a Cancel that arrives after the first, makes no difference to it, and the history keeps both withdrawals' notes.
- Reinstating them gives that booking back if its day is offered to them at that moment, whatever it was in between. Their later windows and held days go with it, and the history's line names the day. They come back with no booking and the plain line if the day isn't offered, if the booking had already lapsed, if one of their check-ins has been undone since, or if they were withdrawn before the app kept that day.
- Erasing a participant removes all of their record in that study but its ID, and leaves their account. The server's files can hold what was erased for another day, and backups for longer.

### IDs and accounts
- No two records in a study share an ID or an address, and spaces around either are dropped. Someone with no address has no account, and staff tell them their dates.
- The suggested ID counts on from the latest record's, and skips any that's in use in that study or was erased from it, in either case of letters. Staff can still type an erased one. IDs that were erased before the app kept them aren't known.
- Changing a participant's address moves their dates to that account. An address with no account is sent an invitation, which can't be deleted while they're enrolled. If they haven't used it, putting their address on another record sends a new link, and ends the old one.
- An account that's made by enrolling someone is named after its address, such as pat for pat@example.com, until they change that. It gets nothing from their record, since the address may be mistyped.

### What's shown
- Notes and histories are only shown to staff. A line of a history has its author's present name, and their account's address.
- The CSV has participants' IDs, and not their names. It gives the status of someone who is waiting for a place as `waiting`.
- Notes, names and the lines of a list are shown in full at any width from 360 px, without covering other text or widening the page. A table scrolls instead, and the bar at the top shortens a long name of one's own.
