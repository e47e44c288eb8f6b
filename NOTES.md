# Notes

## Open questions
None.

## Rules that always hold

### Windows
- Any day in an offered window leaves all the remaining sessions possible.
- Every day that leaves them all possible is offered. A day that's full for someone counts as closed, for each of their remaining sessions.
- Nobody is offered a day that has passed, one on which the lab is closed, or one that's full for them.
- Someone is shown as within the rules just when there's still a way to keep every gap. If each such way has a day that's full for them, they're waiting for a place, and are offered nothing.
- A gap that contradicts the others is refused, and one that doesn't is accepted.

### Places
- Nobody gets a booking or a hold on a day that's full for them, even when two ask at once.
- Held days are always a way to finish, and nothing that another participant books or attends takes them away.
- Nothing is held in a study with no limit, or by someone who is waiting, withdrawn or outside the rules.
- A participant learns nothing of the others, except which days are full for them.

### Attendance
- If two assistants check someone in for the same session, it's recorded once.
- A recorded day is never overwritten. Only the latest check-in can be undone, and the participant's history keeps who did that.
- Nobody is checked in for a day that hasn't come yet, or for a day before their previous session.
- No visit is saved for a day before the lab's today unless an assistant chose that day.
- The check-in form says that someone will be waiting just when recording that visit would leave them waiting, whether or not its day was offered.
- Nobody is erased, withdrawn or reinstated, no check-in is undone and no draft is deleted, from a screen that's out of date. A booking doesn't count as a change.
- Someone who is withdrawn has no booking.
- Reinstating someone never books any day but the one that their latest withdrawal dropped, and only for the same session.
- An enrollment begins with no visits, and never moves to another study.
- A study's sessions aren't added or removed once it's open.

### Changes of rules
- No change of rules ever gives someone a booking.
- An open study's rules never change without a line that says who changed what, and no line is ever altered.
- Saving the calendar never undoes another lead's closing or reopening of a day that this lead didn't change.
- No change of rules puts anyone outside them without a warning, even someone who is withdrawn.

### Who may see and do what
- **A participant** sees only their own dates. They can book a day for their next session, and can't record or undo a visit.
- **An assistant** sees every study and participant, enrolls people, books for them, checks them in and withdraws them. They can also disable a participant's account.
- **A lead researcher** does all of that, and is the only one who can create or change a study, erase a participant, or give someone a role.
- **Someone who has only made an account** sees no study until they're enrolled, and a visitor sees nothing.

## Other rules
- There's one lab, and all of its staff work on every study. A day has no times or rooms.
- A lead can limit a study to 1 to 500 places a day. A person takes one place on each day that they attended or hold, however many sessions fall on it, and even if they've since withdrawn. A day is full for someone if they have no place on it and others take them all.
- In a limited study, someone who has begun or booked holds a day for each remaining session: their booked day, if any, and the last day of each other window as then shown. A hold isn't a booking, and doesn't narrow its owner's windows.
- Held days are worked out afresh at each of their owner's bookings, cancellations, check-ins, undos and reinstatements. Canceling counts even if the booking had already lapsed. Once the first held day has passed, they all lapse for good.
- Undoing a check-in doesn't give back a place on a day that others have since filled. That person may then be waiting, and can be checked in again with a reason.
- When room appears, someone who was waiting is offered days again, but holds nothing yet. The CSV calls their status `waiting`.
- A limit can't be lowered below what's taken on any day from today on, and the refusal names the first such day. A study's first limit isn't a lowering, so it's accepted even if more than that have already come today, and today is then overfull.
- After a change of rules, held days that still make a way to finish stay. Those that don't are all freed, and their owners get theirs afresh, as does anyone who holds none when the limit changes. Those with bookings are served first, and then the rest, each in order of enrollment. A booking that isn't offered at its turn lapses, and its owner joins the rest.
- The staff's calendar of a study with no limit counts those who attended or have booked. A study's "last day to start" goes by its rules, and not by its places.
- A study has 2 to 20 sessions with different names, and runs for up to five years. A pair of sessions has one gap at most, and its largest size can be left open.
- Sessions are taken in the order that they're listed. Two can share a day, unless a gap keeps them apart.
- Gaps count calendar days in the study's time zone, including days when the lab is closed.
- A study begins as a draft. It can only be opened if a new participant could finish it, and can only go back to being a draft while nobody is enrolled. Only a draft can be deleted.
- Removing a session removes its gaps. A session can't be moved to where a gap couldn't be kept.
- An open study's gaps, calendar, limit and sessions' names can still change. Statuses follow today's rules, even for those who have finished.
- Saving the calendar closes and reopens just the days that its lead changed, and their form shows other leads' days beside their own. A day that two leads both close is closed, and a second click on a day takes the first back, so it's then as it's saved. Warnings go by the calendar that would result, and the history's line has just what that save changed. Two leads who both change its dates, time zone or weekdays are asked which to keep.
- A change that would put someone outside the rules, leave them waiting when they're on track, or end their booking, names them once and has to be confirmed. Someone who is withdrawn is named, and marked as withdrawn, only if it would put them outside the rules once they were reinstated.
- While a study is open, each save that changes a gap, its calendar, its limit or a session's name adds one line to its history, with who, when, what it was and what it became. A refused save adds none, and nor does one that only lists the same days in another order.
- A study's lines name no participant, and call sessions what they were called then. They stay until it's deleted, even while it's a draft again, though a draft's changes add none. Changes from before the app kept this history have none.
- A later session's window has each day that works with some choice for the sessions before it, so it may narrow as those are attended. While the next session is booked, it has just the days that go with that booking.
- The check-in form accepts any day up to the lab's present today. A date that the assistant hasn't touched moves on with the lab's day, and one that they chose stays, even if it was today.
- If "Record visit" arrives with an untouched date that's no longer today, nothing is saved. The form then shows today, asks them to check the date, and keeps their note. If a colleague has recorded that session meanwhile, they're told that instead.
- A visit can be recorded late. It's judged by the window that today's rules would have given on the day of the visit, as if no day were full. A visit today is judged with places.
- A visit that wasn't offered for lack of room needs a reason. It may overfill the day, breaks no rule, and displaces nobody.
- A visit on a day that wasn't offered can be recorded, with a written reason. If it breaks a gap, they're shown as outside the rules, and are offered no more days.
- Staff who are enrolled in a study may record their own visits.
- A visit on a closed day, or outside the study's dates, needs a reason but doesn't by itself break the rules.
- The check-in form says that someone won't finish within the rules only if, seen from the day of the visit, it leaves no way to finish. If a day that wasn't offered left a way then, but there's none from today, it asks for a reason and says that the day doesn't by itself break the rules. With no valid date, it gives no verdict.
- A booking is for the next session, and the rest of that window stays open. It lapses when its day passes or stops being offered, and is dropped by a check-in, an undo or a withdrawal. One that has lapsed never comes back, though its day can be booked afresh if it's offered.
- No two records in a study share an ID or an address, and spaces around either are dropped. Someone with no address has no account, and staff tell them their dates.
- The suggested ID counts on from the latest record's, and skips any that's in use in that study or was erased from it, in either case of letters. Staff can still type an erased one. IDs that were erased before the app kept them aren't known.
- Changing a participant's address moves their dates to that account. An address with no account is sent an invitation, which can't be deleted while they're enrolled.
- If a participant hasn't used their invitation, putting their address on another record sends a new link, and ends the old one.
- An account that's made by enrolling someone is named after its address, such as pat for pat@example.com, until they change that. It gets nothing from their record, since the address may be mistyped.
- Someone who is withdrawn keeps their dates, is offered no days, and can't be checked in until they're reinstated.
- Reinstating someone gives back the booking that their withdrawal dropped, if its day is offered to them at that moment, whatever it was in between. Their later windows and held days go with it, and the history's line names the day.
- If their dropped day is no longer offered, because it or their later days have filled, or the rules have changed, they're reinstated with no booking and the plain line. Nobody is told which day it was.
- There's nothing to give back if they had no booking when they were withdrawn, or only one that had lapsed, or if one of their check-ins has been undone since. Nor is there for anyone who was withdrawn before the app kept that day.
- While someone is withdrawn, their dropped day is shown to nobody and takes no place. A second withdrawal, or a Cancel that arrives after the first, makes no difference to it.
- If two people withdraw someone, the history keeps both of their notes. The second of two check-ins saves nothing, and its note is shown back to whoever wrote it.
- Erasing a participant removes all of their record in that study but its ID, and leaves their account. The server's files can hold what was erased for another day, and backups for longer.
- Notes and histories are only shown to staff. The CSV has participants' IDs, and not their names.
- Notes, names and the lines of a list are shown in full at any width from 360 px, without covering other text or widening the page. A table scrolls instead, and the bar at the top shortens a long name of one's own.
- A line of a history shows its author's present name, and their account's address.
- A participant's open page gets an empty refresh after anyone's save, so they could guess when someone was checked in, but not who.
