# Session Windows

A scheduler for experiments that have several sessions. A lead researcher lists the sessions, the smallest and largest gaps between pairs of them, and the days that the lab is open. Assistants check people in. The app combines all of that to show each participant when they can come back, and to show staff who can still finish within the rules.

A study can limit each day's places. Everyone who has begun or booked then holds a place for each session that they have left, so that nobody who starts finds a later session full.

- **Participants** see their windows on a calendar, and can book a day to see what it leaves for the later sessions. They also see the days that are held for them.
- **Assistants** start at a list of who can come today, with those on their last day first. They enroll people, check them in, withdraw and reinstate them, see who takes each day's places, read each study's history of changes to its rules, and download the visits as CSV.
- **Lead researchers** also design the studies, set their limits under Settings, are warned before a change of rules strands anyone, and give out roles. Any lead can demote or disable another.

The CSV has IDs and sessions' names exactly as they're saved, except that anything which could run as a formula, such as =1+1, gets a ' in front. **Import the IDs into a spreadsheet as text,** or it will turn 007 into 7.

NOTES.md has the rest of the rules.

## Starting it
It needs Stet, and Node 22.15 or later.

    ADMIN_EMAIL=you@example.com ADMIN_PASSWORD=a-long-password stet run --watch

Open http://127.0.0.1:8081 and sign in with those, as the first lead researcher. Under Studies, create one, set its gaps, open it and enroll someone. Invitations are printed in the terminal until mail is set up. The server also starts with no settings, but then nobody is a lead.

    stet test --scripts    # the tests, and two scripts that run the built server
    stet prove             # the proofs

## What's proved
The proofs are about the server's calls that return, and take Stet's store at its word. They rest on three things that are only tested: which day it is at the lab (src/lab_time.stet), whether the lab is open on a day (`Calendar.is_open_on`), and whose places count against someone (`others`, in src/access.stet). What the screens show and say is only tested too.

A "way to finish" is a day for each remaining session, in order and within every gap, on open days that haven't passed.

- **A window has exactly the days that work.** Each day in it is part of a way to finish that uses no day that's full for them, and no such day is left out. This is proved from the saved data to the reply that a participant gets (src/mine.stet), and the one that staff get for their record (src/records.stet).
- **After a booking, each later window has exactly the days that go with it** (src/outlook.stet).
- **A day is full for someone just when they have no place on it and others take them all** (src/places.stet). The counting is proved. That it's given the right people is only tested.
- **Held days are a way to finish, and none is full for their owner** (src/holds.stet). They begin with the booked day, if there's one, and are otherwise as late as they can be. Someone in a limited study who has begun or booked gets them whenever there's such a way, unless they're withdrawn, and nobody else does. That they're worked out afresh at each check-in, undo and reinstatement is only tested.
- **Nobody else's booking or check-in takes a held day away.** Neither changes anyone else's record or the study, and a day that someone holds is never full for them.
- **A change of rules keeps each person's held days if they're still a way to finish and there's still a limit** (src/serving.stet). Giving the rest new days puts no day over the limit, or further over it. A limit isn't lowered below what's taken on any day from today on. Who gets new days, in what order, and that the result is saved, are only tested.
- **A participant can book any day of their next window, and no other** (src/booking.stet, src/mine.stet). Staff can't book any other either, but that they can book each of those is only tested.
- **A withdrawal sets aside their booking, unless it had lapsed. Reinstating them gives it back just when it's still set aside and its day is in their next window** (src/withdrawal.stet). So it's never a day that has passed, is closed or is full for them. Undoing a check-in clears the day that was set aside. That the day is saved, that nothing else clears it while they're away, and that it's saved as a booking again and named in the history, are only tested.
- **Unless someone has withdrawn, they're shown as within the rules just when they've finished within them, or have a way to finish** (src/standing.stet). They're waiting just when each such way has a day that's full for them. Their row of the roster has that status, the next two weeks of their window and its last day. Today lists them just when their window has today. Gathering people into those lists, and the CSV, are only tested.
- **Participants see only their own dates, and which days are full for them** (src/privacy.stet). Apart from those days, nothing that they're sent depends on anyone else's record, on a study that they aren't in, or on staff's notes about them. That covers their windows, held days, name and role, and the answer to a booking or a change of name, refusals included.
  - It trusts the sign-in to say who is calling, and each record to belong to the right account. That nothing from a record is copied into an account's name is only tested.
  - It doesn't cover signing in, mail or timing. An open page refreshes after anyone's save, so it can tell that something was saved, but not what.
- **A gap is refused if no schedule could keep it with the others,** even with the lab open every day (`set_gap`, in src/protocols.stet). Any other is accepted from a lead whose screen is up to date, if it hurts nobody, and the other gaps stay as they were.
- **Setting a gap or the calendar needs a warning just when it would hurt someone,** and setting a limit needs one whenever it would (src/amendments.stet). Someone is hurt if they'd be put outside the rules, withdrawn or not, if they're on track and would be left waiting, or if they'd lose a booking. The last two go by who gets new held days, as above. Removing a gap or renaming a session hurts nobody. That the warning's words name those people, and that a change which comes with the wrong warning is refused, are only tested.
- **A check-in for a session that's already recorded changes nothing.** Any other that succeeds records that session on that day, and one for today succeeds if today is in their next window. With a reason, no visit is refused for lack of room. This is proved of `record_once`, in src/attendance.stet. Saving its result is held to the rules below, and is otherwise only tested.
- **A check-in saves no day but the lab's today, unless it says that the assistant chose that day** (src/mutation_claims.stet). That the form says so just when they've touched its date, and follows the lab's day until then, is only tested.
- **The check-in form is told that someone will be waiting just when that visit's saved record would be,** if nothing else changes first. Its verdict is that they won't finish just when there's no way to from the day of the visit (src/verdicts.stet). Its other verdicts, and the words that it shows for all of these, are only tested.
- **Saving the calendar closes and reopens the days that it names, and leaves every other as it was saved** (src/mutation_claims.stet). That the form names just the days that its lead changed is only tested.
- **No save breaks these rules** (src/rules.stet), which are also checked as the server runs:
  - An enrollment begins with no visits or booking, and never moves to another study.
  - A recorded day is never overwritten, and only the latest can be removed. Either change adds a line to the history that names the session, the day and whoever made it.
  - A new visit isn't after the lab's today, before the previous one, or for someone who is withdrawn. If its day wasn't offered, it's marked so and has a reason. Only a visit today is judged with places.
  - A day is only booked while it's on offer, so never when it's full for them, and a check-in, an undo or a withdrawal drops the booking.
  - Someone who is withdrawn has no booking.
  - Reinstating someone books no day but the one that their latest withdrawal dropped, and only if their visits haven't changed since, so it's for the same session.
  - Any change to a record, apart from a booking or a hold, makes earlier screens of it out of date. That erasing, undoing, withdrawing and reinstating are refused from those is only tested.
  - All that a participant can change in a study is their own booking and held days.
  - Only a lead can change a study or erase a participant, and an open study keeps its number of sessions.
  - A change to an open study's gaps, calendar, limit or sessions' names adds a line to its history, with who made it and when. That the line has the right old and new values, and that nothing else adds one, is only tested.
  - No line of a study's history is altered, or removed before the study is.
- **Only four functions can open a saved participant's record,** apart from its indexes. One opens it just for its owner, one needs a member of staff, one is private to the count of full days, and one is private to the rules.

## What's checked on every save
These aren't proved, but a change that broke one would be refused.
- No change to a study gives anyone a booking that they didn't hold just before it.
- Whatever anyone holds is a way to finish. Nothing is held with no limit, or by someone who is withdrawn, and in a limited study a booking is always held.
- No hold gives anyone a new place on a day that's then over the limit.
- A deleted study leaves no history or erased IDs behind.
- No study's gaps contradict each other. The test for that is proved exact (src/gaps.stet).
- When an enrollment is given an address or an owner, it belongs to the account that has that address, or to nobody if it has none. That the account isn't deleted afterwards is only tested.
- An enrollment is in an open study, and has no more visits than that has sessions.

## What's only tested
- **The whole server against a slow model** that tries every schedule (src/model.tests). It draws runs of changes to gaps, open days, time zones and limits, with bookings, check-ins, undos, withdrawals, reinstatements and passing time. It compares whether each call is refused, each warning, what the check-in form is told of a day, and everyone's windows, held days, status, roster row and place at the desk, and each day's count.
- **Which day it is at the lab,** on both sides of its midnight and of summer time, for check-ins, bookings, windows and pages that are left open (src/lab_time.tests). Drawn runs of midnights, outages and slow presses check which day the check-in form saves (src/check_in_day.tests).
- **That each route refuses the wrong role,** and that no route at all tells a participant of others' visits, bookings, withdrawals or enrollments, or of how many take a day, staff's notes or a study's history (src/access.tests). Those tests can't find arguments for a few routes, and say which.
- That the screens and the CSV show what they're sent, the combined gaps in the chart, and the reason that someone can't finish.
- That each screen fits the longest notes and names, in Chromium, at four widths from 360 px (src/long_text.tests). Tables' cells aren't measured.
- Two leads' clicks and saves on one calendar, over drawn runs (src/closed_days.tests).
- The ID that's suggested, over drawn runs of enrolling and erasing, and the address on each line of a history.
- Accounts and invitations, including deleting one that's unused. Drawn runs of enrolling, correcting and erasing check that each address can reach its own records, and is sent nothing from any other (src/addresses.tests).
- Three people who ask for two places at once, a reinstatement as someone else asks for its day, two assistants at once, a lost reply and a crash. A press that arrives after a colleague's change doesn't undo that (src/decisions.tests), and a note that it overtakes isn't lost.
- Speed. test/largest_study.mjs runs 20 sessions over five years, with 190 gaps and 500 people. That includes sessions on consecutive days with every seventh day closed. Each screen and change of rules takes 0.8 seconds or less, and the script allows 3.
  - It also runs 500 people through 20 weekly sessions over five years, with 1 and 4 places a day. Each screen and save takes 0.25 seconds or less, and the script allows 1.
  - **The slowest case that's known** was measured by hand, at that size, with everyone booked. Only the last two sessions have to be on consecutive days, and every other day is closed until the last five weeks, so each search crosses the whole calendar. One participant's page then takes 4 seconds, the roster 3, and a change of rules 1, or 2.5 if it sets a limit. If the open weeks come first, Today takes 1.6 seconds, and it adds up the time of every study.

## Known limits
- An undo doesn't give back the booking that its check-in dropped.
- A reinstatement that can't give a booking back doesn't say which day it was.
- A slow Cancel can remove a newer booking.
- A record doesn't show whether its person can sign in.
- The check-in form has no ID or study, so two people with the same name get the same form.
- A participant's open page gets an empty refresh after anyone's save, so they could guess when someone was checked in, but not who.

## The code
Start at src/schedule.stet, which finds the earliest way to finish by postponing a session only when a rule forces it to. src/windows.stet builds every window from that. src/places.stet counts each day's places, and src/holds.stet works out what someone holds. src/amendments.stet saves each change of rules, src/serving.stet says what that does to held days, src/state.stet has the saved data, and src/access.stet says who may see it. The page is in site/, and share/ has what both sides use. After changing a saved type, run `stet accept`.

The page uses Stet's look, data tables, sortable list, dialogs, menus, tabs, toasts, tooltips, combobox and icons. It leaves out MultiSelect, since seven weekdays are quicker as checkboxes, and keyboard shortcuts, since a check-in is already two presses. Histories are lists of sentences, and not tables, and a day's places are a list of names. Stet has no calendar or chart, so those are drawn here.

## Putting it online
Stet's pages are experimental.

For a hosting service, run `stet release --verify --target x86_64-linux-gnu` and then `stet deploy docker`, which adds a Dockerfile and out/backup. Ship everything in out/, and give it these settings. `stet doc DEPLOY BACKUPS` has the rest.
- HOST=0.0.0.0 serves other machines, and PORT is 8080 by default. HOSTS lists the names that people call it by, separated by commas, such as lab.example.com or a router's nas.lan or nas.fritz.box. The server refuses any other, apart from an address or a local name such as localhost.
- STET_BEHIND_PROXY=https says that a proxy in front of it handles TLS. With no proxy, as on a local network, set it to `none`. Passwords and cookies then travel unencrypted.
- DATA is the folder that it saves in, which has to be on a disk that lasts. After the first start, set DATA_THERE=1, so that it won't start empty if that disk is missing. Back it up with `out/backup --from FOLDER --to NEW_FOLDER`, and never with cp.
- ADMIN_EMAIL and ADMIN_PASSWORD add a lead researcher. Use an address that's yours, since its mail can reset the password. If no lead can sign in, a new address adds another.
- SMTP is the mail relay's HOST:PORT, and SMTP_LOGIN is user:password@HOST if it needs a login. MAIL_FROM is the sender's address, and SITE_URL is where a mail's links lead.
