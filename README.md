# Session Windows

Session Windows schedules experiments that have several sessions. A lead researcher lists the sessions, the smallest and largest gaps between pairs of them, and the days that the lab is open. Assistants check people in. The app combines all of that to show each participant when they can come back, and to show staff who can still finish within the rules.

A study can limit each day's places. Everyone who has begun or booked then holds a place for each session that they have left, so that nobody who starts finds a later session full.

- **Participants** see their windows on a calendar, and can book a day to see what it leaves for the later sessions. They also see the days that are held for them.
- **Assistants** start at a list of who can come today, with those on their last day first. They enroll people, check them in, withdraw and reinstate them, see who takes each day's places, read each study's history of changes to its rules, and download the visits as CSV.
- **Lead researchers** also design the studies, set their limits under Settings, are warned before a change of rules strands anyone, and give out roles. Any lead can demote or disable another.

The CSV has IDs and sessions' names exactly as they're saved, except that anything which could run as a formula, such as =1+1, gets a ' in front. **Import the IDs into a spreadsheet as text,** or it will turn 007 into 7.

NOTES.md has the rest of the rules.

## Trying it
It needs Stet, and Node 22.15 or later. Start the server from this folder:

    ADMIN_EMAIL=you@example.com ADMIN_PASSWORD=a-long-password stet run --watch

1. Open http://127.0.0.1:8081, and sign in with that address and password. You're the first lead researcher.
2. Under **Studies**, press **New study**. Call it Word pairs, make its first day today and its last day 30 days from now, and press **Create study**.
3. Use the pencils to rename Session 1 to Learning, and Session 2 to Recall. Add a third session called Retest.
4. Press **Add a gap** for each of these, and then **Save gap**.

   | From | To | Smallest gap | Largest gap |
   |-|-|-|-|
   | Learning | Recall | 2 | 4 |
   | Recall | Retest | 3 | 5 |
   | Learning | Retest | 8 | 10 |

5. Press **Open for enrollment**, and then **Open**.
6. Under **Participants**, press **Enroll someone**, give the name Pat, and press **Enroll**.
7. Click Pat's name, press **Check in for Learning**, and then **Record visit**.

Pat's record now offers **Recall 3 or 4 days from today, and Retest 8 or 9 days from today.** If today were March 1, those would be March 4 and 5, and March 9 and 10. Recall isn't offered 2 days from today, though its own gap allows that, because Retest would then have to come by day 7 and no sooner than day 8.

If you give a participant an address, they're invited to sign in and see their own dates. Invitations are printed in the terminal until mail is set up.

These commands run the checks:

    stet test --scripts    # the tests, and two scripts that run the built server
    stet prove             # the proofs

## What's proved
The proofs are about the server's calls that return, and take Stet's store at its word. They don't cover the screens, and they rest on [three things that are only tested](#whats-only-tested). A "way to finish" is a day for each remaining session, in order and within every gap, on open days that haven't passed. A "full day" is one that's full for that person. The files named here are in src/.

**Windows and statuses** (mine.stet, records.stet, outlook.stet, standing.stet, roster.stet, desk.stet)
- A window has exactly the days that are part of a way to finish with no full day. After a booking, each later window has exactly the days that go with it. This is proved from the saved data to the reply that a participant or the staff get.
- Unless someone has withdrawn, they're within the rules just when they've finished within them or have a way to finish. They're waiting just when each such way has a full day.
- A row of the roster has that status, the next two weeks of the window and its last day. Someone is due today just when their window has today.

**Bookings** (booking.stet, withdrawal.stet, rules/bookings.stet)
- A participant can book any day of their next window, and nobody can book any other day.
- A check-in, an undo or a withdrawal drops a booking, and someone who is withdrawn has none.
- Reinstating someone books no day but the one that their latest withdrawal dropped, and only if their visits haven't changed since.
- A withdrawal sets a booking aside unless it had lapsed. A reinstatement gives it back just when it's still set aside and its day is in their next window.

**Places** (places.stet, holds.stet)
- A day is full for someone just when they have no place on it and the others take them all.
- Days that are held afresh are the latest way to finish that has no full day and begins with the booked day, if there's one. Someone who has begun or booked in a limited study gets them whenever there's such a way, unless they're withdrawn, and nobody else does.
- A booking or a check-in changes nobody else's record, and a day that someone holds is never full for them.

**Check-ins** (attendance.stet, verdicts.stet, mutation_claims.stet, rules/visits.stet)
- A session is recorded once. A recorded day is never overwritten, and only the latest can be undone. Each check-in and undo adds a line that names the session, the day and who did it.
- A new visit isn't after the lab's today, before the previous visit, or for someone who is withdrawn. It's for today, unless the call says that the assistant chose its day.
- A visit that wasn't offered is marked so, and has a reason. One that's offered today isn't refused, and nor is one with a reason refused for lack of room.
- The form is told that someone will be waiting just when their saved record would be, if nothing else changes first. A visit is judged to break the rules just when there's no way to finish from its day.

**Changes of rules** (protocols.stet, studies.stet, amendments.stet, serving.stet, mutation_claims.stet, rules/studies.stet)
- A gap is refused if no schedule could keep it with the others, even with the lab open every day. Any other is accepted from a lead whose screen is up to date, if it hurts nobody, and the other gaps stay.
- Setting a gap, the calendar or a limit needs a warning whenever it would hurt someone, and the first two need none otherwise. Someone is hurt if they'd be put outside the rules, lose a booking, or go from on track to waiting. Removing a gap or renaming a session hurts nobody.
- Saving the calendar closes and reopens the days that it names, and leaves every other as it was.
- Held days stay if they're still a way to finish and there's still a limit, and handing out new ones puts no day over it, or further over it. A limit isn't lowered below what's taken on any day from today on.
- An open study keeps its number of sessions. Each change to its rules adds a line with who made it and when, and no line is altered, or removed before its study is.

**Privacy and roles** (privacy.stet, main.stet, rules.stet, rules/permissions.stet, rules/visits.stet)
- Apart from which days are full for them, no reply to a participant depends on anyone else's record, on a study that they aren't in, or on staff's notes. This leaves out signing in, mail and timing, and trusts each record to belong to the right account.
- All that a participant can change in a study is their own booking and held days. Only a lead can change a study or erase a participant.
- Only four functions can open a saved record, apart from its indexes.
- An enrollment begins with no visits or booking, and never moves to another study. Any change to it but a booking or a hold is a new revision.

## What's checked on every save
These rules aren't proved, but the server refuses any change that would break one (src/rules/).
- Held days are a way to finish, and no hold gives anyone a new place on a day that's then over the limit. Nothing is held with no limit or by someone who is withdrawn, and in a limited study a booking is always held.
- No change to a study gives anyone a booking, and no study's gaps contradict each other.
- An enrollment is in an open study, and has no more visits than that has sessions. When it's given an address or an owner, it belongs to the account that has that address, or to nobody if it has none.
- A deleted study leaves no history or erased IDs behind.

## What's only tested
The proofs take three things on trust: which day it is at the lab (`lab_time.today`), whether the lab is open on a day (`Calendar.is_open_on`), and whose places count against someone (`access.others`). Those are tested, as is everything below. The main test runs the whole server beside a slow model that tries every schedule (src/model.tests).

- **Windows and statuses.** Tests cover gathering people and their full days into the roster, Today and the CSV, the combined gaps in the chart, and the reason that someone can't finish.
- **Bookings.** Tests show that staff can book each offered day. They also show that a day which is set aside is saved, stays while its owner is away, and is then booked again and named in the history.
- **Places.** Tests show that held days are worked out afresh at each check-in, undo and reinstatement, and cover three people who ask for two places at once.
- **Check-ins.** Tests cover the form's other verdicts, its words, and which date it sends around the lab's midnight. They also cover saving the visit, two assistants at once, a lost reply and a crash.
- **Changes of rules.** Tests cover who gets new held days and in what order, which decides some warnings, and that those days are saved. They also cover whom a warning names, refusing the wrong warning, a line's old and new values, and which days two leads' forms send.
- **Privacy and roles.** Tests cover signing in, invitations, and that nothing from a record gets into an account's name. They show that each route refuses the wrong role and tells a participant nothing of the others, but can't find arguments for a few routes, and say which.
- **Decisions.** Tests show that erasing, undoing, withdrawing, reinstating and deleting are refused from a screen that's out of date.
- **Screens.** Tests read back what the screens show, including the suggested ID and the example above. They check in Chromium that the longest notes and names fit from 360 px, apart from tables' cells.
- **Speed.** test/largest_study.mjs runs 20 sessions over five years, with 190 gaps and 500 people. Each screen and change of rules takes 0.8 seconds or less, and the script allows 3. With weekly sessions and a limit, each takes about 0.25 seconds or less, and it allows 1.

## Known limits
- An undo doesn't give back the booking that its check-in dropped.
- A reinstatement that can't give a booking back doesn't say which day it was.
- A slow Cancel can remove a newer booking.
- A record doesn't show whether its person can sign in.
- The check-in form has no ID or study, so two people with the same name get the same form.
- A participant's open page gets an empty refresh after anyone's save, so they could guess when someone was checked in, but not who.
- At the largest size, a record can take 4 seconds to open, and the roster 3. That happens if two sessions have to be on consecutive days and every other day is closed for years. Today adds up the time of every study.

## The code
Start at src/schedule.stet, which finds the earliest way to finish by postponing a session only when a rule forces it to. src/windows.stet builds every window from that. src/places.stet counts each day's places, and src/holds.stet works out what someone holds. src/verdicts.stet judges a visit's day, and src/attendance.stet records it. src/amendments.stet saves each change of rules, and src/serving.stet says what that does to held days.

src/state.stet has the saved data, src/rules.stet lists the rules on each save, and src/access.stet says who may see what. The page is in site/, and share/ has what both sides use. After changing a saved type, run `stet accept`.

The page uses Stet's look, data tables, sortable list, dialogs, menus, tabs, toasts, tooltips, combobox and icons. It leaves out MultiSelect, since seven weekdays are quicker as checkboxes, and keyboard shortcuts, since a check-in is already two presses. Histories are lists of sentences, and not tables, and a day's places are a list of names. Stet has no calendar or chart, so those are drawn here.

## Putting it online
Stet's pages are experimental.

For a hosting service, run `stet release --verify --target x86_64-linux-gnu` and then `stet deploy docker`, which adds a Dockerfile and out/backup. Ship everything in out/, and give it these settings. `stet doc DEPLOY BACKUPS` has the rest.
- HOST=0.0.0.0 serves other machines, and PORT is 8080 by default. HOSTS lists the names that people call it by, separated by commas, such as lab.example.com or a router's nas.lan or nas.fritz.box. The server refuses any other, apart from an address or a local name such as localhost.
- STET_BEHIND_PROXY=https says that a proxy in front of it handles TLS. With no proxy, as on a local network, set it to `none`. Passwords and cookies then travel unencrypted.
- DATA is the folder that it saves in, which has to be on a disk that lasts. After the first start, set DATA_THERE=1, so that it won't start empty if that disk is missing. Back it up with `out/backup --from FOLDER --to NEW_FOLDER`, and never with cp.
- ADMIN_EMAIL and ADMIN_PASSWORD add a lead researcher. Use an address that's yours, since its mail can reset the password. The server also starts without them, but then nobody is a lead. If no lead can sign in, a new address adds another.
- SMTP is the mail relay's HOST:PORT, and SMTP_LOGIN is user:password@HOST if it needs a login. MAIL_FROM is the sender's address, and SITE_URL is where a mail's links lead.
