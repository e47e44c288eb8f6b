# Session Windows

A scheduler for experiments that have several sessions. A lead researcher lists the sessions, the smallest and largest gaps between pairs of them, and the days that the lab is open. Assistants check people in. The app combines all of that to show each participant when they can come back, and to show staff who can still finish within the rules.

- **Participants** see their windows on a calendar, and can book a day to see what it leaves for the later sessions.
- **Assistants** start at a list of who can come today, with those on their last day first. They enroll people, check them in, and download the visits as CSV.
- **Lead researchers** also design the studies, are warned before a change of rules strands anyone, and give out roles. Any lead can demote or disable another.

NOTES.md has the rules, and the questions that the brief left open.

## Starting it
It needs Stet, and Node 22.15 or later.

    ADMIN_EMAIL=you@example.com ADMIN_PASSWORD=a-long-password stet run --watch

Open http://127.0.0.1:8081 and sign in with those, as the first lead researcher. Under Studies, create one, set its gaps, open it and enroll someone. Invitations are printed in the terminal until mail is set up. The server also starts with no settings, but then nobody is a lead.

    stet test --scripts    # the tests, and two scripts that run the built server
    stet prove             # the proofs

## What's proved
- **A window has exactly the days that work.** Any day in it leaves a way to take all of the remaining sessions, in order, on open days and within every gap. No such day is left out, and none has passed. This is proved from a saved study, the days attended and today's date (src/situations.stet).
- **Someone who hasn't withdrawn has a status that's within the rules just when they've finished within them, or still can** (src/standing.stet).
- **The test for contradictory gaps is exact.** It passes just when some schedule of up to a hundred years keeps them all (src/gaps.stet). That no saved study fails it is checked on every save.
- **A check-in for a session that's already recorded changes nothing,** and any other that succeeds records that session on that day (`record_once`, in src/attendance.stet).
- **No mutation breaks these rules** (src/rules.stet):
  - A recorded day is never overwritten, and only the latest can be removed. Either change to the visits adds a line to the history, in the name of whoever made it.
  - A new visit isn't after the lab's today, or before the previous one.
  - All that a participant can change in a study is their own booking.
  - Only a lead can change a study or erase a participant, and an open study keeps its number of sessions.
- **Only three functions can open a saved participant's record.** One opens it just for its owner, one needs a member of staff, and one is private to the rules.

## What's only tested
- That the screens show those windows and statuses. That includes the later windows after a booking, the roster, today's list and the CSV.
- Which day it is in the lab's time zone.
- That a participant learns nothing of anyone else's dates. One test tries every route as each role, and another compares what they're sent with and without someone else's visit.
- That a gap which fits is accepted, the combined gaps in the chart, the reason that someone can't finish, and the warning before a change of rules.
- Two assistants at once, a lost reply, an out-of-date screen and a crash.
- Speed. test/largest_study.mjs runs 20 sessions over five years, with 190 gaps and 500 people.

## The code
Start at src/schedule.stet, which finds the earliest way to finish by postponing a session only when a rule forces it to. src/windows.stet builds every window from that. src/state.stet has the saved data, and src/access.stet says who may see it. The page is in site/, and share/ has what both sides use. After changing a saved type, run `stet accept`.

The page uses Stet's look, data tables, sortable list, dialogs, menus, tabs, toasts, tooltips, combobox and icons. It leaves out MultiSelect, since seven weekdays are quicker as checkboxes, and keyboard shortcuts, since a check-in is already two presses. Stet has no calendar or chart, so those are drawn here.

## Putting it online
Stet's pages are experimental.

For a hosting service, run `stet release --verify --target x86_64-linux-gnu` and then `stet deploy docker`, which adds a Dockerfile and out/backup. Ship everything in out/, and give it these settings. `stet doc DEPLOY BACKUPS` has the rest.
- HOST=0.0.0.0 serves other machines, and PORT is 8080 by default. HOSTS lists the names that people call it by, separated by commas, such as lab.example.com or a router's nas.lan or nas.fritz.box. The server refuses any other, apart from an address or a local name such as localhost.
- STET_BEHIND_PROXY=https says that a proxy in front of it handles TLS. With no proxy, as on a local network, set it to `none`. Passwords and cookies then travel unencrypted.
- DATA is the folder that it saves in, which has to be on a disk that lasts. After the first start, set DATA_THERE=1, so that it won't start empty if that disk is missing. Back it up with `out/backup --from FOLDER --to NEW_FOLDER`, and never with cp.
- ADMIN_EMAIL and ADMIN_PASSWORD add a lead researcher. Use an address that's yours, since its mail can reset the password. If no lead can sign in, a new address adds another.
- SMTP is the mail relay's HOST:PORT, and SMTP_LOGIN is user:password@HOST if it needs a login. MAIL_FROM is the sender's address, and SITE_URL is where a mail's links lead.
