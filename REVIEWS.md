# Reviews

## January 9, 2027, at 820f19a

Two bugs, both on the screens. I found no wrong window, status or count, no lost save, and no way to see someone else's dates.

The examples begin on March 1, 2027, in a study that runs on every day of March. Recall is 2 to 4 days after Learning. Retest is 3 to 5 days after Recall, and 8 to 10 after Learning.

### Bugs

**1. Staff can't read the end of a note.**
- **Input:** check someone in, or withdraw them, with this note, and open their record: "Pat's bus was canceled on Friday, so they came on Saturday morning instead. Dr. Okafor agreed by phone that we should run the session anyway and flag it. They had slept badly and had two coffees, so leave this Recall score out of the main analysis."
- **Right answer:** the history shows all of it. A note can have 500 characters, a visit outside its window has to have one, and no other screen or the CSV shows it.
- **What it did:** in Chromium it's cut to one line. At 1,280 px and at 2,560 px, it ends at "and flag it. Th…", after about 155 characters. At 390 px about 25 are left, so "Rang to say they have flu, and asked us not to call before the 20th." reads "Rang to say they have flu, …". Neither hovering nor clicking shows the rest. The whole note is saved.
- At 360 px, a line in the list of gaps is cut in the same way, to "The other gaps narrow this to 3 to …".

**2. The check-in form says that a visit on a closed day breaks the rules, when it doesn't.**
- **Input:** there's no limit, and March 1 is closed. The lab opens specially that day for Pat's Learning, and Pat comes for Recall on the 4th. On the 6th an assistant catches up on both, and begins by entering the 1st for Learning.
- **Right answer:** the form asks for a reason, and doesn't say that Pat can't finish. NOTES.md says that such a visit "needs a reason but doesn't by itself break the rules".
- **What it did:** it said, in red, "That day is outside their window, so they won't finish within the rules." With both visits recorded Pat was on track, and after Retest on the 9th Pat had finished within the rules. An assistant who believed it might leave the visit out, or change its date.

### For the owner to decide
NOTES.md allows each of these, but each could hurt someone. All have one place a day.

1. **A reinstatement that can't give the booking back tells nobody.** This is the open question in NOTES.md. Pat books the 5th and is withdrawn, Quinn books the 5th, and Pat is reinstated. The line is the plain "reinstated them.", and neither Pat's page nor the record mentions the 5th. Pat may still come that day. It's the same if the day was closed meanwhile.
2. **Checking in the wrong person loses their booking, even once it's undone.** Pat comes for Learning and books the 4th. Recall is recorded for Pat by mistake, and undone. Pat has no booking, holds the 5th and 10th, and isn't told. No screen says which day was booked. This is the harm that the last ticket mended for withdrawals.
3. **A check-in can leave someone waiting for a place, and the form doesn't say so.**
   - Pat comes for Learning, and holds the 5th and 10th. Others book the 4th and 9th, and Pat turns up on the 4th. The form says "Recording it breaks no rule, and takes nobody's place." Once it's recorded, Pat holds nothing and is waiting. Coming back on the 5th would have let Pat finish.
   - Pat books the 4th for Recall and comes, but it's only recorded on the 5th. Pat's held days have lapsed by then, and Quinn has booked the 9th. The form says "That day is in their window.", and Pat is left waiting, despite having kept the booking.
4. **A slow Cancel removes a newer booking.** Pat, booked for the 5th, presses Cancel, and the request takes 5 seconds to arrive. Meanwhile staff book the 6th for Pat. The Cancel then removes the 6th and its held days, and the history has no trace of either.

### What I tried
- **The built server, against my own search of every schedule.** I made about 35,000 random bookings, check-ins, undos, withdrawals, reinstatements and changes of gaps, closed days, time zone and limit. Most came from six callers at once. Windows, statuses, held days, Today and the CSV's statuses agreed at each of some 10,000 comparisons, no call gave a server error, and the records that I compared were the same after a kill and a restart.
- **Odd input:** IDs with quotes, formulas and control characters, addresses in other cases and spellings, the years 0 and 9999, bad time zones, and a warning that names 4,000 people.
- **Strangers:** a visitor's calls, and an assistant who is demoted with a record open.
- **The pages, in scenes:** double presses, lost and late replies, a colleague's change while a form is open, Back, a reload with unsaved settings, and midnight. I looked at screenshots from 360 px to 2,560 px.
- **Size:** 20 sessions over five years, with up to 1,000 people and a limit. Each screen's query took under 0.2 seconds. A study like README.md's slowest case took 3.4 seconds for a record and 2.5 for the roster, much as it says.

## January 9, 2027, a second review, at 8d86f31

The code is the same as above, so those two bugs still stand. I looked where that review didn't: accounts and mail, upgrades, damaged files, and the built server's pages in Chromium. I found three more bugs, all on the screens, and each needs an uncommon input. I found no wrong window and no way to see someone else's dates.

### Bugs

**1. A check-in form that began with yesterday's date refuses today's, and records yesterday.**
- **Input:** in the study above, with no limit, Pat comes for Learning on March 1, so the 5th is the last day for Recall. The desk has Today open on the 5th, and is offline overnight. Pat turns up on the 6th. The assistant presses "Check in" on the old list, which says that it "couldn't be brought up to date". The network then comes back, and they wait two minutes.
- **Right answer:** the form accepts the 6th, which is now the lab's today, and asks for a reason. It doesn't go on suggesting the 5th with no warning.
- **What it did:** in a scene, the list behind the form caught up. The form still had the 5th, and said "That day is in their window." Typing the 6th was refused with "Value must be 03/05/2027 or earlier." With the 5th put back, "Record visit" saved that day, and Pat was on track despite coming a day late.
- It's the same with no outage, if the form is just left open past the lab's midnight.

**2. When two leads close different days, the second is asked to choose without being shown what changed.**
- **Input:** on January 9, two leads open a study's Settings. One clicks January 29. The other closes February 23 and saves. The first then presses "Save calendar".
- **Right answer:** both days end up closed, or the question says that February 23 was closed.
- **What it did:** in Chromium, "This changed while you were editing", "Keep mine" and "Use theirs" appeared under February 28, which nobody had touched, squeezed to one word a line. February 23 was drawn as open. "Keep mine" and a second save reopened it, and it could be booked. Only the study's history says that it was reopened.

**3. On Today, a long session name is printed over the text beside it.**
- **Input:** call a session "Delayed cued recall and recognition test in the scanner", which is 55 characters of the 60 allowed. Have someone's window for it open this week, and look at Today at 1,280 px.
- **Right answer:** both the name and "Window opens" can be read.
- **What it did:** under "The next 7 days", the name ran through "Window opens" and out of the card, so that neither could be read where they met. They already overlap at 35 characters, with "Delayed recall and recognition test". A name of 56 also runs out of "Checked in today".
- At 390 px, the button "Check in for" that session makes a participant's record 460 px wide.

### For the owner to decide
1. **A record looks the same whether or not its person can sign in.** It shows just their address, even if their account is disabled or they haven't used their invitation. If the mail server rejects the address, only the log says so, and People says "Invited". Staff may think that someone can see their dates when they can't.
2. **Correcting an earlier visit's date loses a booking that's still good.** Pat is recorded for the 1st and 5th, and books the 10th. Learning was really on the 2nd, so staff undo both visits and record them again. The 10th is still offered, but Pat has no booking. NOTES.md allows this, and it's akin to item 2 of the review above, but here the right person was checked in.
3. **The check-in form has a name and a session, but no ID or study.** Two people who are both called Wei Wang get the same form, and Today's side lists have no IDs either.

### What I tried
- **Upgrades:** data that was saved by builds of 3ee1430, 7bddcbf and 47caf03, each killed while running. Records, histories, sign-ins and the CSV were the same under this build, and someone who was withdrawn earlier was reinstated with the plain line.
- **Accounts:** joining with an invited address, disabling an invitation, two leads demoting each other at once 200 times, and restarts with ADMIN_EMAIL set to a disabled, invited or participant's address. One lead was always left, and no existing account was promoted.
- **Mail:** 400 invitations in a row, and a relay that's down across a kill and then rejects or defers some addresses. The others all arrived.
- **A shared computer:** signing out with a second tab and a note open, Back afterwards, and a session that ends in the middle of a check-in. Nothing was shown to the next person, and the note was kept for the same one.
- **The pages in Chromium:** six locales and far time zones, dark mode, long names, odd numbers in the gaps and the limit, a double press on a warning, dragging sessions on a slow line, jumping between records with a form open, and the CSV's download. With 20 sessions, 190 gaps and 1,500 people, the six screens that I timed each loaded in under 2 seconds.
- **Damaged files:** each of the data folder's files cut short or missing. It refused to start with no log. A log that's cut short loses its last saves, and the server says so as it starts.
- **A release:** `stet release` passed, and its program kept to HOSTS, STET_BEHIND_PROXY and DATA_THERE. I couldn't try `--verify`, `stet deploy docker` or out/backup, since the tools that they need weren't installed.
