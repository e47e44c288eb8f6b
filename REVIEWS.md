# Reviews

## January 9, 2027, at 820f19a

Two bugs, both on the screens. I found no wrong window, status or count, no lost save, and no way to see someone else's dates.

The examples begin on March 1, 2027, in a study that runs on every day of March. Recall is 2 to 4 days after Learning. Retest is 3 to 5 days after Recall, and 8 to 10 after Learning.

### Bugs

**1. Staff can't read the end of a note.**
- **Input:** check someone in, or withdraw them, with this note, and open their record: "Pat's bus was canceled on Friday, so they came on Saturday morning instead. Dr. Okafor agreed by phone that we should run the session anyway and flag it. They had slept badly and had two coffees, so leave this Recall score out of the main analysis."
- **Right answer:** the history shows all of it. A note can have 500 characters, a visit outside its window has to have one, and no other screen or the CSV shows it.
- **What it did:** in Chromium it's cut to one line. At 1,280 px and at 2,560 px, it ends at "and flag it. Th…", after about 155 characters. At 390 px about 25 are left, so "Rang to say they have flu, and asked us not to call before the 20th." reads "Rang to say they have flu, …". Neither hovering nor clicking shows the rest. The whole note is saved.
- At 360 px, a line in the list of gaps is cut in the same way, to "The other gaps narrow this to 3 to …".

**2. The check-in form says that a visit on a closed day breaks the rules, when it doesn't.**
- **Input:** there's no limit, and March 1 is closed. The lab opens specially that day for Pat's Learning, and Pat comes for Recall on the 4th. On the 6th an assistant catches up on both, and begins by entering the 1st for Learning.
- **Right answer:** the form asks for a reason, and doesn't say that Pat can't finish. NOTES.md says that such a visit "needs a reason but doesn't by itself break the rules".
- **What it did:** it said, in red, "That day is outside their window, so they won't finish within the rules." With both visits recorded Pat was on track, and after Retest on the 9th Pat had finished within the rules. An assistant who believed it might leave the visit out, or change its date.

### For the owner to decide
NOTES.md allows each of these, but each could hurt someone. All have one place a day.

1. **A reinstatement that can't give the booking back tells nobody.** This is the open question in NOTES.md. Pat books the 5th and is withdrawn, Quinn books the 5th, and Pat is reinstated. The line is the plain "reinstated them.", and neither Pat's page nor the record mentions the 5th. Pat may still come that day. It's the same if the day was closed meanwhile.
2. **Checking in the wrong person loses their booking, even once it's undone.** Pat comes for Learning and books the 4th. Recall is recorded for Pat by mistake, and undone. Pat has no booking, holds the 5th and 10th, and isn't told. No screen says which day was booked. This is the harm that the last ticket mended for withdrawals.
3. **A check-in can leave someone waiting for a place, and the form doesn't say so.**
   - Pat comes for Learning, and holds the 5th and 10th. Others book the 4th and 9th, and Pat turns up on the 4th. The form says "Recording it breaks no rule, and takes nobody's place." Once it's recorded, Pat holds nothing and is waiting. Coming back on the 5th would have let Pat finish.
   - Pat books the 4th for Recall and comes, but it's only recorded on the 5th. Pat's held days have lapsed by then, and Quinn has booked the 9th. The form says "That day is in their window.", and Pat is left waiting, despite having kept the booking.
4. **A slow Cancel removes a newer booking.** Pat, booked for the 5th, presses Cancel, and the request takes 5 seconds to arrive. Meanwhile staff book the 6th for Pat. The Cancel then removes the 6th and its held days, and the history has no trace of either.

### What I tried
- **The built server, against my own search of every schedule.** I made about 35,000 random bookings, check-ins, undos, withdrawals, reinstatements and changes of gaps, closed days, time zone and limit. Most came from six callers at once. Windows, statuses, held days, Today and the CSV's statuses agreed at each of some 10,000 comparisons, no call gave a server error, and the records that I compared were the same after a kill and a restart.
- **Odd input:** IDs with quotes, formulas and control characters, addresses in other cases and spellings, the years 0 and 9999, bad time zones, and a warning that names 4,000 people.
- **Strangers:** a visitor's calls, and an assistant who is demoted with a record open.
- **The pages, in scenes:** double presses, lost and late replies, a colleague's change while a form is open, Back, a reload with unsaved settings, and midnight. I looked at screenshots from 360 px to 2,560 px.
- **Size:** 20 sessions over five years, with up to 1,000 people and a limit. Each screen's query took under 0.2 seconds. A study like README.md's slowest case took 3.4 seconds for a record and 2.5 for the roster, much as it says.
