# Notes

## Open questions
The brief is silent on these. Each says what the app does for now.

- **What if someone comes on a day that wasn't offered?** It happened, so it can be recorded, but only with a written reason. If that day breaks a gap, they're shown as outside the rules, and are offered no more days.
- **May the rules change once people are enrolled?** The sessions are fixed then, but the lead researcher can still change the gaps and the open days. The new rules apply to everyone, even to those who have finished. A change that would put someone outside the rules names them, and has to be confirmed.
- **Are sessions taken in order?** Yes, in the order that they're listed. Two can share a day, unless a gap keeps them apart.
- **Is there one lab?** Yes. Every assistant and lead researcher works on every study.

## Rules that always hold

### Windows
- Any day in an offered window leaves all the remaining sessions possible.
- Every day that leaves them all possible is offered.
- Nobody is offered a day that has passed, or one on which the lab is closed.
- Someone is shown as able to finish just when there's still a way to keep every gap.
- A gap that contradicts the others is refused, and one that doesn't is accepted.

### Attendance
- If two assistants check someone in for the same session, it's recorded once.
- A recorded day is never overwritten. Only the latest check-in can be undone, and the participant's history keeps who did that.
- Nobody is checked in for a day that hasn't come yet, or for a day before their previous session.
- A study's sessions aren't added or removed once it's open.

### Who may see and do what
- **A participant** sees only their own dates. They can book a day for their next session, and can't record or undo a visit.
- **An assistant** sees every study and participant, enrolls people, books for them, checks them in and withdraws them.
- **A lead researcher** does all of that, and is the only one who can create or change a study, erase a participant, or give someone a role.
- **Someone who has only made an account** sees no study until they're enrolled, and a visitor sees nothing.
