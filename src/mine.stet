// What a participant can do for themselves.
import server/backend { Now, User }
import ./access
import ./outlook { Outlook }
import ./state { State }

// Studies that they still have to come back for are first.
export query outlooks(user: User, db: State, now: Now) -> List<Outlook> {
  access.own_enrollments(db, user)
    .map(own => Outlook(own.study, own.id, own.enrollment, now))
    .sorted_by(outlook => not outlook.status.is_active())
}
