// The first screen, which shows a participant when they can come back.
import icons { Icon }
import router
import ../../src/account
import ../../src/mine
import ../../src/outlook { Outlook }
import ./journey { Journey }
import ./shell { Shell }
import ./wording { day_text }

view HomeScreen() at "/" in Shell {
  live outlooks = await Server.mine.outlooks()
  live me = await Server.account.me()

  // Staff start at the front desk, unless they're also taking part in a study.
  live belongs_at_desk = @me.is_staff and @outlooks.is_empty()
  task go_to_desk {
    if @belongs_at_desk { router.replace("/today") }
  }

  if @belongs_at_desk { return }
  <title>"Your sessions"</title>
  <h1>"Your sessions"</h1>
  if @outlooks.is_empty() {
    <p class="empty">
      "You aren't in a study yet. Give the lab the address that you signed in with, and your dates will appear here."
    </p>
  }
  for outlook in @outlooks { <OwnStudy outlook={outlook}/> }
}

view OwnStudy(outlook: Outlook) {
  <article class="card stack">
    <hgroup class="lede">
      <p>{outlook.title}</p>
      <h2>{headline(outlook)}</h2>
    </hgroup>
    <Journey outlook={outlook} on.book={await Server.mine.book(outlook.id, outlook.next, value)}/>
    if not outlook.directions.is_blank() {
      <p class="directions"><Icon name={icons.map_pin}/>{outlook.directions}</p>
    }
  </article>
}

fn headline(outlook: Outlook) -> Text {
  if outlook.status is :withdrawn { return "You've left this study." }
  if outlook.status is :waiting {
    return "You're waiting for a place. Days will be offered here if room appears."
  }

  next = outlook.sessions.get(outlook.next) else return "You've finished every session. Thank you!"
  first = next.offered.first()
    else return "There's no day left that fits this study. Please get in touch with the lab."
  if outlook.booked is some(day) {
    return "You're booked for {next.name} {if day == outlook.today { "today" } else { "on {day_text(day, outlook.today)}" }}."
  }

  if first != outlook.today {
    return "Your first day for {next.name} is {day_text(first, outlook.today)}."
  }

  if next.offered.size == 1 {
    "Today is your last day for {next.name}."
  } else {
    "You can come for {next.name} today."
  }
}
