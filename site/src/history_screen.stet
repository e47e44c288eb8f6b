// The changes that have been made to a study's rules, newest first.
import locale
import time { Date }
import ../../share/protocol { Gap, days_text }
import ../../share/study { Limit, Weekday }
import ../../src/rule_changes { RuleChange }
import ../../src/study_history
import ./history { Byline }
import ./study_frame { StudyFrame }

view HistoryScreen(id: Text) at "/studies/{id}/history" in StudyFrame {
  live lines = await Server.study_history.lines(id)

  <section class="card stack">
    <h2>"Changes of rules"</h2>
    if @lines.is_empty() { <p class="empty">"No change of rules has been recorded."</p> }
    <ol class="list history">
      for i, line in @lines.reversed() key i {
        <li>
          <div>
            <p><Byline author={line.by}/></p>
            for j, change in line.changes key j { <p class="change">{change_text(change)}</p> }
          </div>
          <span class="muted">{locale.date_time(line.at)}</span>
        </li>
      }
    </ol>
  </section>
}

fn change_text(change: RuleChange) -> Text {
  match change {
    :gap(from, to, was, none) => "The gap from {from} to {to} was {gap_text(was)}, and was removed."
    :gap(from, to, was, became) =>
      sentence("The gap from {from} to {to}", gap_text(was), gap_text(became))
    :session_name(was, became) => sentence("A session's name", "“{was}”", "“{became}”")
    :first_day(was, became) => sentence("The first day", locale.date(was), locale.date(became))
    :last_day(was, became) => sentence("The last day", locale.date(was), locale.date(became))
    :zone(was, became) => sentence("The time zone", was, became)
    :weekdays(was, became) => sentence("The lab's week", week_text(was), week_text(became))
    :closed(days) => "Closed {dates_text(days)}."
    :reopened(days) => "Reopened {dates_text(days)}."
    :limit(was, none) => "The limit was {limit_text(was)}, and was removed."
    :limit(was, became) => sentence("The limit", limit_text(was), limit_text(became))
  }
}

fn sentence(subject: Str, was: Str, became: Str) -> Text {
  "{subject} was {was}, and became {became}."
}

fn gap_text(gap: Gap?) -> Text { gap.map(it => days_text(it.least, it.most)) else "not set" }

fn limit_text(limit: Limit?) -> Text {
  limit.map(it => "{it.with_noun("place", "places")} a day") else "not set"
}

fn week_text(open: [Weekday]) -> Text {
  Weekday.all.filter(day => open.has(day)).map(day => Text(day.label)).join(", ")
}

fn dates_text(days: [Date]) -> Text { days.sorted().map(day => locale.date(day)).join("; ") }
