// The front desk's screen, where assistants check in whoever arrives.
import extra/data_table
import ../../src/desk { Due, Slot, StudyCount, Upcoming }
import ./check_in { Arrival, CheckInDialog }
import ./shell { Shell }
import ./wording { count_text, day_text, fullness }

view TodayScreen() at "/today" in Shell {
  live desk = await Server.desk.today()
  var arrival: Arrival? = none

  <title>"Today"</title>
  <hgroup>
    <h1>"Today"</h1><p>"Everyone whose window is open, across all of the studies."</p>
  </hgroup>
  <dl class="stats">
    <div><dt>"Can come today"</dt><dd>{@desk.due.size}</dd></div>
    <div>
      <dt>"Booked for today"</dt><dd>{@desk.due.count(due => due.booked == due.slot.today)}</dd>
    </div>
    <div>
      <dt>"On their last day"</dt><dd>{@desk.due.count(due => due.urgency is :last_day)}</dd>
    </div>
    <div><dt>"Checked in"</dt><dd>{@desk.arrived.size}</dd></div>
  </dl>
  <div class="desk">
    <DueTable due={@desk.due} on.arrive={@arrival = arrival_of(value)}/>
    <div class="stack">
      if not @desk.counts.is_empty() {
        <CountList counts={@desk.counts}/>
        <WaitingList waiting={@desk.waiting}/>
      }
      <ArrivedList arrived={@desk.arrived}/>
      <UpcomingList upcoming={@desk.upcoming}/>
    </div>
  </div>
  if @arrival is some(chosen) {
    <CheckInDialog arrival={chosen} on.close={@arrival = none}/>
  }
}

fn arrival_of(slot: Slot) -> Arrival {
  Slot { id, name, session, session_name, today, .. } = slot
  Arrival { id, name, session, session_name, today }
}

view DueTable(due: List<Due>, on.arrive: Slot) {
  live columns = [
    data_table.column("slot.name", "Participant", also_shows: ["slot.code"]),
    data_table.column("slot.session_name", "Session", cell_class: "wrap", also_shows: [
      "slot.study",
    ]),
    data_table.column("urgency", "Window"),
    data_table.actions_column("Check in", width: 120),
  ]
  live table = data_table.table(due, row => row.slot.id, @columns)

  <div class="stack">
    <data_table.Search table={@table} label="Find someone who can come today"/>
    <data_table.Table table={@table} label="Can come today" empty="Nobody's window includes today.">
      view cell(row, field) {
        slot = row.slot
        match field {
          "slot.name" => <div class="two-lines">
            <a href="/participants/{slot.id}">{slot.name}</a><small>{slot.code}</small>
          </div>
          "slot.session_name" => <div class="two-lines">
            <span>{slot.session_name}</span><small>{slot.study}</small>
          </div>
          "urgency" => <DueWindow due={row}/>
          else => <button aria-label="Check in {slot.name}" on.click={on.arrive(slot)}>
            "Check in"
          </button>
        }
      }
    </data_table.Table>
    if due.size > 10 { <data_table.Footer table={@table}/> }
  </div>
}

view DueWindow(due: Due) {
  live today = due.slot.today

  <div class="two-lines">
    <span class="badge {due.urgency.tone}">{due.urgency.label}</span>
    if due.urgency is :last_day {
      <small>
        if due.booked is none { "Not booked" } else { "Booked today" }
      </small>
    } else if due.booked is some(day) and day != @today {
      <small>"Booked for {day_text(day, @today)}"</small>
    } else {
      <small>"By {day_text(due.last_day, @today)}"</small>
    }
  </div>
}

view CountList(counts: [StudyCount]) {
  <section class="card stack">
    <h2>"Places today"</h2>
    <ul class="list counts">
      for count in counts {
        state = fullness(count.taken, count.limit)
        <li>
          <div class="two-lines"><a href="/studies/{count.id}/places">{count.title}</a></div>
          <div class="two-lines when">
            <span>{count_text(count.taken, count.limit)}</span>
            if state is not :has_room { <span class="badge {state.tone}">{state.label}</span> }
          </div>
        </li>
      }
    </ul>
  </section>
}

view WaitingList(waiting: [Slot]) {
  <section class="card stack">
    <h2>"Waiting for a place"</h2>
    if waiting.is_empty() { <p class="muted">"Nobody who has begun is waiting."</p> }
    <ul class="list waiting">
      for slot in waiting {
        <li><SlotText slot={slot}/><small class="muted">{slot.study}</small></li>
      }
    </ul>
  </section>
}

view ArrivedList(arrived: [Slot]) {
  <section class="card stack">
    <h2>"Checked in today"</h2>
    if arrived.is_empty() { <p class="muted">"Nobody has come yet."</p> }
    <ul class="list arrived">
      for slot in arrived key (slot.id, slot.session) { <li><SlotText slot={slot}/></li> }
    </ul>
  </section>
}

view UpcomingList(upcoming: [Upcoming]) {
  <section class="card stack">
    <h2>"The next 7 days"</h2>
    if upcoming.is_empty() {
      <p class="muted">"There are no bookings, and no windows open."</p>
    }
    <ul class="list upcoming">
      for coming in upcoming key coming.slot.id {
        <li>
          <SlotText slot={coming.slot}/>
          <div class="two-lines when">
            <span>{day_text(coming.day, coming.slot.today)}</span>
            <small>
              if coming.is_booked { "Booked" } else { "Window opens" }
            </small>
          </div>
        </li>
      }
    </ul>
  </section>
}

view SlotText(slot: Slot) {
  <div class="two-lines">
    <a href="/participants/{slot.id}">{slot.name}</a>
    <small>{slot.session_name}</small>
  </div>
}
