// What a study's gaps mean when they're taken together, whatever the calendar says.
import time { DayNumber }
import ../share/protocol { Gap, Protocol, max_sessions }
import ./schedule { OpenDays, Situation }
import ./windows

// A hundred years, which is more than the longest gaps between the most sessions add up to.
const longest_span = 36_600

// The most days that a gap can name.
const longest_gap = 1_827

// Whether some schedule keeps every gap. If not, the gaps contradict each other.
pub fn agree(protocol: Protocol) -> Bool {
  claim result == any days: List<DayNumber> { is_kept_by(protocol, days) }

  // The search stops at `longest_span`, but any schedule that works can be squeezed into that.
  prove every days: List<DayNumber> {
    if is_kept_by(protocol, days) {
      always_open(protocol, longest_span).is_finished_by(squeezed(days))
    }
  }

  windows.can_finish(always_open(protocol, longest_span))
}

pub spec fn is_kept_by(protocol: Protocol, days: [DayNumber]) -> Bool {
  is_in_order(protocol, days) and every gap in protocol.gaps { keeps(gap, days) }
}

pub spec fn is_in_order(protocol: Protocol, days: [DayNumber]) -> Bool {
  days.size == protocol.sessions.size and every i in 1..days.size { days[i - 1] <= days[i] }
}

pub spec fn keeps(gap: Gap, days: [DayNumber]) -> Bool {
  gap.to < days.size
    and days[gap.to] - days[gap.from] >= gap.least
    and if gap.most is some(most) { days[gap.to] - days[gap.from] <= most }
}

// Only the proof uses this. It begins on day 0, and cuts each wait down to the longest that a gap
// can name.
fn squeezed(days: [DayNumber]) -> List<DayNumber> {
  require 1 <= days.size <= max_sessions
  require every i in 1..days.size { days[i - 1] <= days[i] }
  claim never panics
  claim result.size == days.size and is_squeezed(result, days)

  var short: List<DayNumber> = [0]
  for i in 1..days.size {
    // Any two days so far are as far apart as they were, or else still beyond any gap's reach.
    invariant short.size == i and is_squeezed(short, days)

    short.push(short[i - 1] + min(Int(days[i]) - days[i - 1], longest_gap))
  }

  short
}

spec fn is_squeezed(short: [DayNumber], days: [DayNumber]) -> Bool {
  short.size <= days.size and every to in 0..short.size {
    0 <= short[to] <= to * longest_gap and every from in 0..=to {
      0
        <= min(days[to] - days[from], longest_gap)
        <= short[to] - short[from]
        <= days[to] - days[from]
    }
  }
}

// How far apart two sessions can really be. That's often narrower than their own gap.
pub data Combined { from: Int, to: Int, least: Int, most: Int? }

// Returns the combined gap between every pair of sessions. The gaps have to agree.
pub fn combine(protocol: Protocol) -> List<Combined> {
  count = protocol.sessions.size
  pulled = List.filled_by(count, session => pulled_far_ahead(protocol, session))
  var pairs = List<Combined>()
  for from in 0..count {
    for to in from + 1..count {
      least = Int(pulled[from][to]) - pulled[from][from]
      lag = Int(pulled[to][to]) - pulled[to][from]
      pairs.push(Combined { from, to, least, most: if lag <= longest_span { lag } else { none } })
    }
  }

  pairs
}

// With one session pulled far ahead and the rest as early as they can be, each later session is its
// smallest gap after it. Each earlier one is dragged along at its largest gap, or else left behind.
fn pulled_far_ahead(protocol: Protocol, session: Size) -> List<DayNumber> {
  always_open(protocol, 4 * longest_span).earliest(session, 3 * longest_span)
    else panic("the gaps agree, so there's a schedule")
}

fn always_open(protocol: Protocol, last: DayNumber) -> Situation {
  Situation {
    session_count: protocol.sessions.size,
    gaps: protocol.gaps,
    open: OpenDays(0, last, weekdays: [1, 2, 3, 4, 5, 6, 7], closed: []),
    attended: [],
    today: 0,
  }
}
