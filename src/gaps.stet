// What a study's gaps mean when they're taken together, whatever the calendar says.
import time { DayNumber }
import ../share/protocol { Gap, Protocol }
import ./schedule { OpenDays, Situation }
import ./windows

// A hundred years, which is more than the longest gaps between the most sessions add up to.
const longest_span = 36_600

// Whether some schedule keeps every gap. If not, the gaps contradict each other.
pub fn agree(protocol: Protocol) -> Bool {
  claim result == any days: List<DayNumber> { is_kept_by(protocol, days) }

  windows.can_finish(always_open(protocol, longest_span))
}

spec fn is_kept_by(protocol: Protocol, days: [DayNumber]) -> Bool {
  days.size == protocol.sessions.size
    and (every i in 0..days.size { 0 <= days[i] <= longest_span })
    and (every i in 1..days.size { days[i - 1] <= days[i] })
    and every gap in protocol.gaps {
      days[gap.to] - days[gap.from] >= gap.least
        and if gap.most is some(most) { days[gap.to] - days[gap.from] <= most }
    }
}

// How far apart two sessions can really be. That's often narrower than their own gap.
pub data Combined { from: Int, to: Int, least: Int, most: Int? }

// Returns the combined gap between every pair of sessions. The gaps have to agree.
pub fn combine(protocol: Protocol) -> List<Combined> {
  count = protocol.sessions.size
  pulled = List.filled_by(count, session => pulled_far_ahead(protocol, session))
  var pairs = List<Combined>()
  for from in 0..count {
    for to in from + 1..count {
      least = Int(pulled[from][to]) - pulled[from][from]
      lag = Int(pulled[to][to]) - pulled[to][from]
      pairs.push(Combined { from, to, least, most: if lag <= longest_span { lag } else { none } })
    }
  }

  pairs
}

// With one session pulled far ahead and the rest as early as they can be, each later session is its
// smallest gap after it. Each earlier one is dragged along at its largest gap, or else left behind.
fn pulled_far_ahead(protocol: Protocol, session: Size) -> List<DayNumber> {
  always_open(protocol, 4 * longest_span).earliest(session, 3 * longest_span)
    else panic("the gaps agree, so there's a schedule")
}

fn always_open(protocol: Protocol, last: DayNumber) -> Situation {
  Situation {
    session_count: protocol.sessions.size,
    gaps: protocol.gaps,
    open: OpenDays { first: 0, last, weekdays: [1, 2, 3, 4, 5, 6, 7], closed: [] },
    attended: [],
    today: 0,
  }
}
