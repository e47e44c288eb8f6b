import ../share/protocol { max_sessions }

fn protocol_of(count: Size, gaps: List<Gap>) -> Protocol {
  Protocol { sessions: List.filled_by(count, i => "Session {i + 1}"), gaps }
}

test "gaps narrow each other, and a pair that nothing ties together has no largest gap" {
  protocol = protocol_of(4, [
    Gap { from: 0, to: 1, least: 2, most: 4 },
    Gap { from: 1, to: 2, least: 3, most: 5 },
    Gap { from: 0, to: 2, least: 8, most: 10 },
    Gap { from: 2, to: 3, least: 7, most: none },
  ])

  expect combine(protocol).map(it => (it.from, it.to, it.least, it.most)) == [
    (0, 1, 3, 4), (0, 2, 8, 9), (0, 3, 15, none), (1, 2, 4, 5), (1, 3, 11, none), (2, 3, 7, none),
  ]
}

test "the longest study that can be written down still agrees with itself" {
  chain =
    List.filled_by(max_sessions - 1, i => Gap { from: i, to: i + 1, least: 1_827, most: 1_827 })
  protocol = protocol_of(max_sessions, chain)
  expect agree(protocol)
  expect combine(protocol).has(Combined { from: 0, to: 19, least: 34_713, most: 34_713 })
}

type Small = Int where 0 <= it <= 3
type SmallGap { from: Small, to: Small, least: Small, slack: Small? }

// `most[a][b]` is the most days that b can come after a, by Floyd and Warshall's method.
test "combined gaps are the shortest paths through the gaps" (drawn: List<SmallGap>) {
  gaps = drawn.filter(it => it.from < it.to).map(it => Gap {
    from: it.from,
    to: it.to,
    least: it.least,
    most: it.slack.map(slack => it.least + slack),
  })

  var most = List.filled_by(4, a => List.filled_by(4, b => if b <= a { 0 } else { 1_000 }))
  for gap in gaps {
    most[gap.from][gap.to] = min(most[gap.from][gap.to], gap.most else 1_000)
    most[gap.to][gap.from] = min(most[gap.to][gap.from], -gap.least)
  }

  for via in 0..4 {
    for a in 0..4 {
      for b in 0..4 { most[a][b] = min(most[a][b], most[a][via] + most[via][b]) }
    }
  }

  protocol = protocol_of(4, gaps)
  expect agree(protocol) == [0, 1, 2, 3].all(a => most[a][a] >= 0)
  if not agree(protocol) { return }
  for pair in combine(protocol) {
    expect pair.least == -most[pair.to][pair.from]
    expect pair.most == if most[pair.from][pair.to] < 500 { most[pair.from][pair.to] } else { none }
  }
}
