import ../rules/dates { date }
import ../rules/fixtures { cy, lee, march, moss, period, small_roster }
import ../rules/roster { Engagement }

type Day = Int where 1 <= it <= 14

test "a gap between two lawyers is a stretch of its own" {
  expect stretches(small_roster().parties[2], march(5), march(20)) == [
    Stretch { from: march(5), through: march(10), recipients: [:lawyer(lee)] },
    Stretch { from: march(11), through: march(11), recipients: [:party(cy)] },
    Stretch { from: march(12), through: march(20), recipients: [:lawyer(moss)] },
  ]
}

test "each day is in one stretch, which has that day's recipients" (spans: List<(Bool, Day, Day)>) {
  engagements = spans.map(((is_lee, from, through)) => Engagement {
    lawyer: if is_lee { lee } else { moss },
    period: if from <= through { period(from, through: through) } else { period(from) },
  })

  party = Party { ..small_roster().parties[0], engagements }
  found = stretches(party, march(3), march(12))
  for day in march(3).through(march(12)) {
    expect found.filter(it => it.from <= day and day <= it.through).map(it => it.recipients)
      == [party.recipients(day)]
  }
}

test "ticks are Mondays on a short scale, and months on a long one" {
  expect ticks(Scale { first: march(3), last: march(31) }).map(tick => tick.label)
    == ["Mar 8", "Mar 15", "Mar 22", "Mar 29"]
  expect ticks(Scale { first: date("2026-03-02"), last: march(1) }).map(tick => tick.label)
    == ["Jun 2026", "Sep 2026", "Dec 2026"]
}

test "any dates at all can be drawn" (one: Date, other: Date) {
  scale = scale_around([one, other], before: 10, after: 2)
  expect ticks(scale).size <= 7 and 0.0 < scale.middle_of(one) < 100.0
}
