import ./calendar { Calendar }
import ./dates { date }
import ./fixtures { bo, di, lee, march, motion, sent, small_case }

// Each is mailed to Lee for Bo and Cy on the 8th, and handed to Lee on the 11th for Bo alone, so
// both of Bo's copies are complete on the 11th. Di is never served.
fn one_of_each_reply() -> Case {
  paper = motion([
    sent(:lawyer(lee), :mail, 8),
    sent(:lawyer(lee), :hand, 11),
    sent(:party(di), :email, 9),
  ])
  case = small_case([
    paper,
    Paper { ..paper, id: PaperId(2), title: "Notice", kind: :notice },
    Paper { ..paper, id: PaperId(3), title: "Request", kind: :discovery },
    Paper { ..paper, id: PaperId(4), title: "Opposition", kind: :opposition },
  ])

  Case { ..case, court: Calendar { ..case.court, last: march(31) } }
}

test "each served party's deadline is listed once, and those past the calendar are counted" {
  expect deadlines(one_of_each_reply()).map(row => "{row.day} {row.name}: {row.title}") == [
    "2027-03-25 Bo: Motion",
    "2027-03-25 Cy: Motion",
    "2027-03-18 Bo: Opposition",
    "2027-03-18 Cy: Opposition",
  ]
  expect count_off_calendar(one_of_each_reply()) == 2
}

test "whoever hasn't been served is named, on each paper but a notice" {
  expect unserved(one_of_each_reply()).map(row => (row.title, row.parties.map(it => it.id)))
    == [("Motion", [di]), ("Request", [di]), ("Opposition", [di])]
}

fn with_extension(paper: Int, party: PartyId, day: Date) -> Case {
  one_of_each_reply().changed(:put_extension(ReplyId { paper: PaperId(paper), party }, day))
}

// Bo's ordinary deadline is Thursday the 25th, and the 27th and 28th are a weekend.
test "an extension moves its own deadline to a later open day, and no other" {
  (agreed, due) = each((24, 25), (25, 25), (26, 26), (27, 29), (28, 29), (31, 31))
  var expected = deadlines(one_of_each_reply())
  (expected[0].day, expected[0].is_extended) = (march(due), due > 25)
  expect deadlines(with_extension(1, bo, march(agreed))) == expected
}

test "an extension that the calendar doesn't reach is counted, and not guessed" {
  var case = with_extension(1, bo, date(each("2027-03-31", "2027-04-01", "9999-12-31")))
  case = case.changed(:close_day(calendar.Closure { day: march(31), reason: "Snow" }))
  expect deadlines(case) == deadlines(one_of_each_reply())[1..] and count_off_calendar(case) == 3
}

test "a party that's unserved, needs no reply or is off the calendar has no extended deadline" {
  (paper, party) = each((1, di), (2, bo), (3, bo))
  case = with_extension(paper, party, march(30))
  expect deadlines(case) == deadlines(one_of_each_reply()) and count_off_calendar(case) == 2
}
