import ./calendar { Calendar }
import ./fixtures { di, lee, march, motion, sent, small_case }

// Each is mailed to Lee for Bo and Cy on the 8th, and handed to Lee on the 11th for Bo alone, so
// both of Bo's copies are complete on the 11th. Di is never served.
fn one_of_each_reply() -> Case {
  paper = motion([
    sent(:lawyer(lee), :mail, 8),
    sent(:lawyer(lee), :hand, 11),
    sent(:party(di), :email, 9),
  ])
  case = small_case([
    paper,
    Paper { ..paper, id: PaperId(2), title: "Notice", kind: :notice },
    Paper { ..paper, id: PaperId(3), title: "Request", kind: :discovery },
    Paper { ..paper, id: PaperId(4), title: "Opposition", kind: :opposition },
  ])

  Case { ..case, court: Calendar { ..case.court, last: march(31) } }
}

test "each served party's deadline is listed once, and those past the calendar are counted" {
  expect deadlines(one_of_each_reply()).map(row => "{row.day} {row.name}: {row.title}") == [
    "2027-03-25 Bo: Motion",
    "2027-03-25 Cy: Motion",
    "2027-03-18 Bo: Opposition",
    "2027-03-18 Cy: Opposition",
  ]
  expect count_off_calendar(one_of_each_reply()) == 2
}
