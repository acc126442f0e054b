import test_tabs { css, open_tab }
import ../pages { deadlines, open_extended, open_paper }

with test_tabs

test "each entitled party has its own deadline, with the working shown" {
  tab = open_tab("/")
  expect deadlines(tab) == [
    "Tidewater Cold Storage: Tue, Jan 19, 2027",
    "Glenn Okafor: Not served",
    "Brightline Refrigeration: Fri, Jan 22, 2027",
    "Hattie Lindqvist: Not served",
  ]
  working = tab.texts(css(".working"))
  expect working[0]
    == "Served through Priya Raman, by hand on Jan 4. Counting 14 days from Jan 4 gives Jan 18, which is closed (Martin Luther King Jr. Day)."
  expect working[2]
    == "Served through Celia Park, by mail on Jan 5. Complete on Jan 8. Due 14 days from Jan 8."
}

test "court days skip the holidays, and run from the valid copy and not the invalid one" {
  tab = open_tab("/")
  open_paper(tab, "Opposition to Motion to Stay")
  expect deadlines(tab) == [
    "Tidewater Cold Storage: Tue, Dec 29, 2026",
    "Glenn Okafor: Tue, Dec 29, 2026",
    "Brightline Refrigeration: Wed, Dec 30, 2026",
    "Hattie Lindqvist: Tue, Jan 5, 2027",
  ]
}

test "the page says why the other parties aren't owed a copy" {
  tab = open_tab("/")
  open_paper(tab, "Second Request for Documents")
  expect tab.texts(css(".not-owed")) == [
    "Not owed a copy: Marlow Orchards (filed it), Roy Dunmore (left the case on Oct 30, 2026) and Hattie Lindqvist (joined on Nov 30, 2026).",
  ]
  expect deadlines(tab)[2] == "Brightline Refrigeration: Mon, Dec 28, 2026"
}

test "an extended row gives the agreed day, and still explains the ordinary deadline" {
  tab = open_extended("2027-02-02")
  expect deadlines(tab)[0] == "Tidewater Cold Storage: Tue, Feb 2, 2027"
  expect tab.texts(css(".extended")) == ["Extended by agreement"]
  expect tab.texts(css(".standing:first-child p")) == [
    "Served through Priya Raman, by hand on Jan 4. Counting 14 days from Jan 4 gives Jan 18, which is closed (Martin Luther King Jr. Day).",
    "The ordinary deadline, Tue, Jan 19, 2027, was extended by agreement to Tue, Feb 2, 2027.",
  ]
}

test "a row says why its reply isn't due on the agreed day" {
  extended = "The ordinary deadline, Tue, Jan 19, 2027, was extended by agreement to"
  (agreed, due, why) = each(
    (
      "2027-02-15",
      "Tue, Feb 16, 2027",
      "{extended} Mon, Feb 15, 2027. That day is closed (Presidents’ Day), so the reply is due on the next open one.",
    ),
    (
      "2029-01-02",
      "Outside the calendar",
      "{extended} Tue, Jan 2, 2029. Extend the court’s calendar to work out the deadline.",
    ),
    (
      "2027-01-19",
      "Tue, Jan 19, 2027",
      "The extension to Tue, Jan 19, 2027 has no effect, since the ordinary deadline is no earlier.",
    ),
  )

  tab = open_extended(agreed)
  expect deadlines(tab)[0] == "Tidewater Cold Storage: {due}"
  expect tab.texts(css(".extension")) == [why]
  expect tab.is_visible("Extended by agreement") == why.starts_with(extended)
}
