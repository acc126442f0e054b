// Copies that come back undelivered.
import test_tabs { css, open_tab }
import ../pages {
  alerts, deadlines, fix_the_motion, mark_undelivered, open_paper, press, problems, retrieve,
  send_copy, statuses,
}

with test_tabs

const parks_mail = "Jan 5 delivery to Celia Park"
const wrong_day = "It can only have come back between the day it was sent and today."

test "a copy can come back on any day from its sending to today" {
  tab = open_tab("/")
  tab.click("Edit the {parks_mail}")
  tab.click("Came back undelivered")
  expect tab.value("Came back on") == "2027-03-01"
  for (day, refusal) in [
    ("2027-01-04", wrong_day),
    ("2027-03-02", wrong_day),
    ("", "Enter the day it came back."),
  ] {
    tab.type("Came back on", day)
    tab.click("Save")
    expect alerts(tab) == [refusal]
  }

  tab.type("Came back on", each("2027-01-05", "2027-03-01"))
  tab.click("Save")
  expect deadlines(tab)[2] == "Brightline Refrigeration: Not served"
}

test "a copy that came back stays in sight and serves nobody, and its leak is still open" {
  tab = open_tab("/")
  mark_undelivered(tab, parks_mail, "2027-01-11")
  expect problems(tab) == [
    "Sealed Exhibit C went to Celia Park",
    "Glenn Okafor hasn’t been served",
    "Brightline Refrigeration hasn’t been served",
    "Hattie Lindqvist hasn’t been served",
  ]

  why = "The Jan 5 copy to Celia Park came back undelivered on Jan 11."
  expect tab.texts(css(".problem p"))[0]
    .starts_with("The copy came back, but may have been opened.")
  expect tab.texts(css(".problem p"))[2] == why
  expect tab.attribute(css(".standing:nth-child(3) .missed"), "data-tip") == why
  expect tab.is_visible("Came back Jan 11")
  expect tab.texts(css(".deliveries .remarks li"))[2..]
    == ["Serves nobody.", why, "Sealed Exhibit C isn’t for this recipient."]

  retrieve(tab, "Celia Park", "2027-01-12")
  expect problems(tab).size == 3 and tab.is_visible("Came back Jan 11")
}

test "a copy that keeps its mark can't be saved as by hand, or as sent after it came back" {
  tab = open_tab("/")
  mark_undelivered(tab, parks_mail, "2027-01-11")
  tab.click("Edit the {parks_mail}")
  tab.type("Sent on", "2027-01-12")
  tab.click("Save")
  expect alerts(tab) == [wrong_day]
  tab.type("Sent on", "2027-01-05")
  tab.click("Hand")
  tab.click("Save")
  expect alerts(tab)
    == ["A hand delivery can’t come back undelivered. Change the method, or remove the mark."]

  tab.click("Came back undelivered")
  tab.click("Save")
  expect deadlines(tab)[2] == "Brightline Refrigeration: Tue, Jan 19, 2027"
}

test "a hand delivery can't be marked" {
  tab = open_tab("/")
  tab.click("Edit the Jan 4 delivery to Priya Raman")
  expect not tab.is_visible("Came back undelivered")
  tab.click("Courier")
  expect tab.is_visible("Came back undelivered")
}

test "coming back doesn't reopen a leak that was retrieved" {
  tab = open_tab("/")
  fix_the_motion(tab)
  mark_undelivered(tab, parks_mail, "2027-01-11")
  expect problems(tab) == ["Brightline Refrigeration hasn’t been served"]
}

test "an email that came back is sent again, and is disclosed for as long as it's marked" {
  tab = open_tab("/")
  open_paper(tab, "Second Request for Documents")
  mark_undelivered(tab, "Nov 23 delivery to Priya Raman", "2026-11-23")
  expect problems(tab)
    == ["Tidewater Cold Storage hasn’t been served", "Glenn Okafor hasn’t been served"]
  expect tab.texts(css(".came-back")) == [
    "This paper came back from praman@ramancole.example on Nov 23. A copy sent there still counts, but check the address first.",
  ]

  send_copy(tab, "Priya Raman", "Courier", "2026-11-30")
  expect deadlines(tab) == [
    "Tidewater Cold Storage: Mon, Jan 4, 2027",
    "Glenn Okafor: Mon, Jan 4, 2027",
    "Brightline Refrigeration: Mon, Dec 28, 2026",
  ]
  expect statuses(tab)[2] == "Ready"
  tab.click("Certificate")
  expect tab.texts(css(".certificate h2")) == ["Certificate of Service"]
  expect tab.texts(css(".disclosure")) == [
    "The copy sent to Priya Raman by email on November 23, 2026, at praman@ramancole.example, came back undelivered on November 23, 2026.",
  ]

  press(tab, ["Close", "Edit the Nov 23 delivery to Priya Raman", "Came back undelivered", "Save"])

  expect deadlines(tab)[..2]
    == ["Tidewater Cold Storage: Wed, Dec 23, 2026", "Glenn Okafor: Wed, Dec 23, 2026"]
  tab.click("Certificate")
  expect tab.count(css(".certificate li")) == 3 and tab.count(css(".disclosure")) == 0
}

test "a copy that's sent again to the address it came back from still counts" {
  tab = open_tab("/")
  mark_undelivered(tab, parks_mail, "2027-01-11")
  send_copy(tab, "Celia Park", "Mail", "2027-01-12")
  expect deadlines(tab)[2] == "Brightline Refrigeration: Fri, Jan 29, 2027"
}

test "on the timeline, a copy that came back isn't hidden by one that was sent on the same day" {
  tab = open_tab("/")
  mark_undelivered(tab, parks_mail, "2027-01-05")
  send_copy(tab, "Celia Park", "Hand", "2027-01-05")
  missed = tab.bounding_box(css(".standing:nth-child(3) .missed"))
  expect missed.x + missed.width * 0.75 < tab.bounding_box(css(".standing:nth-child(3) .served")).x
}
