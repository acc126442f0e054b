import test_tabs { BrowserTab, css, in_row, open_tab }
import ../pages {
  alerts, deadlines, edit_person, extend, fix_the_motion, open_extended, open_paper, press,
  set_kind, toggle_confirmation,
}

with test_tabs

fn open_january() -> BrowserTab {
  tab = open_tab("/")
  tab.click("Calendar")
  for _ in 0..2 { tab.click("Previous month") }
  tab
}

test "the month shows its closed days and its deadlines, under the right weekdays" {
  tab = open_january()
  expect tab.texts(css(".shut .date"))
    == ["1", "2", "3", "9", "10", "16", "17", "18", "23", "24", "30", "31"]
  expect tab.texts(css(".day:has(.reply) .date")) == ["5", "19", "22"]
  expect tab.texts(css(".reply"))
    == ["Hattie Lindqvist", "Tidewater Cold Storage", "Brightline Refrigeration"]
  friday = tab.bounding_box(css(".weekday", text: "Fri"))
  expect (tab.bounding_box("January 1, 2027, closed").x - friday.x).abs() < 1.0
}

test "the table has every deadline, the latest first, and leads to its paper" {
  tab = open_january()
  expect tab.texts(css(".agenda tbody td:first-child")) == [
    "Fri, Jan 22, 2027", "Tue, Jan 19, 2027", "Tue, Jan 5, 2027", "Wed, Dec 30, 2026",
    "Tue, Dec 29, 2026", "Tue, Dec 29, 2026", "Mon, Dec 28, 2026", "Wed, Dec 23, 2026",
    "Wed, Dec 23, 2026",
  ]
  tab.click(in_row("Hattie Lindqvist", "Opposition to Motion to Stay"))
  expect tab.texts(css("h2")) == ["Opposition to Motion to Stay"]
}

test "each row of the table names the party that must reply, and the paper" {
  tab = open_january()
  expect tab.texts(css(".agenda th")) == ["Reply due", "Party", "Paper"]
  expect tab.texts(css(".agenda tbody td"))[..12] == [
    "Fri, Jan 22, 2027", "Brightline Refrigeration", "Motion to Compel Inspection",
    "Tue, Jan 19, 2027", "Tidewater Cold Storage", "Motion to Compel Inspection",
    "Tue, Jan 5, 2027", "Hattie Lindqvist", "Opposition to Motion to Stay",
    "Wed, Dec 30, 2026", "Brightline Refrigeration", "Opposition to Motion to Stay",
  ]
}

test "closing a day moves a deadline off it, and opening a holiday moves one back" {
  tab = open_january()
  tab.click("January 22, 2027, 1 reply due")
  tab.click("Save")
  expect alerts(tab) == ["Say why the court is closed."]
  tab.type("Reason", "Snow")
  tab.click("Save")
  tab.click("January 18, 2027, closed")
  tab.click("Open this day")
  tab.click("Papers")
  expect deadlines(tab)[0] == "Tidewater Cold Storage: Mon, Jan 18, 2027"
  expect deadlines(tab)[2] == "Brightline Refrigeration: Mon, Jan 25, 2027"
}

test "deadlines follow the days of the week, of which one has to stay open" {
  tab = open_january()
  for day in ["Monday", "Tuesday", "Wednesday", "Friday", "Thursday"] { tab.click(day) }
  expect not tab.is_checked("Thursday")
  expect tab.is_visible("The court has to be open on at least one day of the week.")
  tab.click("Papers")
  expect deadlines(tab)[0] == "Tidewater Cold Storage: Thu, Jan 21, 2027"
}

test "a deadline outside the calendar waits for the calendar to reach it" {
  tab = open_tab("/")
  edit_person(tab, "Roy Dunmore", "First day of its time in the case", "2025-01-01")
  tab.click("New paper")
  tab.type("Title", "Early motion")
  tab.type("Dated", "2025-06-20")
  tab.click("Save")
  tab.click("Record delivery to Roy Dunmore")
  tab.type("Sent on", "2025-06-20")
  tab.click("Save")
  expect deadlines(tab) == ["Roy Dunmore: Outside the calendar"]
  tab.click("Calendar")
  expect tab.is_visible("1 deadline falls outside it, and isn’t listed here.")
  tab.click("Add 2025")
  expect tab.count(css(".alert.warning")) == 0
  tab.click("Papers")
  expect deadlines(tab) == ["Roy Dunmore: Mon, Jul 7, 2025"]
}

test "a crowded day shows how many replies are due" {
  tab = open_tab("/")
  tab.click("New paper")
  tab.type("Title", "Motion")
  tab.click("Save")
  for name in ["Priya Raman", "Daniel Voss", "Celia Park", "Hattie Lindqvist"] {
    tab.click("Record delivery to {name}")
    tab.click("Save")
  }

  tab.click("Calendar")
  expect tab.texts(css(".day:has(.reply) > *")) == ["15", "4 replies"]
}

test "an extended deadline is on its agreed day in the month, and is marked in the table" {
  tab = open_extended("2027-01-26")
  press(tab, ["Calendar", "Previous month", "Previous month"])
  expect tab.texts(css(".day:has(.reply) .date")) == ["5", "22", "26"]
  expect tab.texts(css(".agenda tbody td:first-child"))[..3]
    == ["Tue, Jan 26, 2027 Extended", "Fri, Jan 22, 2027", "Tue, Jan 5, 2027"]
}

// How many deadlines the Calendar lists, and who it says hasn't been served.
fn accounted_for(tab: BrowserTab) -> (Int, List<Text>) {
  tab.click("Calendar")
  found = (tab.count(css(".agenda tbody tr")), tab.texts(css(".unserved li")))
  expect tab.count(css(".unserved")) == min(1, found.1.size)
  tab.click("Papers")
  found
}

test "each party that has no deadline because it hasn't been served is named, with its paper" {
  set_time_limit(120s)
  motion = "Motion to Compel Inspection"
  tab = open_tab("/")
  expect accounted_for(tab) == (9, ["{motion}: Glenn Okafor and Hattie Lindqvist"])
  open_paper(tab, "Opposition to Motion to Stay")
  press(tab, ["Calendar", css(".unserved button")])
  expect tab.texts(css("h2")) == [motion]

  set_kind(tab, "Notice (no reply)")
  expect accounted_for(tab) == (7, [])
  set_kind(tab, "Motion (14 days)")
  fix_the_motion(tab)
  expect accounted_for(tab) == (11, [])
  edit_person(tab, "Celia Park", "Address", "1 New Street, Millbrook")
  expect accounted_for(tab) == (10, ["{motion}: Brightline Refrigeration"])

  toggle_confirmation(tab, "Jan 5", "Celia Park")
  expect accounted_for(tab) == (11, [])
  tab.click("Calendar")
  expect tab.texts(css(".agenda tbody td"))[3..6]
    == ["Fri, Jan 22, 2027", "Brightline Refrigeration", motion]
}

test "deadlines that are listed, outside the calendar or not yet running are all accounted for" {
  set_time_limit(120s)
  tab = open_tab("/")
  for name in ["Tidewater Cold Storage", "Brightline Refrigeration"] {
    extend(tab, name, "2029-01-02")
  }

  open_paper(tab, "Second Request for Documents")
  press(tab, ["Edit the Nov 23 delivery to Celia Park", "Delete"])
  expect accounted_for(tab)
    == (
      6,
      [
        "Second Request for Documents: Brightline Refrigeration",
        "Motion to Compel Inspection: Glenn Okafor and Hattie Lindqvist",
      ],
    )
  tab.click("Calendar")
  expect tab.is_visible("2 deadlines fall outside it, and aren’t listed here.")
}
