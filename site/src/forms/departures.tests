// Sealed material for a cleared party that had left the case by the paper's date.
import test_tabs { BrowserTab, css, open_tab }
import ../pages { deadlines, edit_person, pick, problems }

with test_tabs

const last_day = "Last day of its time in the case"
const had_left = "had left the case on Jan 3, 2027, before the paper’s date, so that clearance counts for nothing. Get it back or have it destroyed. The certificate will disclose it."

test "a clearance counts only if the party was still in the case on the paper's date" {
  tab = open_tab("/")
  tab.click("Edit paper")
  pick(tab, "Cleared to see attachment 1", "Roy Dunmore")
  tab.click("Save")
  tab.click("Record a delivery")
  tab.type("Sent to", "Roy Dunmore")
  tab.type("Sent on", "2027-01-06")
  tab.click("Exhibit C")
  tab.click("Save")
  expect problems(tab)[1] == "Sealed Exhibit C went to Roy Dunmore"

  edit_person(tab, "Roy Dunmore", last_day, "2027-01-04")
  expect not problems(tab).any(problem => problem.contains("Dunmore"))
  expect deadlines(tab)[2] == "Roy Dunmore: Mon, Jan 25, 2027"

  edit_person(tab, "Roy Dunmore", last_day, "2027-01-03")
  expect problems(tab)[1] == "Sealed Exhibit C went to Roy Dunmore"
  expect tab.texts(css(".problem p"))[1] == "Roy Dunmore {had_left}"
}

test "a copy leaks to a lawyer whose only cleared client had left" {
  tab = open_tab("/")
  edit_person(tab, "Tidewater Cold Storage", last_day, "2027-01-03")
  expect problems(tab)[0] == "Sealed Exhibit C went to Priya Raman"
  expect tab.texts(css(".problem p"))[0]
    == "On Jan 4 that lawyer acted for nobody who is cleared to see it. Tidewater Cold Storage {had_left}"
}
