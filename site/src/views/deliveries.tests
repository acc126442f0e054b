import test_tabs { css, open_tab }
import ../pages { deadlines, open_paper, problems }

with test_tabs

test "the table says what each delivery does" {
  tab = open_tab("/")
  open_paper(tab, "Opposition to Motion to Stay")
  expect tab.texts(css(".deliveries .remarks li")) == [
    "Serves Tidewater Cold Storage and Glenn Okafor.",
    "Serves nobody.",
    "The Dec 21 copy to Celia Park was emailed without consent.",
    "Serves Hattie Lindqvist.",
    "Serves Brightline Refrigeration.",
  ]
}

test "correcting a delivery's method moves the deadline" {
  tab = open_tab("/")
  tab.click("Edit the Jan 5 delivery to Celia Park")
  tab.click("Courier")
  tab.click("Save")
  expect deadlines(tab)[2] == "Brightline Refrigeration: Wed, Jan 20, 2027"
  expect tab.count(css(".deliveries .remarks")) == 2
}

test "deleting a delivery leaves its parties unserved" {
  tab = open_tab("/")
  open_paper(tab, "Second Request for Documents")
  tab.click("Edit the Nov 23 delivery to Priya Raman")
  tab.click("Delete")
  expect problems(tab)
    == ["Tidewater Cold Storage hasn’t been served", "Glenn Okafor hasn’t been served"]

  // Okafor has changed lawyers since, so one copy no longer does for both.
  expect tab.texts(css(".errand strong")) == ["Priya Raman", "Daniel Voss"]
}

test "a copy without the sealed attachment doesn't serve a party that's owed it" {
  tab = open_tab("/")
  tab.click("Record a delivery")
  tab.click("Save")
  expect tab.texts(css(".problem p"))[1].ends_with(
    "The Mar 1 copy to Daniel Voss left out sealed Exhibit C, which Glenn Okafor is owed."
  )
}
