import test_tabs { BrowserTab, css, open_tab }
import ../pages {
  alerts, deadlines, edit_person, file_the_motion, key_in, open_paper, press, problems, remarks_on,
  statuses,
}

with test_tabs

fn open_people() -> BrowserTab {
  tab = open_tab("/")
  tab.click("People")
  tab
}

test "the service list is for the day that's asked about" {
  tab = open_people()
  expect tab.texts(css(".route"))[2..] == [
    "Daniel Voss, on paper or at dan@vosslaw.example",
    "Not in the case that day",
    "Celia Park, on paper only",
    "Directly, on paper only",
  ]
  tab.type("Whom to serve on", "2026-10-30")
  expect tab.texts(css(".route"))[2..] == [
    "Priya Raman, on paper or at praman@ramancole.example",
    "Directly, on paper only",
    "Celia Park, on paper or at cpark@parkyoon.example",
    "Not in the case that day",
  ]
  expect tab.texts(css(".lawyer:nth-child(2) .dated")) == [
    "Tidewater Cold Storage from Mar 20, 2026",
    "Glenn Okafor Mar 20, 2026 to Dec 30, 2026",
    "praman@ramancole.example from Mar 20, 2026",
  ]
}

test "nobody is named to serve until the day that's asked about is a whole, real one" {
  set_time_limit(120s)
  tab = open_people()
  for entry in ["12/30/26", "11/31/2026", ""] {
    if entry == "" {
      tab.type("Whom to serve on", "")
    } else {
      key_in(tab, "Whom to serve on", entry)
    }

    expect tab.count(css(".route, .day-line")) == 0 and tab.count(css("li.party")) == 6
    expect tab.texts(css("main [role=status]")) == ["Enter a whole, real day to see whom to serve."]
  }

  for (entry, name) in [("12/30/2026", "Priya Raman"), ("12/31/2026", "Daniel Voss")] {
    key_in(tab, "Whom to serve on", entry)
    expect tab.texts(css(".route"))[2].starts_with(name) and tab.count(css(".day-line")) == 6
    expect tab.count(css("main [role=status]")) == 0
  }
}

test "a lawyer whose last day is the day of delivery still covers the client" {
  tab = open_tab("/")
  edit_person(tab, "Glenn Okafor", "Last day of lawyer 1", "2027-01-04")
  expect deadlines(tab)[1] == "Glenn Okafor: Tue, Jan 19, 2027"
}

test "a party can be served through a second lawyer, but not by her copy that was retrieved" {
  set_time_limit(120s)
  tab = open_tab("/")
  file_the_motion(tab)
  press(tab, ["People", "Edit Glenn Okafor", "Add dates of acting"])
  tab.type("Lawyer 3", "Celia Park")
  tab.type("First day of lawyer 3", "2027-01-01")
  tab.click("Save")
  expect tab.texts(css(".route"))[2]
    == "Daniel Voss, on paper or at dan@vosslaw.example; or Celia Park, on paper only"

  tab.click("Papers")
  expect statuses(tab)[0] == "Filed" and deadlines(tab)[1] == "Glenn Okafor: Thu, Jan 21, 2027"
  expect remarks_on(tab, "905 Union Avenue, Millbrook")[0] == "Serves Brightline Refrigeration."
}

test "removing a consent undoes the emails that rested on it" {
  tab = open_people()
  tab.click("Edit Priya Raman")
  tab.click("Remove consent 1")
  tab.click("Save")
  tab.click("Papers")
  open_paper(tab, "Second Request for Documents")
  expect problems(tab)
    == ["Tidewater Cold Storage hasn’t been served", "Glenn Okafor hasn’t been served"]
}

test "a half-filled party says what it lacks, one thing at a time" {
  tab = open_people()
  tab.click("New party")
  tab.click("Add dates of acting")
  tab.click("Add a consent")
  tab.click("Save")
  for (problem, field, entry) in [
    ("Enter a name.", "Name", "Ida Lane"),
    ("Enter an address for service.", "Address", "2 Elm Street"),
    ("Each consent needs a whole email address.", "Email of consent 1", "ida@lane.example"),
    ("Choose a lawyer in each row.", "Lawyer 1", "Celia Park"),
  ] {
    expect alerts(tab) == [problem]
    tab.type(field, entry)
  }

  tab.type("Last day of lawyer 1", "2027-02-28")
  expect alerts(tab) == ["The last day of a lawyer’s acting can’t be before its first."]
  tab.type("Last day of lawyer 1", "")
  tab.click("Save")

  // The party's own consent is no use while it has a lawyer, who has none.
  expect tab.texts(css(".route")).last() == "Celia Park, on paper only"
}

test "a name of nothing but a zero-width space is no name" {
  tab = open_people()
  tab.click("Edit Celia Park")
  tab.type("Name", "\u{200b}")
  tab.click("Save")
  expect alerts(tab) == ["Enter a name."]
}

test "someone who's still named can't be deleted, and someone who isn't can" {
  tab = open_people()
  tab.click("Edit Daniel Voss")
  tab.click("Delete")
  expect alerts(tab)[0].starts_with("A party or a delivery still names this lawyer.")
  tab.click("Cancel")
  tab.click("Edit Roy Dunmore")
  tab.click("Delete")
  expect tab.count(css("li.party")) == 5 and tab.count(css(".lawyer")) == 4
}

test "a form can't save a lawyer whom another tab has deleted" {
  (tab, other) = (open_people(), open_people())
  other.click("New lawyer")
  other.type("Name", "Eve Stone")
  other.type("Address", "9 Oak Street")
  other.click("Save")
  tab.click("Edit Hattie Lindqvist")
  tab.click("Add dates of acting")
  tab.type("Lawyer 1", "Eve Stone")
  other.click("Undo")
  tab.click("Save")
  expect alerts(tab)
    == ["The case has changed since this form was opened. Cancel, and open it again."]
}

test "a party's band runs only while it's in the case" {
  tab = open_people()
  band = css("li.party:nth-child(4) .band")
  line = css("li.party:nth-child(4) .day-line")
  tab.type("Whom to serve on", "2026-10-25")
  expect tab.bounding_box(band).overlaps(tab.bounding_box(line))
  tab.type("Whom to serve on", "2026-11-05")
  expect not tab.bounding_box(band).overlaps(tab.bounding_box(line))
}
