import test_tabs { BrowserTab, css, open_tab }
import ../pages {
  alerts, deadlines, drop_file, fix_the_motion, open_elsewhere, pick, plant, press, problems, saved,
  statuses, type_address,
}
import ../rules/calendar { Closure }
import ../rules/case_file { Change }
import ../rules/dates { date }
import ../rules/holidays

with test_tabs

fn fill(tab: BrowserTab, entries: [(Str, Str)]) {
  for (field, entry) in entries { tab.type(field, entry) }
}

fn start_case(tab: BrowserTab, changes_the_tick: Bool = false) {
  press(tab, ["Case", "New case…"])
  if changes_the_tick { tab.click("Keep this calendar") }
  fill(tab, [
    ("Case title", "Ash v. Birch"),
    ("Court", "County Court"),
    ("Case number", "27-1"),
    ("Who signs the certificates", "Jo Reed"),
  ])
  tab.click("Save")
}

test "a case goes from nothing to a certificate" {
  tab = open_tab("/")
  start_case(tab)
  tab.click("New lawyer")
  fill(tab, [("Name", "Lou Elm"), ("Address", "3 Elm Street")])
  tab.click("Save")
  for name in ["Ash", "Birch", "Cedar"] {
    tab.click("New party")
    fill(tab, [("Name", name), ("Address", "1 {name} Road")])
    if name != "Ash" {
      tab.click("Add dates of acting")
      tab.type("Lawyer 1", "Lou Elm")
    }

    tab.click("Save")
  }

  tab.click("Papers")
  tab.click("Add the first paper")
  tab.type("Title", "Motion to Strike")
  pick(tab, "Filed by", "Ash")
  tab.click("Save")
  expect tab.texts(css(".errand p")) == ["For Birch and Cedar, by hand, courier or mail."]
  tab.click("Record delivery to Lou Elm")
  tab.click("Save")
  tab.click("Certificate")
  expect tab.texts(css(".certificate li")) == ["Birch", "Cedar"].map(name => {
    "{name}, Defendant. Served through counsel, Lou Elm, by hand on March 1, 2027, at 3 Elm Street. Reply due Monday, March 15, 2027."
  })

  expect tab.texts(css(".court, .caption p, .signer"))
    == ["County Court", "Ash v. Birch", "No. 27-1", "Jo Reed"]
}

test "an empty case says what to do on each screen, and can be undone" {
  tab = open_tab("/")
  start_case(tab)
  expect tab.is_visible("Add everyone in the case, including your own client.")
  tab.click("Calendar")
  expect tab.is_visible("A deadline appears here once a party has been served.")
  tab.click("Papers")
  expect tab.is_disabled("New paper") and tab.is_visible("Add people")
  tab.click("Undo last change")
  expect tab.is_visible("start your own case")
}

test "a new case leaves the sample's calendar behind, and keeps that of a real case" {
  tab = open_tab("/")
  for weekday in ["Saturday", "Friday"] {
    tab.click("Calendar")
    tab.click(weekday)
    start_case(tab)
    tab.click("Calendar")
    expect tab.is_checked(weekday)
  }
}

test "a new case has the whole of the supplied calendar, or if it's kept, the whole of the last" {
  set_time_limit(120s)
  (is_from_sample, changes_the_tick) = (each(true, false), each(false, true))
  var last = sample.sample_case()
  if not is_from_sample { last.caption.title = "Elm v. Fir" }
  for change in [
    Change.set_weekday(6, false),
    :set_weekday(5, true),
    :close_day(Closure { day: date("2027-03-02"), reason: "Snow" }),
    :reopen_day(date("2027-02-15")),
    :extend_calendar(2025),
    :extend_calendar(2029),
  ] {
    last = last.changed(change)
  }

  tab = open_tab("/")
  plant(tab, last)
  start_case(tab, changes_the_tick)
  is_kept = is_from_sample == changes_the_tick
  expect saved(tab).court == if is_kept { last.court } else { holidays.court_calendar(2026, 2028) }
}

test "a case that's saved to a file opens in another browser" {
  tab = open_tab("/")
  fix_the_motion(tab)
  other = open_elsewhere(tab)
  expect other.is_visible("Ready to certify.") and deadlines(other) == deadlines(tab)
}

test "a file with a blank address opens, but has no certificate until that's entered" {
  tab = open_tab("/")
  press(tab, ["Case", "Save to a file"])
  hand = `"method":"hand","day":"2027-01-04","address":`
  drop_file(
    tab,
    tab.downloads()[0].text().replace(hand + `"44 Harbor Square, Port Alder"`, hand + `""`),
  )
  fix_the_motion(tab)
  expect problems(tab) == ["The Jan 4 delivery to Priya Raman has no address"]
  expect tab.is_disabled("Certificate") and statuses(tab)[0] == "1 to fix"

  tab.click("Enter the address of the Jan 4 delivery to Priya Raman")
  type_address(tab, "Courtroom 4")
  tab.click("Save")
  tab.click("Certificate")
  expect tab.texts(css(".certificate li"))[0].contains("January 4, 2027, at Courtroom 4.")
}

test "a file that isn't a case changes nothing" {
  tab = open_tab("/")
  drop_file(tab, `{"papers": []}`)
  expect alerts(tab)
    == ["That isn’t a case file from this page, or it has been damaged. Nothing was changed."]
  tab.click("Cancel")
  expect tab.is_disabled("Undo last change")
}

test "a file in which a party or a lawyer has no name changes nothing" {
  tab = open_tab("/")
  fix_the_motion(tab)
  press(tab, ["Case", "Save to a file"])
  before = tab.stored(:unsent, "case")
  for (name, blank) in [("Hattie Lindqvist", ""), ("Celia Park", "  ")] {
    drop_file(tab, tab.downloads()[0].text().replace(name, blank))
    expect alerts(tab)
      == ["That isn’t a case file from this page, or it has been damaged. Nothing was changed."]
    tab.click("Cancel")
    expect tab.stored(:unsent, "case") == before
  }
}

test "there's a warning before work is replaced" {
  tab = open_tab("/")
  press(tab, ["Case", "New case…"])
  expect not tab.is_visible("Save it to a file first")
  tab.click("Cancel")
  press(tab, ["Case", "Case details…"])
  tab.type("Case number", "27-CV-9")
  tab.click("Save")
  press(tab, ["Case", "Open a case…"])
  tab.click("Save it to a file first")
  expect tab.downloads().map(file => file.name) == ["Case 27-CV-9.json"]
  tab.click("Open the sample case")
  expect tab.is_visible("District Court of Alder County · No. 26-CV-0418")
}

test "the page says so if what it saved can't be read" {
  tab = open_tab("/")
  expect tab.count(css(".unreadable")) == 0
  tab.store(:unsent, "case", "damaged")
  tab.reload()
  expect tab.count(css(".unreadable")) == 1
}

test "a form that was opened on one case doesn't put its caption on another" {
  (tab, other) = (open_tab("/"), open_tab("/"))
  press(tab, ["Case", "Case details…"])
  tab.type("Who signs the certificates", "Al Moor")
  start_case(other)
  tab.click("Save")
  expect other.texts(css("h1")) == ["Ash v. Birch"]
  expect alerts(tab)
    == ["The case has changed since this form was opened. Cancel, and open it again."]
}
