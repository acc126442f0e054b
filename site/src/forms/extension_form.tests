import test_tabs { BrowserTab, css, open_tab }
import ../pages {
  alerts, deadlines, extend, mark_undelivered, open_elsewhere, open_paper, overtaken, press,
  read_certificate, send_copy, set_kind, sign, start_extension, statuses,
}

with test_tabs

const tidewater: Text = "Tidewater Cold Storage"
const motion: Text = "Motion to Compel Inspection"
const request: Text = "Second Request for Documents"
const opposition: Text = "Opposition to Motion to Stay"

// The rows of the Calendar's table that name this party or paper, the latest first.
fn listed(tab: BrowserTab, name: Str) -> List<Text> {
  tab.click("Calendar")
  cells = tab.texts(css(".agenda tbody td"))
  tab.click("Papers")
  var days = List<Text>()
  for row in cells.chunks(3) {
    if row.has(name) { days.push(row[0]) }
  }

  days
}

test "an extension is saved with the case and in its file" {
  set_time_limit(120s)
  tab = open_tab("/")
  extend(tab, tidewater, "2027-02-02")
  other = open_elsewhere(tab)
  for (shown, reloads) in [(tab, false), (tab, true), (other, false)] {
    if reloads { shown.reload() }
    expect deadlines(shown)[0] == "{tidewater}: Tue, Feb 2, 2027"
    expect shown.texts(css(".extension")) == [
      "The ordinary deadline, Tue, Jan 19, 2027, was extended by agreement to Tue, Feb 2, 2027.",
    ]
    expect listed(shown, motion) == ["Tue, Feb 2, 2027 Extended", "Fri, Jan 22, 2027"]
  }
}

test "an extension is changed and removed, and Undo brings it back" {
  tab = open_tab("/")
  extend(tab, tidewater, "2027-02-02")
  extend(tab, tidewater, "2027-03-10")
  expect deadlines(tab)[0] == "{tidewater}: Wed, Mar 10, 2027"
  tab.click("Edit extension for {tidewater}")
  expect tab.value("Extended to") == "2027-03-10"
  tab.click("Remove extension")
  expect deadlines(tab)[0] == "{tidewater}: Tue, Jan 19, 2027"
  expect tab.count(css(".extension, .extended")) == 0
  tab.click("Undo last change")
  expect deadlines(tab)[0] == "{tidewater}: Wed, Mar 10, 2027"
}

test "the day has to be later than the ordinary deadline, and not than an earlier extension" {
  tab = open_tab("/")
  if each(false, true) { extend(tab, tidewater, "2027-02-02") }
  extend(tab, tidewater, "")
  expect alerts(tab) == ["Enter the day that was agreed."]
  for day in ["2027-01-15", "2027-01-19"] {
    tab.type("Extended to", day)
    tab.click("Save")
    expect alerts(tab) == ["It has to be later than the ordinary deadline, Tue, Jan 19, 2027."]
  }

  tab.type("Extended to", "2027-01-20")
  tab.click("Save")
  expect deadlines(tab)[0] == "{tidewater}: Wed, Jan 20, 2027"
}

test "only a party whose reply has a due date is offered an extension" {
  tab = open_tab("/")
  expect tab.texts(css(".standing:has(button) .who strong"))
    == [tidewater, "Brightline Refrigeration"]
  set_kind(tab, "notice")
  expect tab.count(css(".standing button")) == 0
}

test "an extension moves no other party's deadline, and none on another paper" {
  tab = open_tab("/")
  open_paper(tab, request)
  extend(tab, tidewater, "2027-01-08")
  expect deadlines(tab) == [
    "{tidewater}: Fri, Jan 8, 2027",
    "Glenn Okafor: Wed, Dec 23, 2026",
    "Brightline Refrigeration: Mon, Dec 28, 2026",
  ]
  expect listed(tab, tidewater)
    == ["Tue, Jan 19, 2027", "Fri, Jan 8, 2027 Extended", "Tue, Dec 29, 2026"]
}

test "an extension waits while its party is unserved, and gives way to a later deadline" {
  set_time_limit(120s)
  tab = open_tab("/")
  open_paper(tab, request)
  extend(tab, tidewater, "2027-01-08")
  mark_undelivered(tab, "Nov 23 delivery to Priya Raman", "2026-11-23")
  expect deadlines(tab)[0] == "{tidewater}: Not served"
  expect tab.texts(css(".extension")) == [
    "The extension to Fri, Jan 8, 2027 is kept, and applies again once there’s an ordinary deadline.",
  ]
  expect listed(tab, request) == ["Mon, Dec 28, 2026"]

  // Raman no longer acts for Okafor, but did on the day that's entered.
  send_copy(tab, "Priya Raman", "Courier", "2026-11-30")
  expect deadlines(tab)[..2] == ["{tidewater}: Fri, Jan 8, 2027", "Glenn Okafor: Mon, Jan 4, 2027"]

  tab.click("Edit the Nov 30 delivery to Priya Raman")
  tab.type("Sent on", "2026-12-14")
  tab.click("Save")
  expect deadlines(tab)[..2]
    == ["{tidewater}: Thu, Jan 14, 2027", "Glenn Okafor: Thu, Jan 14, 2027"]
  expect tab.texts(css(".extension")) == [
    "The extension to Fri, Jan 8, 2027 has no effect, since the ordinary deadline is no earlier.",
  ]
  expect listed(tab, request) == ["Thu, Jan 14, 2027", "Thu, Jan 14, 2027", "Mon, Dec 28, 2026"]
}

test "an extension changes neither a filing nor a fresh certificate" {
  set_time_limit(120s)
  tab = open_tab("/")
  open_paper(tab, opposition)
  fresh = read_certificate(tab, "Certificate")
  tab.click("Certificate")
  sign(tab, "2026-12-22")
  filed = read_certificate(tab, "Filed certificate")
  expect [fresh, filed].all(it => it.contains("Reply due Tuesday, January 5, 2027."))

  extend(tab, "Hattie Lindqvist", "2027-01-12")
  expect statuses(tab)[1] == "Filed" and deadlines(tab)[3] == "Hattie Lindqvist: Tue, Jan 12, 2027"
  expect listed(tab, "Hattie Lindqvist") == ["Tue, Jan 12, 2027 Extended"]
  expect read_certificate(tab, "Filed certificate") == filed

  tab.click(css(".filings button", text: "Unmark"))
  tab.click("Unmark as filed")
  expect read_certificate(tab, "Certificate") == fresh
}

test "an extension is kept as the paper's kind changes" {
  set_time_limit(120s)
  tab = open_tab("/")
  extend(tab, tidewater, "2027-02-02")
  set_kind(tab, "notice")
  expect deadlines(tab)[0] == "{tidewater}: No reply needed" and listed(tab, motion).is_empty()
  set_kind(tab, "pleading")
  expect deadlines(tab)[0] == "{tidewater}: Tue, Feb 2, 2027"
  expect tab.has_text(css(".extension"), "The ordinary deadline, Mon, Jan 25, 2027, was extended")
  set_kind(tab, "discovery")
  expect deadlines(tab)[0] == "{tidewater}: Wed, Feb 3, 2027"
  expect tab.has_text(css(".extension"), "has no effect") and tab.count(css(".extended")) == 0
}

test "an extension that's waiting can be removed, but not changed" {
  tab = open_tab("/")
  extend(tab, tidewater, "2027-02-02")
  set_kind(tab, "notice")
  extend(tab, tidewater, "2027-02-09")
  expect alerts(tab) == ["There’s no deadline to extend."]
  tab.click("Remove extension")
  expect tab.count(css(".extension, .standing button")) == 0
}

test "a reply moves off an agreed day that's closed, whether it was then or is later" {
  set_time_limit(120s)
  tab = open_tab("/")
  start_extension(tab, tidewater, "2027-03-06")
  expect tab.has_text(css(".preview"), "That day is closed (Saturday)")
  tab.click("Save")
  expect deadlines(tab)[0] == "{tidewater}: Mon, Mar 8, 2027"

  extend(tab, tidewater, "2027-03-10")
  press(tab, ["Calendar", "March 10, 2027, 1 reply due"])
  tab.type("Reason", "Snow")
  tab.click("Save")
  expect tab.texts(css(".day:has(.reply) .date")) == ["11"]
  expect listed(tab, motion)[0] == "Thu, Mar 11, 2027 Extended"
}

test "if two tabs edit the same extension, the later Save or Remove is refused" {
  (one, other) = (open_tab("/"), open_tab("/"))
  extend(one, tidewater, "2027-02-02")
  start_extension(other, tidewater, "2027-02-09")
  extend(one, tidewater, "2027-02-16")
  for button in ["Save", "Remove extension"] {
    other.click(button)
    expect alerts(other) == [overtaken] and other.value("Extended to") == "2027-02-09"
  }

  expect deadlines(one)[0] == "{tidewater}: Tue, Feb 16, 2027"
}

test "another tab's extension neither stops a form for something else nor is lost to it" {
  set_time_limit(120s)
  (one, other) = (open_tab("/"), open_tab("/"))
  match each("extension", "paper", "party") {
    "extension" => start_extension(other, "Brightline Refrigeration", "2027-02-09")
    "paper" => other.click("Edit paper")
    else => press(other, ["People", "Edit {tidewater}"])
  }

  extend(one, tidewater, "2027-02-02")
  other.click("Save")
  expect other.count(css("dialog")) == 0 and deadlines(one)[0] == "{tidewater}: Tue, Feb 2, 2027"
}

const forms_that_delete: List<List<Text>> = [
  ["Edit paper"],
  ["People", "Edit Brightline Refrigeration"],
]

test "a paper or a party isn't deleted over an extension that another tab has given it" {
  set_time_limit(120s)
  (one, other) = (open_tab("/"), open_tab("/"))
  press(other, each(forms_that_delete))
  extend(one, "Brightline Refrigeration", "2027-02-02")
  other.click("Delete")
  expect alerts(other) == [overtaken]
  expect deadlines(one)[2] == "Brightline Refrigeration: Tue, Feb 2, 2027"
}

test "no extension is saved for a paper or a party that another tab has deleted" {
  set_time_limit(120s)
  (one, other) = (open_tab("/"), open_tab("/"))
  start_extension(other, "Brightline Refrigeration", "2027-02-02")
  press(one, each(forms_that_delete) + ["Delete"])
  other.click("Save")
  expect alerts(other) == [form_dialog.stale]
}

test "an open form goes by the ordinary deadline as another tab leaves it" {
  (one, other) = (open_tab("/"), open_tab("/"))
  start_extension(other, tidewater, "2027-01-22")
  set_kind(one, "pleading")
  other.click("Save")
  expect alerts(other) == ["It has to be later than the ordinary deadline, Mon, Jan 25, 2027."]
}

test "a certificate that's open is filed as it was, though another tab gives an extension" {
  (one, other) = (open_tab("/"), open_tab("/"))
  for tab in [one, other] { open_paper(tab, opposition) }
  other.click("Certificate")
  items = other.texts(css(".certificate li"))
  extend(one, "Hattie Lindqvist", "2027-01-12")
  sign(other, "2026-12-22")
  other.click("Filed certificate")
  expect other.texts(css(".certificate li")) == items
  expect statuses(one)[1] == "Filed" and deadlines(one)[3] == "Hattie Lindqvist: Tue, Jan 12, 2027"
}
