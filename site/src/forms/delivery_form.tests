import test_tabs { BrowserTab, css, open_tab }
import ../pages {
  alerts, deadlines, edit_person, fix_the_motion, open_paper, plant, problems, toggle_confirmation,
}
import ../rules/case_file { Case }
import ../rules/dates { date }
import ../rules/paper { Attachment, AttachmentId }
import ../sample

with test_tabs

fn preview(tab: BrowserTab) -> List<Text> { tab.texts(css(".preview li")) }

test "following the advice serves everyone, and lasts through a reload" {
  tab = open_tab("/")
  fix_the_motion(tab)
  tab.reload()
  expect tab.is_visible("Ready to certify.")
  expect deadlines(tab) == [
    "Tidewater Cold Storage: Tue, Jan 19, 2027",
    "Glenn Okafor: Thu, Jan 21, 2027",
    "Brightline Refrigeration: Fri, Jan 22, 2027",
    "Hattie Lindqvist: Mon, Jan 25, 2027",
  ]
}

test "the form says what a delivery does before it's saved" {
  tab = open_tab("/")
  tab.click("Record delivery to Daniel Voss")
  expect preview(tab) == ["Serves Glenn Okafor."]
  tab.click("Email")
  expect preview(tab) == [
    "Serves nobody.",
    "The Mar 1 copy to Daniel Voss had sealed material, which can’t be emailed.",
  ]
  tab.click("Mail")
  tab.type("Sent to", "Hattie Lindqvist")
  expect preview(tab) == ["Serves Hattie Lindqvist.", "Sealed Exhibit C isn’t for this recipient."]
  tab.click("Exhibit C")
  expect preview(tab) == ["Serves Hattie Lindqvist."]
}

test "the address follows the recipient and the method, unless one has been typed" {
  tab = open_tab("/")
  tab.click("Record delivery to Daniel Voss")
  tab.click("Email")
  expect tab.value("Address") == "dan@vosslaw.example"
  tab.click("Hand")
  tab.type("Address", "Courtroom 4")
  tab.click("Courier")
  expect tab.value(css("input:not([type])")) == "Courtroom 4"
  tab.type("Sent to", "Celia Park")
  expect tab.value("Address") == "905 Union Avenue, Millbrook"
}

test "a delivery with no day, a day to come or no address isn't saved" {
  tab = open_tab("/")
  tab.click("Record delivery to Hattie Lindqvist")
  tab.type("Sent on", "")
  expect alerts(tab) == []
  tab.click("Save")
  expect alerts(tab) == ["Enter the day it was sent."]
  tab.type("Sent on", "2027-03-02")
  expect alerts(tab) == ["That day hasn’t come yet. Record a delivery once it’s been sent."]
  tab.type("Sent on", "2027-03-01")
  tab.click("Email")
  expect alerts(tab) == ["Enter the address it was sent to."]
  tab.press("escape")
  expect problems(tab).size == 3 and tab.is_disabled("Undo last change")
}

test "a delivery keeps the address it went to when the recipient moves" {
  tab = open_tab("/")
  edit_person(tab, "Celia Park", "Address", "1 New Street")
  toggle_confirmation(tab, "Jan 5", "Celia Park")
  fix_the_motion(tab)
  tab.click("Certificate")
  expect tab.texts(css(".certificate li"))[2].contains("at 905 Union Avenue, Millbrook.")
}

test "with nothing sealed, a postal address that isn't on record is pointed out, and still counts" {
  tab = open_tab("/")
  tab.click("Record delivery to Hattie Lindqvist")
  expect tab.texts(css("dialog label small")) == []
  tab.type("Address", "Courtroom 4")
  expect tab.texts(css("dialog label small")) == ["On record: 3 Cider Mill Lane, Eastbank"]
  expect preview(tab) == ["Serves Hattie Lindqvist."]
}

test "an open form warns of a leak once another tab has taken the clearance away" {
  (tab, other) = (open_tab("/"), open_tab("/"))
  tab.click("Record delivery to Daniel Voss")
  other.click("Edit paper")
  other.click(css(".entry .chip-remove[aria-label*=Okafor]"))
  other.click("Save")
  expect preview(tab) == ["Serves Glenn Okafor.", "Sealed Exhibit C isn’t for this recipient."]
}

// In this order, each changes what the form says.
type Correction = later_date | new_filer | no_clearance | party_left | new_attachment | lawyer_left

fn corrected_sample(correction: Correction) -> Case {
  var case = sample.sample_case()
  exhibit = copy case.papers[2].sealed[0]
  match correction {
    :later_date => case.papers[2].dated = date("2027-01-06")
    :new_filer => case.papers[2].filers = [case.people.parties[1].id]
    :no_clearance => case.papers[2].sealed = [Attachment { ..exhibit, cleared: [] }]
    :new_attachment => case.papers[2].sealed = [
      exhibit,
      Attachment { ..exhibit, id: AttachmentId(2), label: "Exhibit D" },
    ]
    :lawyer_left => case.people.parties[1].engagements.clear()
    :party_left => case.people.parties[1].in_case.through = date("2026-12-31")
  }

  case
}

test "whatever is corrected meanwhile, an open form shows what a fresh one would" {
  set_time_limit(120s)
  edit_it = "Edit the Jan 4 delivery to Priya Raman"
  tab = open_tab("/")
  tab.click(edit_it)
  for correction in Correction.all {
    earlier = tab.texts(css("dialog"))
    plant(tab, corrected_sample(correction))
    shown = tab.texts(css("dialog"))
    tab.click("Cancel")
    tab.click(edit_it)
    expect shown == tab.texts(css("dialog")) and shown != earlier
  }
}

test "an email keeps the address that it went to when another method is tried and taken back" {
  tab = open_tab("/")
  open_paper(tab, "Opposition to Motion to Stay")
  tab.click("Edit the Dec 21 delivery to Priya Raman")
  tab.type("Address", "priya@elsewhere.example")
  tab.click("Save")
  tab.click("Edit the Dec 21 delivery to Priya Raman")
  for method in ["Hand", "Email"] { tab.click(method) }
  tab.click("Save")
  expect problems(tab)
    == ["Tidewater Cold Storage hasn’t been served", "Glenn Okafor hasn’t been served"]
}

test "a no-break space that's pasted with an address isn't part of it" {
  tab = open_tab("/")
  open_paper(tab, "Opposition to Motion to Stay")
  tab.click("Edit the Dec 21 delivery to Priya Raman")
  tab.type("Address", "praman@ramancole.example\u{a0}")
  expect preview(tab) == ["Serves Tidewater Cold Storage and Glenn Okafor."]
  tab.type("Address", "\u{a0}")
  tab.click("Save")
  expect alerts(tab) == ["Enter the address it was sent to."]
}
