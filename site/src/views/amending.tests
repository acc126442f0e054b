// A filing that stops holding, and the amended certificates that replace it.
import test_tabs { BrowserTab, css, open_tab }
import ../pages {
  alerts, deadlines, differences, file_the_motion, lapsed, mark_undelivered, open_paper, overtaken,
  press, problems, read_certificate, send_copy, set_kind, sign, statuses,
}

with test_tabs

const original = "Certificate of Service"
const first = "First Amended Certificate of Service"
const second = "Second Amended Certificate of Service"

const first_amended = """
  District Court of Alder County
  Marlow Orchards v. Tidewater Cold Storage
  No. 26-CV-0418

  FIRST AMENDED CERTIFICATE OF SERVICE

  This replaces the Certificate of Service dated January 7, 2027, and differs from it as follows:

  - Hattie Lindqvist, day sent. Was: January 6, 2027. Now: January 13, 2027.

  - Hattie Lindqvist, address. Was: 3 Cider Mill Lane, Eastbank. Now: PO Box 12, Eastbank.

  - Hattie Lindqvist, reply deadline. Was: Monday, January 25, 2027. Now: Monday, February 1, 2027.

  - Undelivered copy. Was: Not disclosed. Now: Sent to Hattie Lindqvist by mail on January 6, 2027, at 3 Cider Mill Lane, Eastbank, and came back on January 12, 2027.

  I certify that the Motion to Compel Inspection of Marlow Orchards, dated January 4, 2027, was served on every party entitled to a copy, as follows:

  1. Tidewater Cold Storage, Defendant. Served through counsel, Priya Raman of Raman Cole LLP, by hand on January 4, 2027, at 44 Harbor Square, Port Alder. The copy included sealed Exhibit C. Reply due Tuesday, January 19, 2027.

  2. Glenn Okafor, Defendant. Served through counsel, Daniel Voss of Voss Law Office, by courier on January 6, 2027, at 17 Linden Row, Millbrook. The copy included sealed Exhibit C. Reply due Thursday, January 21, 2027.

  3. Brightline Refrigeration, Third-party defendant. Served through counsel, Celia Park of Park & Yoon, by mail on January 5, 2027, at 905 Union Avenue, Millbrook. This party is not cleared for sealed Exhibit C. Reply due Friday, January 22, 2027.

  4. Hattie Lindqvist, Intervenor. Served directly, by mail on January 13, 2027, at PO Box 12, Eastbank. This party is not cleared for sealed Exhibit C. Reply due Monday, February 1, 2027.

  On January 5, 2027, sealed Exhibit C went in error to Celia Park. That material was returned or destroyed on January 7, 2027.

  The copy sent to Hattie Lindqvist by mail on January 6, 2027, at 3 Cider Mill Lane, Eastbank, came back undelivered on January 12, 2027.

  I declare that the foregoing is true and correct.

  Dated: January 13, 2027

  ______________________________
  Sam Ortega

  """

fn latest_on_calendar(tab: BrowserTab) -> List<Text> {
  tab.click("Calendar")
  days = tab.texts(css(".agenda tbody td:first-child"))
  tab.click("Papers")
  days[..4]
}

fn lose_her_mail(tab: BrowserTab) {
  mark_undelivered(tab, "Jan 6 delivery to Hattie Lindqvist", "2027-01-12")
}

fn mail_her_again(tab: BrowserTab) {
  send_copy(tab, "Hattie Lindqvist", "Mail", "2027-01-13", address: "PO Box 12, Eastbank")
}

fn open_amended_motion() -> BrowserTab {
  tab = open_tab("/")
  file_the_motion(tab)
  lose_her_mail(tab)
  mail_her_again(tab)
  tab.click(first)
  sign(tab, "2027-01-13")
  tab
}

fn close_january_22(tab: BrowserTab) {
  press(tab, ["Calendar", "Previous month", "Previous month", "January 22, 2027, 1 reply due"])
  tab.type("Reason", "Snow")
  press(tab, ["Save", "Papers"])
}

test "mail that comes back after a filing is sent again, and a first amendment says so" {
  set_time_limit(120s)
  tab = open_tab("/")
  file_the_motion(tab)
  others: List<Text> = ["Fri, Jan 22, 2027", "Thu, Jan 21, 2027", "Tue, Jan 19, 2027"]
  expect latest_on_calendar(tab) == ["Mon, Jan 25, 2027"] + others

  lose_her_mail(tab)
  expect problems(tab) == ["Hattie Lindqvist hasn’t been served"] and tab.is_visible(lapsed)
  expect tab.is_disabled("Certificate") and not tab.is_visible(first)
  expect tab.has_text(css(".came-back"), "came back from 3 Cider Mill Lane, Eastbank on Jan 12")
  expect latest_on_calendar(tab) == others + ["Tue, Jan 5, 2027"]

  mail_her_again(tab)
  expect statuses(tab)[0] == "To amend" and tab.is_visible(lapsed) and differences(tab).size == 12
  expect latest_on_calendar(tab) == ["Mon, Feb 1, 2027"] + others
  tab.click(first)
  sign(tab, "2027-01-12")
  expect alerts(tab)[0].starts_with("It can’t be signed before Jan 13, 2027")
  sign(tab, "2027-01-13")
  expect statuses(tab)[0] == "Filed" and differences(tab) == []

  expect read_certificate(tab, "Filed certificate") == first_amended
  press(tab, ["Filed certificate", "Download"])
  expect tab.downloads().map(file => file.name) == ["first-amended-certificate-of-service.txt"]
  shown = tab.texts(css(".certificate li, .certificate > p"))
  expect shown.size == 14 and shown.all(paragraph => first_amended.contains(paragraph))
}

test "a closed day calls for a second amendment, and all three filings can then be read" {
  set_time_limit(120s)
  tab = open_amended_motion()
  close_january_22(tab)
  moved: List<Text> = [
    "Brightline Refrigeration, reply deadline",
    "Friday, January 22, 2027",
    "Monday, January 25, 2027",
  ]
  expect statuses(tab)[0] == "To amend" and differences(tab) == moved
  press(tab, ["Calendar", "Previous month", "Previous month", "January 22, 2027, closed"])
  press(tab, ["Open this day", "Papers"])
  expect statuses(tab)[0] == "Filed"

  close_january_22(tab)
  press(tab, [second, "Mark as filed"])
  expect read_certificate(tab, "Read the {second}")
    .contains("This replaces the {first} dated January 13, 2027, and")
  expect read_certificate(tab, "Read the {first}") == first_amended
  expect not read_certificate(tab, "Read the {original}").contains("uperseded")
  tab.click("Read the {original}")
  expect tab.texts(css(".certificate em"))[2..]
    == ["Reply due Friday, January 22, 2027.", "Reply due Monday, January 25, 2027."]
  expect tab.texts(css(".superseded")) == ["Superseded by the {first}, signed on Jan 13, 2027."]
  tab.set_printing(true)
  expect tab.is_visible(css(".certificate")) and not tab.is_visible(css(".superseded"))
  tab.set_printing(false)
  tab.click("Close")

  expect tab.texts(css(".filings li > :nth-child(2)")) == ["Superseded", "Superseded", "Unmark"]
  press(tab, ["Unmark the {second}", "Cancel"])
  expect statuses(tab)[0] == "Filed"
  press(tab, ["Unmark the {second}", "Unmark as filed"])
  expect statuses(tab)[0] == "To amend" and differences(tab) == moved
}

test "a spare copy is no difference, until the one that was filed comes back" {
  tab = open_tab("/")
  open_paper(tab, "Opposition to Motion to Stay")
  tab.click("Certificate")
  sign(tab, "2026-12-22")
  tab.click("Record a delivery")
  tab.type("Sent to", "Hattie Lindqvist")
  tab.type("Sent on", "2026-12-28")
  press(tab, ["Hand", "Save"])
  expect statuses(tab)[1] == "Filed" and deadlines(tab)[3] == "Hattie Lindqvist: Tue, Jan 5, 2027"

  mark_undelivered(tab, "Dec 21 delivery to Hattie Lindqvist", "2026-12-29")
  expect statuses(tab)[1] == "To amend"
    and deadlines(tab)[3] == "Hattie Lindqvist: Wed, Jan 6, 2027"
  expect differences(tab)[..3] == ["Hattie Lindqvist, method", "Mail", "Hand"]
}

test "a motion that's corrected to a notice is amended to say that no reply is required" {
  set_time_limit(120s)
  tab = open_tab("/")
  file_the_motion(tab)
  set_kind(tab, "notice")
  expect statuses(tab)[0] == "To amend" and tab.count(css(".differences tbody tr")) == 4

  tab.click(first)
  expect tab.texts(css(".certificate ul li"))[0]
    == "Tidewater Cold Storage, reply deadline. Was: Tuesday, January 19, 2027. Now: No reply required."
  entries = tab.texts(css(".certificate ol li"))
  expect entries.size == 4 and entries.all(entry => entry.ends_with("No reply is required."))
}

test "a warning about one filing doesn't unmark another, and a filing that has gone isn't shown" {
  set_time_limit(120s)
  tab = open_amended_motion()
  (other, reader) = (open_tab("/"), open_tab("/"))
  for it in [tab, other] { it.click("Unmark the {first}") }
  reader.click("Read the {first}")
  expect reader.count(css(".certificate")) == 1
  for it in [other, tab] { it.click("Unmark as filed") }
  expect alerts(tab) == [overtaken] and other.count(css(".filings li")) == 1
  expect reader.count(css(".certificate")) == 0
}

test "a paper to amend, and its certificate, fit a phone" {
  set_time_limit(120s)
  tab = open_amended_motion()
  close_january_22(tab)
  tab.resize(360, 740)
  expect not tab.overflows_horizontally(css("html"))
  tab.click(second)
  expect not tab.overflows_horizontally(css("dialog"))
}
