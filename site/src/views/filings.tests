// Marking a certificate as filed, and what's kept of it.
import test_tabs { BrowserTab, css, open_tab }
import ../pages {
  alerts, edit_by, edit_person, file_the_motion, fix_the_motion, lapsed, open_elsewhere, overtaken,
  plant, press, problems, read_certificate, saved, sign, statuses, toggle_confirmation,
}
import ../rules/calendar { Closure }
import ../rules/case_file { Caption, Case, Change }
import ../rules/dates { date }
import ../rules/paper { Delivery }
import ../rules/roster { Lawyer }

with test_tabs

test "a certificate is signed between the paper's last event and today" {
  tab = open_tab("/")
  fix_the_motion(tab)
  tab.click("Certificate")
  expect tab.value("Signed on") == "2027-03-01"
  for (day, refusal) in [
    (
      "2027-01-06",
      "It can’t be signed before Jan 7, 2027, the day of this paper’s latest delivery, retrieval, undelivered copy or filing.",
    ),
    ("2027-03-02", "It can’t be signed after today."),
    ("", "Enter the day it was signed."),
  ] {
    sign(tab, day)
    expect alerts(tab) == [refusal] and statuses(tab)[0] == "Ready"
    expect ["Print", "Copy text", "Download"].all(button => tab.is_disabled(button))
  }

  sign(tab, "2027-01-07")
  expect statuses(tab) == ["Filed", "Ready", "Ready"] and tab.count(css("dialog")) == 0
  expect tab.texts(css("article > header button")) == ["Edit paper", "Filed certificate"]
  press(tab, ["Edit paper", "Delete"])
  expect alerts(tab) == ["A certificate has been filed for this paper, so it can’t be deleted."]

  press(tab, ["Cancel", "Undo last change"])
  expect statuses(tab)[0] == "Ready"
}

test "a filing has the words that were shown, after a reload and in the case's file" {
  set_time_limit(120s)
  tab = open_tab("/")
  fix_the_motion(tab)
  tab.click("Certificate")
  tab.type("Signed on", "2027-01-07")
  tab.click("Download")
  (text, shown) = (tab.downloads()[0].text(), tab.texts(css(".certificate")))
  expect text.contains("Dated: January 7, 2027")
  tab.click("Mark as filed")

  tab.reload()
  for it in [tab, open_elsewhere(tab)] {
    expect statuses(it)[0] == "Filed" and read_certificate(it, "Filed certificate") == text
    press(it, ["Filed certificate", "Download"])
    expect it.texts(css(".certificate")) == shown and it.downloads().last()?.text() == text
    expect not it.is_visible("Mark as filed")
  }
}

test "new names change nothing in a filing, and a new address stops it holding until it's confirmed" {
  set_time_limit(120s)
  tab = open_tab("/")
  file_the_motion(tab)
  text = read_certificate(tab, "Filed certificate")
  edit_by(tab, ["Case", "Case details…"], "Who signs the certificates", "Jo Reed")
  edit_by(tab, ["Case", "Case details…"], "Case title", "Ash v. Birch")
  edit_person(tab, "Daniel Voss", "Firm, if any", "Voss & Vane")
  edit_person(tab, "Glenn Okafor", "Name", "Glen Okafor Jr.")
  expect statuses(tab)[0] == "Filed" and read_certificate(tab, "Filed certificate") == text
  expect ["Sam Ortega", "Marlow Orchards v.", "Voss Law Office", "Glenn Okafor"].all(
    words => text.contains(words)
  )

  edit_person(tab, "Daniel Voss", "Address", "1 New Row")
  expect statuses(tab)[0] == "2 to fix" and problems(tab).size == 2 and tab.is_visible(lapsed)
  toggle_confirmation(tab, "Jan 6", "Daniel Voss")
  expect statuses(tab)[0] == "Filed" and not tab.is_visible(lapsed)
}

test "of three tabs, only the first files, and the third can retitle the paper but not delete it" {
  set_time_limit(120s)
  first = open_tab("/")
  fix_the_motion(first)
  (second, third) = (open_tab("/"), open_tab("/"))
  for tab in [first, second] { tab.click("Certificate") }
  third.click("Edit paper")
  first.click("Mark as filed")
  expect not second.is_visible("Mark as filed") and statuses(second)[0] == "Filed"

  third.click("Delete")
  expect alerts(third) == [overtaken]
  edit_by(third, [], "Title", "Motion to Compel")
  expect saved(first).papers[2].filings.map(it => it.words.opening.first_bytes(50))
    == ["I certify that the Motion to Compel Inspection of "]
  for tab in [first, second, third] {
    expect statuses(tab)[0] == "To amend" and tab.count(css("dialog")) == 0
  }
}

test "nothing is filed over a change to it that this tab hasn't heard of yet" {
  tab = open_tab("/")
  file_the_motion(tab)
  filing = saved(tab).papers[2].filings[0]
  tab.click("Undo last change")
  case = saved(tab)
  (motion, voss) = (case.papers[2], case.people.lawyers[2])
  tab.click("Certificate")
  for change in [
    Change.add_filing(motion.id, filing),
    :put_delivery(motion.id, Delivery { ..motion.deliveries[0], method: :mail }, []),
    :put_lawyer(Lawyer { ..voss, firm: "Theirs" }),
    :close_day(Closure { day: date("2027-01-22"), reason: "Snow" }),
    :set_caption(Caption { ..case.caption, signer: "Theirs" }),
  ] {
    plant(tab, case)
    if tab.count(css("dialog")) == 0 { tab.click("Certificate") }
    plant(tab, case.changed(change), is_heard: false)
    tab.click("Mark as filed")
    expect saved(tab) == case.changed(change)
  }
}

test "an open certificate follows another tab and is filed as it then reads, in the same case only" {
  set_time_limit(120s)
  (tab, other) = (open_tab("/"), open_tab("/"))
  fix_the_motion(tab)
  tab.click("Certificate")
  is_same_case = each(true, false)
  field = if is_same_case { "Who signs the certificates" } else { "Case number" }
  edit_by(other, ["Case", "Case details…"], field, "Theirs")
  expect tab.has_text(css(".certificate"), "Theirs")
  tab.click("Mark as filed")
  expect saved(tab).papers[2].filings.map(it => it.words.signer)
    == if is_same_case { ["Theirs"] } else { [] }
}
