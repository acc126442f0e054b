import ../rules/case_file { Case }
import ../rules/fixtures {
  ann, bo, cy, di, filed, march, moss, period, sent, sent_sealed, served_case,
}
import ../rules/paper { Attachment, Delivery, Paper }
import ../rules/roster { Engagement, Party }

fn stated_differences(case: Case) -> List<Text> {
  filed(case, 20).papers[0].filings.last()?.words.amendment?.differences else []
}

test "a change to the paper is stated old beside new" {
  var case = filed(served_case(), 9)
  expect case.papers[0].filings[0].words.amendment is none
  case.papers[0] = Paper { ..case.papers[0], title: "Plea", dated: march(7), filers: [ann, di] }
  case.people.parties[0].contact.name = "Anna"
  case.people.parties.push(Party { ..case.people.parties[1], id: PartyId(5) })
  case.people.parties[4].contact.name = "Ed"
  expect stated_differences(case) == [
    "Title of the paper. Was: Motion. Now: Plea.",
    "Date of the paper. Was: March 8, 2027. Now: March 7, 2027.",
    "Filed by. Was: Ann. Now: Anna and Di.",
    "Di. Was: Owed a copy. Now: Not owed a copy.",
    "Ed. Was: Not owed a copy. Now: Owed a copy.",
  ]
}

test "a party that has been deleted is called what the filing called it" {
  expect stated_differences(filed(served_case(), 9).changed(:remove_party(bo)))
    == ["Bo. Was: Owed a copy. Now: Not owed a copy."]
}

test "each part of a party's service is stated by itself" {
  var case = filed(served_case(), 9)
  case.people.parties[3].engagements = [Engagement { lawyer: moss, period: period(1) }]
  case.papers[0].sealed = case.papers[0].sealed.map(it => Attachment { ..it, cleared: [cy, di] })
  case.papers[0].deliveries[1] = sent_sealed(:lawyer(moss), :courier, 10)
  expect stated_differences(case) == [
    "Di, recipient. Was: Di. Now: Moss.",
    "Di, method. Was: Hand. Now: Courier.",
    "Di, day sent. Was: March 9, 2027. Now: March 10, 2027.",
    "Di, address. Was: 1 Di St. Now: 1 Moss St.",
    "Di, sealed attachments. Was: None. Now: Exhibit A.",
    "Di, reply deadline. Was: Tuesday, March 23, 2027. Now: Thursday, March 25, 2027.",
  ]
}

test "a disclosure that's corrected or withdrawn is stated as it was" {
  var case = served_case()
  case.papers[0].deliveries.extend([
    fixtures.retrieved(sent_sealed(:lawyer(moss), :mail, 10), 11),
    Delivery { ..sent(:party(di), :courier, 11), undelivered_on: march(12) },
  ])

  case = filed(case, 12)
  case.papers[0].deliveries[2].address = "2 Moss St"
  case.papers[0].deliveries[2].retrieved_from = :stray_address
  case.papers[0].deliveries[3].undelivered_on = none
  days = "on March 10, 2027, and that was returned or destroyed on March 11, 2027"
  expect stated_differences(case) == [
    "Sealed material sent in error. Was: Exhibit A went to Moss {days}. Now: Exhibit A went to 2 Moss St {days}.",
    "Undelivered copy. Was: Sent to Di by courier on March 11, 2027, at 1 Di St, and came back on March 12, 2027. Now: Not disclosed.",
  ]
}
