import ../rules/fixtures {
  cy, di, lee, march, moss, motion, sealed_motion, sent, sent_sealed, small_roster,
}
import ../rules/paper { Attachment, AttachmentId }
import ../rules/plan

fn why_cy_is_unserved(delivery: Delivery) -> Text {
  why_unserved(small_roster(), sealed_motion([delivery]), small_roster().parties[2])
}

test "each way of missing a party has its own explanation" {
  for (delivery, reason) in [
    (
      sent(:lawyer(lee), :mail, 11),
      "The Mar 11 copy went to a former lawyer: Lee stopped acting for Cy on Mar 10, 2027.",
    ),
    (
      sent(:lawyer(moss), :mail, 11),
      "The Mar 11 copy went to Moss, who didn’t act for Cy until Mar 12, 2027.",
    ),
    (sent(:party(cy), :mail, 10), "The Mar 10 copy went straight to Cy, who had a lawyer."),
    (sent(:lawyer(lee), :mail, 7), "The Mar 7 copy to Lee is older than the paper."),
    (
      Delivery { ..sent_sealed(:lawyer(lee), :mail, 9), address: "2 Lee St" },
      "The Mar 9 copy to Lee took sealed material to an address that’s neither on record nor confirmed.",
    ),
    (sent(:lawyer(moss), :email, 12), "The Mar 12 copy to Moss was emailed without consent."),
    (
      Delivery { ..sent(:lawyer(lee), :email, 9), address: "lea@example.com" },
      "The Mar 9 copy to Lee was emailed to an address that the consent doesn’t name.",
    ),
    (
      sent_sealed(:lawyer(lee), :email, 9),
      "The Mar 9 copy to Lee had sealed material, which can’t be emailed.",
    ),
    (
      sent(:lawyer(lee), :mail, 9),
      "The Mar 9 copy to Lee left out sealed Exhibit A, which Cy is owed.",
    ),
    (sent(:party(di), :mail, 9), "No copy has been sent."),
  ] {
    expect why_cy_is_unserved(delivery) == reason
  }
}

test "a shared lawyer is told which client a sealed attachment is for" {
  errands = plan.errands(small_roster(), sealed_motion(), march(8))
  expect instructions(sealed_motion(), errands[0])
    == "For Bo and Cy, by hand, courier or mail. Enclose Exhibit A, for Cy only."
}

test "sealed post with a blank address has leaked to somewhere unknown" {
  blank = Delivery { ..sent_sealed(:lawyer(lee), :mail, 9), address: "" }
  expect finding(small_roster(), sealed_motion([blank]), :leak(blank)).title
    == "Sealed Exhibit A went to an unknown address"
}

test "one leaked attachment isn't for its recipient, and two aren't" {
  var paper = sealed_motion(), leak = sent_sealed(:party(di), :hand, 9)
  expect remarks(small_roster(), paper, leak, march(9)).last()?.text
    == "Sealed Exhibit A isn’t for this recipient."

  second = Attachment { id: AttachmentId(2), label: "Exhibit B", cleared: [] }
  paper.sealed = paper.sealed + [second]
  leak.enclosed.push(second.id)
  expect remarks(small_roster(), paper, leak, march(9)).last()?.text
    == "Sealed Exhibit A and Exhibit B aren’t for this recipient."
}

fn warnings_for_lee(back: Delivery) -> List<Bool> {
  paper = motion([Delivery { ..back, undelivered_on: march(9) }])
  errand = plan.errands(small_roster(), paper, march(10))[0]
  expect destinations(paper, errand).map(it => it.text)
    == ["Email: lee@example.com", "Address: 1 Lee St"]
  destinations(paper, errand).map(it => it.warning is not none)
}

test "the warning is for the address that a copy came back from, whoever it was for" {
  (email, letter) = (sent(:lawyer(lee), :email, 8), sent(:lawyer(lee), :mail, 8))
  expect warnings_for_lee(Delivery { ..email, address: "Lee@Example.com" }) == [true, false]
  expect warnings_for_lee(Delivery { ..letter, to: :lawyer(moss) }) == [false, true]
  expect warnings_for_lee(Delivery { ..letter, address: "2 Lee St" }) == [false, false]
}
