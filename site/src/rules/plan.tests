import ./fixtures { exhibit, lee, march, motion, period, sealed_motion, sent, small_roster, moss }
import ./paper { Attachment, Attachments }
import ./roster { Engagement }

fn advice(people: Roster, paper: Paper, day: Int) -> List<Text> {
  errands(people, paper, march(day)).map(errand => {
    names = errand.parties.map(party => party.contact.name).join("+")
    methods = errand.choices.map(choice => choice.method.label).join("/")
    "{people.contact(errand.to)?.name else "?"} for {names}: {methods}"
  })
}

test "a shared lawyer gets one copy, and email is offered only with consent" {
  expect advice(small_roster(), motion(), 8)
    == ["Lee for Bo+Cy: Email/Hand/Courier/Mail", "Di for Di: Hand/Courier/Mail"]
}

test "the advice follows the day, and leaves out whoever has been served" {
  paper = motion([sent(:lawyer(lee), :mail, 11)])
  expect advice(small_roster(), paper, 12)
    == ["Moss for Cy: Hand/Courier/Mail", "Di for Di: Hand/Courier/Mail"]
}

test "a sealed attachment goes only in the copy that's owed it, which then can't be emailed" {
  found = errands(small_roster(), sealed_motion(), march(8))
  expect found.map(errand => errand.choices[0].enclosed) == [[exhibit], []]
  expect advice(small_roster(), sealed_motion(), 8)[0] == "Lee for Bo+Cy: Hand/Courier/Mail"
}

test "of two lawyers, the one who saves a copy is chosen" {
  var people = small_roster()
  people.parties[1].engagements.insert(0, Engagement { lawyer: moss, period: period(1) })
  expect advice(people, motion(), 8)[0] == "Lee for Bo+Cy: Email/Hand/Courier/Mail"
}

test "two attachments can't share an id, which would send each to the other's readers" {
  first = sealed_motion().sealed[0]
  expect Attachments.of([first, Attachment { ..first, cleared: [] }]) is none
}
