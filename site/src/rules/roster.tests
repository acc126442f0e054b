import ./fixtures { bo, cy, lee, march, moss, period, small_roster }

fn recipients_of_cy(day: Int) -> List<Person> { small_roster().parties[2].recipients(march(day)) }

test "a lawyer's first and last days both count, and a party is served directly in between" {
  expect recipients_of_cy(10) == [:lawyer(lee)]
  expect recipients_of_cy(11) == [:party(cy)]
  expect recipients_of_cy(12) == [:lawyer(moss)]
}

test "a party with two lawyers can be served through either, and each is listed once" {
  var party = copy small_roster().parties[2]
  party.engagements.push(Engagement { lawyer: moss, period: period(8, through: 13) })
  expect party.recipients(march(9)) == [:lawyer(lee), :lawyer(moss)]
  expect party.recipients(march(13)) == [:lawyer(moss)]
}

test "a consent is personal, and lasts only for its dates" {
  people = small_roster()
  days = [4, 5, 15, 16].filter(day => people.consent_on(:lawyer(lee), march(day)) is not none)
  expect days == [5, 15]
  expect people.consent_on(:party(bo), march(8)) is none
}

test "the newer of two consents gives the address" {
  var people = small_roster()
  newer = Consent { email: "new@example.com", period: period(9) }
  people.lawyers[0].contact.consents.insert(0, newer)
  expect people.consent_on(:lawyer(lee), march(8))?.email == "lee@example.com"
  expect people.consent_on(:lawyer(lee), march(9))?.email == "new@example.com"
}
