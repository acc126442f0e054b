// Says who acts for whom, and how to reach them.
import time { Date }
import ../rules/roster { Lawyer, Party, Period, Person, Roster }
import ./names

pub fn route(people: Roster, party: Party, day: Date) -> Text {
  if not party.in_case.has(day) { return "Not in the case that day" }
  party.recipients(day).map(person => reach(people, person, day)).join("; or ")
}

fn reach(people: Roster, person: Person, day: Date) -> Text {
  who = if person is :party(_) { "Directly" } else { names.person(people, person) }
  consent = people.consent_on(person, day) else return "{who}, on paper only"
  "{who}, on paper or at {consent.email}"
}

pub fn clients(people: Roster, lawyer: Lawyer) -> List<(Text, Period)> {
  people.parties.flat_map(party => {
    party.engagements
      .filter(it => it.lawyer == lawyer.id)
      .map(it => (party.contact.name, it.period))
  })
}
