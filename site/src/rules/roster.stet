// The parties and the lawyers, and who acted for whom on any day.
import time { Date }
import ./rulebook

pub type PartyId = distinct Int
pub type LawyerId = distinct Int

// Someone whom a copy can be sent to.
pub type Person = party(PartyId) | lawyer(LawyerId)

// Both ends count. A period that has no `through` is still running.
pub data Period { from: Date, through: Date? = none } where from <= (through else from)

pub fn Period.has(self, day: Date) -> Bool {
  @from <= day and not (@through is some(last) and last < day)
}

// A written consent to be served at one email address.
pub data Consent { email: Text, period: Period }

pub fn Consent.is_for(self, address: Str) -> Bool { @email.lower_ascii() == address.lower_ascii() }

// A lawyer's dates of acting for a party.
pub data Engagement { lawyer: LawyerId, period: Period }

pub data Contact { name: Text, address: Text, consents: List<Consent> = [] }

pub table Role | label: Str {
  plaintiff    | "Plaintiff"
  defendant    | "Defendant"
  third_party  | "Third-party defendant"
  intervenor   | "Intervenor"
}

pub data Party {
  key id: PartyId,
  contact: Contact,
  role: Role,
  in_case: Period,
  engagements: List<Engagement> = [],
}

pub data Lawyer { key id: LawyerId, contact: Contact, firm: Text = "" }

pub data Roster { parties: List<Party> = [], lawyers: List<Lawyer> = [] }

// The party's last day in the case, if that's before this one.
pub fn Party.left_before(self, day: Date) -> Date? {
  last = try @in_case.through
  if last < day { last } else { none }
}

pub fn Party.has_lawyer(self, lawyer: LawyerId, day: Date) -> Bool {
  @engagements.any(engagement => engagement.lawyer == lawyer and engagement.period.has(day))
}

pub fn Party.is_represented(self, day: Date) -> Bool {
  @engagements.any(engagement => engagement.period.has(day))
}

// Whether a copy that's sent to this person on this day goes to the right place for the party.
pub fn Party.is_reached_through(self, person: Person, day: Date) -> Bool {
  claim result == rulebook.is_proper_recipient(self, person, day)

  match person {
    :lawyer(id) => @has_lawyer(id, day)
    :party(id) => id == @id and not @is_represented(day)
  }
}

// The people through whom the party can be served on this day. Any one of them will do.
pub fn Party.recipients(self, day: Date) -> List<Person> {
  claim every person: Person {
    result.has(person) == rulebook.is_proper_recipient(self, person, day)
  }

  claim result.size > 0

  var found = List<Person>()
  for at, engagement in @engagements {
    invariant every person: Person {
      found.has(person)
        == @engagements[..at].any(it => person == :lawyer(it.lawyer) and it.period.has(day))
    }

    lawyer = Person.lawyer(engagement.lawyer)
    if engagement.period.has(day) and not found.has(lawyer) { found.push(lawyer) }
  }

  if found.is_empty() { [:party(@id)] } else { found }
}

pub fn Roster.party(self, id: PartyId) -> Party? { @parties.first_where(party => party.id == id) }

pub fn Roster.lawyer(self, id: LawyerId) -> Lawyer? {
  @lawyers.first_where(lawyer => lawyer.id == id)
}

pub fn Roster.contact(self, person: Person) -> Contact? {
  match person {
    :party(id) => @party(id)?.contact
    :lawyer(id) => @lawyer(id)?.contact
  }
}

// Whether this is, to the letter, the person's address on record.
pub fn Roster.has_address(self, person: Person, address: Str) -> Bool {
  match person {
    :party(id) => @parties.any(it => it.id == id and it.contact.address == address)
    :lawyer(id) => @lawyers.any(it => it.id == id and it.contact.address == address)
  }
}

pub fn Roster.consents(self, person: Person) -> List<Consent> {
  match person {
    :party(id) => @parties.filter(it => it.id == id).flat_map(it => it.contact.consents)
    :lawyer(id) => @lawyers.filter(it => it.id == id).flat_map(it => it.contact.consents)
  }
}

// The person's own consent that was in force on this day. If there were two, it's the newer one.
pub fn Roster.consent_on(self, person: Person, day: Date) -> Consent? {
  in_force = @consents(person).filter(consent => consent.period.has(day))
  in_force.max_by(consent => consent.period.from.day_number())
}
