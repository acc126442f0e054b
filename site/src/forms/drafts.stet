// People's records as they stand in a form, where any part may be missing, and their conversion.
import email { Email }
import time { Date }
import unicode
import ../rules/roster { Consent, Contact, Engagement, LawyerId, Period }

// Says which part of a form has to be filled in or corrected.
pub data Incomplete { why: Text }

pub data PeriodDraft { from: Date?, through: Date? = none }
pub data ConsentDraft { key id: Int, email: Text, period: PeriodDraft }
pub data EngagementDraft { key id: Int, lawyer: Int?, period: PeriodDraft }
pub data ContactDraft { name: Text, address: Text, consents: List<ConsentDraft> }

pub fn of_period(period: Period) -> PeriodDraft {
  PeriodDraft { from: period.from, through: period.through }
}

pub fn of_contact(contact: Contact) -> ContactDraft {
  var consents = List<ConsentDraft>()
  for id, consent in contact.consents {
    consents.push(ConsentDraft { id, email: consent.email, period: of_period(consent.period) })
  }

  ContactDraft { name: contact.name, address: contact.address, consents }
}

pub fn of_engagements(engagements: [Engagement]) -> List<EngagementDraft> {
  var rows = List<EngagementDraft>()
  for id, engagement in engagements {
    rows.push(EngagementDraft {
      id,
      lawyer: Int(engagement.lawyer),
      period: of_period(engagement.period),
    })
  }

  rows
}

// `what` names the period in a message, as in "the consent".
pub fn PeriodDraft.finished(self, what: Str) -> Period {
  from = @from else fail Incomplete { why: "Enter the first day of {what}." }
  if @through is some(last) and last < from {
    fail Incomplete { why: "The last day of {what} can’t be before its first." }
  }

  Period { from, through: @through }
}

pub fn ContactDraft.finished(self) -> Contact {
  (name, address) = (unicode.trim(@name), unicode.trim(@address))
  if name.is_blank() { fail Incomplete { why: "Enter a name." } }
  if address.is_empty() { fail Incomplete { why: "Enter an address for service." } }
  Contact { name, address, consents: @consents.map(consent => consent.finished()) }
}

fn ConsentDraft.finished(self) -> Consent {
  address = unicode.trim(@email)
  if Email.read(address) is none {
    fail Incomplete { why: "Each consent needs a whole email address." }
  }

  Consent { email: address, period: @period.finished("a consent") }
}

pub fn EngagementDraft.finished(self) -> Engagement {
  lawyer = @lawyer else fail Incomplete { why: "Choose a lawyer in each row." }
  Engagement { lawyer: LawyerId(lawyer), period: @period.finished("a lawyer’s acting") }
}
