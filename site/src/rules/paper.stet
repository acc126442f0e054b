// A court paper, its sealed attachments, and the copies of it that were sent.
import time { Date }
import ./calendar { Allowance }
import ./filing { Filing, Sending }
import ./filing_rules
import ./retrieval { Source }
import ./roster { Party, PartyId, Person }
import ./rulebook

pub type PaperId = distinct Int
pub type AttachmentId = distinct Int
pub type DeliveryId = distinct Int

pub table Kind | label: Str          | allowance: Allowance? {
  pleading     | "Pleading"          | :days(21)
  motion       | "Motion"            | :days(14)
  opposition   | "Opposition"        | :court_days(5)
  discovery    | "Discovery request" | :days(30)
  notice       | "Notice"            | none
}

// Service is complete `days_in_transit` days after the copy is sent.
pub table Method | label: Str | phrase: Str  | days_in_transit: u8 {
  email          | "Email"    | "by email"   | 0
  hand           | "Hand"     | "by hand"    | 0
  courier        | "Courier"  | "by courier" | 1
  mail           | "Mail"     | "by mail"    | 3
}

// Open exhibits travel with the paper, so only sealed ones are recorded. `cleared` has the parties
// that the sealing order lets see it.
pub data Attachment { key id: AttachmentId, label: Text, cleared: List<PartyId> }

// If two had the same id, a copy that enclosed one of them would also enclose the other.
pub type Attachments = List<Attachment>
  where it.all(one => it.all(other => one.id != other.id or one == other))

// The assistant's word that an address is this recipient's. It says nothing of any other.
pub data Confirmation { to: Person, address: Text }

pub data Delivery {
  key id: DeliveryId,
  to: Person,
  method: Method,
  day: Date,
  // Where it went. It's kept here so that a later move doesn't rewrite an old certificate.
  address: Text,
  enclosed: List<AttachmentId> = [],
  // When sealed material that it shouldn't have carried was returned or destroyed. This field and
  // the next two are its retrieval, which retrieval.stet answers for.
  retrieved_on: Date? = none,
  // That material. It's kept here so that a later move or clearance doesn't undo its retrieval.
  retrieved: List<AttachmentId> = [],
  // It's none if the delivery has since been corrected to have gone to someone else.
  retrieved_from: Source? = none,
  confirmation: Confirmation? = none,
  // When it came back undelivered. That isn't a retrieval, since it may have been opened.
  undelivered_on: Date? = none,
}

pub data Paper {
  key id: PaperId,
  title: Text,
  kind: Kind,
  dated: Date,
  filers: List<PartyId>,
  sealed: Attachments = [],
  deliveries: List<Delivery> = [],
  // Its certificates that have been filed, the original first. Each supersedes those before it.
  filings: List<Filing> = [],
}

pub fn Paper.must_reach(self, party: Party) -> Bool {
  claim result == rulebook.is_entitled(self, party)

  party.in_case.has(@dated) and not @filers.has(party.id)
}

// The sealed attachments that belong in this party's copy.
pub fn Paper.sealed_for(self, party: Party) -> List<Attachment> {
  @sealed.filter(attachment => attachment.cleared.has(party.id))
}

pub fn Paper.enclosed_in(self, delivery: Delivery) -> List<Attachment> {
  @sealed.filter(attachment => delivery.enclosed.has(attachment.id))
}

// Whether the latest filing says that the party was served by just such a copy.
pub fn Paper.was_filed_for(self, party: Party, delivery: Delivery) -> Bool {
  claim result == filing_rules.is_cited(self, party, delivery)

  latest = @filings.last() else return false
  latest.statement.lines.any(line => line.party == party.id and line.sending == delivery.sending())
}

// The last day on which a copy came back from this address, whoever it was for.
pub fn Paper.came_back_from(self, address: Str) -> Date? {
  sent_there = @deliveries.filter(sent => sent.address.lower_ascii() == address.lower_ascii())
  sent_there.filter_map(sent => sent.undelivered_on).max_by(day => day.day_number())
}

// Whether the address of this copy, by mail or courier, has been confirmed as its recipient's.
pub fn Delivery.is_confirmed(self) -> Bool {
  claim result == rulebook.is_confirmed(self)

  @method is :courier | :mail and @confirmation == Confirmation { to: @to, address: @address }
}

// Only a copy that wasn't handed over can come back, and not before it was sent.
pub fn Delivery.could_come_back_on(self, day: Date) -> Bool { @method != :hand and @day <= day }

pub fn Delivery.sending(self) -> Sending {
  Sending { to: @to, method: @method, day: @day, address: @address }
}

// The number of the day on which service is complete.
pub fn Delivery.completed(self) -> Int { @day.day_number() + @method.days_in_transit }
