// The record of what the court was told. It's a copy, and nothing in it follows the case.
import time { Date }
import ./paper { DeliveryId, Method }
import ./roster { PartyId, Person }
import ./service { Reply }

pub data Filing {
  signed_on: Date,
  words: Wording,
  statement: Statement,
  // What everyone was then called, since they may be renamed or deleted.
  names: List<Name>,
}

pub data Name { person: Person, name: Text }

// Every word of a certificate, including those that are the same on all of them.
pub data Wording {
  court_name: Text,
  case_title: Text,
  case_number: Text,
  heading: Text,
  amendment: Amendment? = none,
  opening: Text,
  items: List<Item>,
  disclosures: List<Text>,
  declaration: Text,
  dated: Text,
  signer: Text,
}

// Which certificate an amended one replaces, and each difference from it.
pub data Amendment { replaces: Text, differences: List<Text> }

pub data Item { party: Text, service: Text, reply: Text }

// The facts in a certificate that a fresh one has to agree with. People are given by their ids, so
// a new name, firm or role can't be a difference.
pub data Statement {
  title: Text,
  dated: Date,
  filers: List<PartyId>,
  lines: List<Line>,
  disclosures: List<Disclosure>,
}

// How one party was served. `sealed` has the names of its sealed attachments, sorted.
pub data Line { party: PartyId, sending: Sending, sealed: List<Text>, reply: Reply }

pub data Sending { to: Person, method: Method, day: Date, address: Text }

// `delivery` only serves to show an old disclosure beside its new version.
pub data Disclosure { delivery: DeliveryId, incident: Incident }

pub type Incident = leak(Leak) | undelivered(sending: Sending, came_back_on: Date)

pub data Leak { sent_on: Date, sealed: List<Text>, reader: Reader, retrieved_on: Date }

// All that's known of a stray copy's reader is the address.
pub type Reader = recipient(Person) | stranger(address: Text)
