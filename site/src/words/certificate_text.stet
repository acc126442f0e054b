// The words of a certificate. The page, the printout and the copied text all come from these.
import ../rules/case_file { Case }
import ../rules/certificate { Certificate, Entry }
import ../rules/dates
import ../rules/paper { Delivery, Paper }
import ../rules/roster { Person, Roster }
import ../rules/sealing
import ./names

pub data Item { party: Text, service: Text, reply: Text }

pub data Wording { opening: Text, items: List<Item>, disclosures: List<Text>, dated: Text }

pub const declaration = "I declare that the foregoing is true and correct."

pub fn wording(case: Case, paper: Paper, signed: Certificate) -> Wording {
  filers = names.party_ids(case.people, paper.filers)
  Wording {
    opening: "I certify that the {paper.title} of {filers}, dated {dates.long(paper.dated)}, was served on every party entitled to a copy, as follows:",
    items: signed.entries.map(entry => item(case.people, paper, entry)),
    disclosures: signed.disclosures.map(delivery => disclosure(case.people, paper, delivery))
      + signed.undelivered.map(delivery => undelivered(case.people, delivery)),
    dated: "Dated: {dates.long(signed.signed_on)}",
  }
}

fn item(people: Roster, paper: Paper, entry: Entry) -> Item {
  sent = entry.service.delivery
  var service = "Served {route(people, sent.to)}, {sent.method.phrase} on {dates.long(sent.day)}, at {sent.address}."
  owed = paper.sealed_for(entry.party)
  barred = paper.sealed.filter(attachment => not owed.has(attachment))
  if not owed.is_empty() {
    service.add(" The copy included sealed {names.attachments(owed)}.")
  }

  if not barred.is_empty() {
    service.add(" This party is not cleared for sealed {names.attachments(barred)}.")
  }

  reply = match entry.service.reply {
    :due(day) => "Reply due {dates.weekday_name(day)}, {dates.long(day)}."
    :not_needed => "No reply is required."
    :off_calendar => "The reply date is outside the calendar supplied."
  }

  Item { party: "{entry.party.contact.name}, {entry.party.role.label}", service, reply }
}

fn route(people: Roster, to: Person) -> Text {
  :lawyer(id) = to else return "directly"
  firm = people.lawyer(id)?.firm else ""
  "through counsel, {names.person(people, to)}{if firm.is_empty() { "" } else { " of {firm}" }}"
}

fn disclosure(people: Roster, paper: Paper, delivery: Delivery) -> Text {
  leaked = names.attachments(sealing.leaked_by(people, paper, delivery))
  retrieved = delivery.retrieved_on else panic("a certificate has only leaks that were retrieved")
  "On {dates.long(delivery.day)}, sealed {leaked} went in error to {names.holder(people, delivery)}. That material was returned or destroyed on {dates.long(retrieved)}."
}

fn undelivered(people: Roster, sent: Delivery) -> Text {
  back = sent.undelivered_on else panic("a certificate lists only copies that came back")
  "The copy sent to {names.person(people, sent.to)} {sent.method.phrase} on {dates.long(sent.day)}, at {sent.address}, came back undelivered on {dates.long(back)}."
}

pub fn plain_text(case: Case, words: Wording) -> Text {
  caption = case.caption
  var paragraphs: List<Text> = [
    "{caption.court_name}\n{caption.title}\nNo. {caption.number}",
    "CERTIFICATE OF SERVICE",
    words.opening,
  ]

  for at, it in words.items {
    paragraphs.push("{at + 1}. {it.party}. {it.service} {it.reply}")
  }

  paragraphs.extend(words.disclosures)
  paragraphs.extend([declaration, words.dated, "{"_".repeat(30)}\n{caption.signer}\n"])
  paragraphs.join("\n\n")
}
