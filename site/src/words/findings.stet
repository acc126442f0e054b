// Puts what's wrong with a paper's service, and what to do about it, into sentences.
import time { Date }
import ../rules/certificate { Obstacle }
import ../rules/dates
import ../rules/misses { Miss }
import ../rules/paper { Delivery, Paper }
import ../rules/plan { Errand }
import ../rules/retrieval
import ../rules/roster { Party, Roster }
import ../rules/sealing
import ../rules/service { Fault }
import ./names

pub data Finding { title: Text, detail: Text }

pub fn finding(people: Roster, paper: Paper, obstacle: Obstacle) -> Finding {
  match obstacle {
    :unserved(party) => Finding {
      title: "{party.contact.name} hasn’t been served",
      detail: why_unserved(people, paper, party),
    }
    :leak(delivery) => Finding {
      title: "Sealed {names.attachments(sealing.leaked_by(people, paper, delivery))} went to {names.reader(people, paper, delivery)}",
      detail: if sealing.misdirected_by(people, paper, delivery).is_empty() {
        "It’s marked as returned or destroyed, but that has to be checked. If it was, mark it retrieved again. If not, edit the delivery and remove the day."
      } else {
        "{if_opened(delivery)}{leak_advice(people, paper, delivery)} The certificate will disclose it."
      },
    }
    :not_yet_sent(delivery) => Finding {
      title: "A delivery is dated {dates.short(delivery.day)}",
      detail: "The copy to {names.person(people, delivery.to)} can’t be certified before it’s sent.",
    }
    :no_address(delivery) => Finding {
      title: "The {dates.month_and_day(delivery.day)} delivery to {names.person(people, delivery.to)} has no address",
      detail: "It can’t be certified until you enter the address it was sent to.",
    }
    :nobody_to_serve => Finding {
      title: "There’s nobody to serve",
      detail: "No other party was in the case on {dates.short(paper.dated)}. Check the parties and their dates.",
    }
  }
}

fn why_unserved(people: Roster, paper: Paper, party: Party) -> Text {
  reasons = paper.deliveries.filter_map(delivery => {
    explain(people, paper, delivery, party, try misses.miss(people, paper, delivery, party))
  })

  if reasons.is_empty() { "No copy has been sent." } else { reasons.join(" ") }
}

fn if_opened(delivery: Delivery) -> Text {
  if delivery.undelivered_on is none {
    ""
  } else {
    "The copy came back, but may have been opened. "
  }
}

fn leak_advice(people: Roster, paper: Paper, delivery: Delivery) -> Text {
  name = names.person(people, delivery.to)
  if not sealing.is_misaddressed(people, delivery) {
    "{why_not_cleared(people, paper, delivery)} Get it back or have it destroyed."
  } else if delivery.method == :email {
    "That isn’t an address that {name} has given. Get it back or have it destroyed."
  } else {
    "That isn’t {name}’s address on record. If it’s theirs, you can edit the delivery and confirm the address. If not, get it back or have it destroyed."
  }
}

fn why_not_cleared(people: Roster, paper: Paper, delivery: Delivery) -> Text {
  leaked = sealing.misdirected_by(people, paper, delivery)
  lapses = people.parties.filter_map(party => {
    last = try party.left_before(paper.dated)
    is_theirs =
      delivery.to == :party(party.id) or party.is_reached_through(delivery.to, delivery.day)
    if not is_theirs or not leaked.any(it => it.cleared.has(party.id)) { return none }
    "{party.contact.name} had left the case on {dates.short(last)}, before the paper’s date, so that clearance counts for nothing."
  })

  match delivery.to {
    :party(_) => lapses.first() else "That party isn’t cleared to see it."
    :lawyer(_) => {
      nobody = "On {dates.month_and_day(delivery.day)} that lawyer acted for nobody who is cleared to see it."
      ([nobody] + lapses).join(" ")
    }
  }
}

pub fn explain(people: Roster, paper: Paper, delivery: Delivery, party: Party, miss: Miss) -> Text {
  (name, recipient) = (party.contact.name, names.person(people, delivery.to))
  the_copy = "The {dates.month_and_day(delivery.day)} copy"
  match miss {
    :former_lawyer(last) => "{the_copy} went to a former lawyer: {recipient} stopped acting for {name} on {dates.short(last)}."
    :future_lawyer(first) =>
      "{the_copy} went to {recipient}, who didn’t act for {name} until {dates.short(first)}."
    :bypassed_lawyer => "{the_copy} went straight to {name}, who had a lawyer."
    :invalid(fault) => "{the_copy} to {recipient} {fault_phrase(fault)}."
    :lacks_sealed => {
      lacking = paper.sealed_for(party).filter(it => not delivery.enclosed.has(it.id))
      "{the_copy} to {recipient} left out sealed {names.attachments(lacking)}, which {name} is owed."
    }
    :sealed_retrieved => {
      gone = paper.sealed_for(party).filter(it => retrieval.is_retrieved(delivery, it.id))
      "{the_copy} to {recipient} had sealed {names.attachments(gone)}, which {if gone.size == 1 { "was" } else { "were" }} returned or destroyed."
    }
  }
}

fn fault_phrase(fault: Fault) -> Text {
  match fault {
    :undelivered(day) => "came back undelivered on {dates.month_and_day(day)}"
    :before_paper => "is older than the paper"
    :astray => "took sealed material to an address that’s neither on record nor confirmed"
    :no_consent => "was emailed without consent"
    :wrong_email => "was emailed to an address that the consent doesn’t name"
    :sealed_by_email => "had sealed material, which can’t be emailed"
  }
}

pub fn instructions(paper: Paper, errand: Errand) -> Text {
  whom = match errand.to {
    :party(_) => "Has no lawyer, so serve directly"
    :lawyer(_) => "For {names.parties(errand.parties)}"
  }

  methods = names.list(errand.choices.map(choice => choice.method.name), joiner: "or")
  var text = "{whom}, by {methods}."
  for attachment in paper.sealed {
    readers = errand.parties.filter(party => attachment.cleared.has(party.id))
    text.add(
      if readers.is_empty() {
        " Leave out {attachment.label}."
      } else if readers.size == errand.parties.size {
        " Enclose {attachment.label}."
      } else {
        " Enclose {attachment.label}, for {names.parties(readers)} only."
      }
    )
  }

  text
}

pub data Destination { text: Text, warning: Text? }

// Where a copy can go. Hand, courier and mail share an address.
pub fn destinations(paper: Paper, errand: Errand) -> List<Destination> {
  var found = List<Destination>()
  for choice in errand.choices {
    text = "{if choice.method == :email { "Email" } else { "Address" }}: {choice.address}"
    if found.any(it => it.text == text) { continue }

    warning = paper.came_back_from(choice.address).map(day => {
      "This paper came back from {choice.address} on {dates.month_and_day(day)}. A copy sent there still counts, but check the address first."
    })

    found.push(Destination { text, warning })
  }

  found
}

pub type Tone = success | warning | danger
pub data Remark { tone: Tone, text: Text }

// What one delivery does: whom it serves, whom it misses and why, and what it leaks.
pub fn remarks(people: Roster, paper: Paper, delivery: Delivery, today: Date) -> List<Remark> {
  served = service.covered_parties(people, paper, delivery)
    .filter(party => service.serves(people, paper, delivery, party))
  var found: List<Remark> = [
    Remark {
      tone: if served.is_empty() { :warning } else { :success },
      text: "Serves {names.parties(served)}.",
    },
  ]

  for party in people.parties {
    miss = misses.miss(people, paper, delivery, party) else continue
    text = explain(people, paper, delivery, party, miss)
    if not found.any(remark => remark.text == text) { found.push(Remark { tone: :warning, text }) }
  }

  found + leak_remarks(people, paper, delivery, today)
}

fn leak_remarks(people: Roster, paper: Paper, delivery: Delivery, today: Date) -> List<Remark> {
  misdirected = sealing.misdirected_by(people, paper, delivery)
  if misdirected.is_empty() { return retrieval_remarks(paper, delivery, today) }

  wrong = if sealing.is_misaddressed(people, delivery) { "address" } else { "recipient" }
  verb = if misdirected.size == 1 { "isn’t" } else { "aren’t" }
  text = "Sealed {names.attachments(misdirected)} {verb} for this {wrong}."
  closed_on = retrieval.leak_closed_on(people, paper, delivery, today)

  // One remark does for both, if the retrieval was of just this material.
  if closed_on is some(day) and retrieval.retrieved_in(paper, delivery) == misdirected {
    return [Remark { tone: :warning, text: "{text} Retrieved on {dates.month_and_day(day)}." }]
  }

  tone: Tone = if closed_on is none { :danger } else { :warning }
  [Remark { tone, text }] + retrieval_remarks(paper, delivery, today)
}

fn retrieval_remarks(paper: Paper, delivery: Delivery, today: Date) -> List<Remark> {
  day = delivery.retrieved_on else return []
  retrieved = retrieval.retrieved_in(paper, delivery)
  if retrieved.is_empty() or not retrieval.has_day_in_range(delivery, today) { return [] }

  on_day = "on {dates.month_and_day(day)}"
  was = "Sealed {names.attachments(retrieved)} {if retrieved.size == 1 { "was" } else { "were" }}"
  if delivery.retrieved_from is none {
    text = "{was} marked retrieved {on_day}, before this delivery was corrected."
    [Remark { tone: :danger, text }]
  } else {
    [Remark { tone: :warning, text: "{was} sent in error. Retrieved {on_day}." }]
  }
}
