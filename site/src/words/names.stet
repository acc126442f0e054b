// What people and things are called in the page's sentences.
import ../rules/calendar { Allowance }
import ../rules/dates
import ../rules/filing { Name }
import ../rules/paper { Attachment, Delivery, Kind, Paper }
import ../rules/retrieval
import ../rules/roster { Party, PartyId, Period, Person, Roster }

pub fn person(people: Roster, who: Person) -> Text {
  people.contact(who)?.name else panic("a sound case names only people who are in it")
}

pub fn everyone(people: Roster) -> List<Name> {
  people.parties.map(it => Name { person: :party(it.id), name: it.contact.name })
    + people.lawyers.map(it => Name { person: :lawyer(it.id), name: it.contact.name })
}

// Whoever got this copy, which leaked. All that's known of a stray copy's reader is the address.
pub fn reader(people: Roster, paper: Paper, delivery: Delivery) -> Text {
  match retrieval.reader(people, paper, delivery) {
    :recipient(who) => person(people, who)
    :stranger(address) => if address.is_blank() { "an unknown address" } else { address }
  }
}

pub fn party_ids(people: Roster, ids: [PartyId]) -> Text {
  parties(people.parties.filter(party => ids.has(party.id)))
}

pub fn parties(named: [Party]) -> Text { list(named.map(party => party.contact.name)) }

pub fn attachments(named: [Attachment]) -> Text { list(named.map(attachment => attachment.label)) }

pub fn list(items: [Text], joiner: Str = "and") -> Text {
  last = items.last() else return "nobody"
  if items.size == 1 { last } else { "{items[..items.size - 1].join(", ")} {joiner} {last}" }
}

pub fn period(span: Period) -> Text {
  last = span.through else return "from {dates.short(span.from)}"
  "{dates.short(span.from)} to {dates.short(last)}"
}

pub fn allowance(time: Allowance) -> Text {
  match time {
    :days(count) => count.with_noun("day", "days")
    :court_days(count) => count.with_noun("court day", "court days")
  }
}

pub fn time_to_reply(kind: Kind) -> Text { allowance(kind.allowance else return "no reply") }

expect list(["Ann"]) == "Ann"
expect list(["Ann", "Bo", "Cy"], joiner: "or") == "Ann, Bo or Cy"
