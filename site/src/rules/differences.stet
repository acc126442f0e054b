// What a fresh certificate would state differently from a filed one.
import time { Date }
import ./filing { Disclosure, Incident, Line, Statement }
import ./roster { PartyId }

pub table Aspect | label: Str {
  recipient      | "recipient"
  method         | "method"
  day            | "day sent"
  address        | "address"
  sealed         | "sealed attachments"
  deadline       | "reply deadline"
}

pub type Difference =
  | title(was: Text, now: Text)
  | dated(was: Date, now: Date)
  | filers(was: List<PartyId>, now: List<PartyId>)
  | no_longer_owed(PartyId)
  | newly_owed(PartyId)
  | service(aspect: Aspect, was: Line, now: Line)
  | disclosure(was: Incident?, now: Incident?)

pub fn between(was: Statement, now: Statement) -> List<Difference> {
  claim if result.is_empty() { agree(was, now) }
  claim if now.lines.all_distinct(line => line.party) and agree(was, now) { result.is_empty() }

  in_paper(was, now)
    + in_lines(was.lines, now.lines)
    + in_disclosures(was.disclosures, now.disclosures)
}

fn in_paper(was: Statement, now: Statement) -> List<Difference> {
  var found = List<Difference>()
  if was.title != now.title { found.push(:title(was.title, now.title)) }
  if was.dated != now.dated { found.push(:dated(was.dated, now.dated)) }
  if not (was.filers.all(id => now.filers.has(id)) and now.filers.all(id => was.filers.has(id))) {
    found.push(:filers(was.filers, now.filers))
  }

  found
}

fn in_lines(was: [Line], now: [Line]) -> List<Difference> {
  claim if result.is_empty() { have_same_lines(was, now) }
  claim if now.all_distinct(line => line.party) and have_same_lines(was, now) { result.is_empty() }

  added = now.filter(line => not was.any(it => it.party == line.party))
  was.flat_map(line => in_line(line, now)) + added.map(line => Difference.newly_owed(line.party))
}

fn in_line(was: Line, lines: [Line]) -> List<Difference> {
  claim result.is_empty() == (lines.first_where(it => it.party == was.party) == some(was))

  now = lines.first_where(it => it.party == was.party) else return [:no_longer_owed(was.party)]
  changed = Aspect.all.filter(aspect => differ_in(aspect, was, now))
  changed.map(aspect => Difference.service(aspect, was, now))
}

fn differ_in(aspect: Aspect, was: Line, now: Line) -> Bool {
  match aspect {
    :recipient => was.sending.to != now.sending.to
    :method => was.sending.method != now.sending.method
    :day => was.sending.day != now.sending.day
    :address => was.sending.address != now.sending.address
    :sealed => was.sealed != now.sealed
    :deadline => was.reply != now.reply
  }
}

// Disclosures are matched by what they say, so deleting a delivery and entering it again is
// nothing.
fn in_disclosures(was: [Disclosure], now: [Disclosure]) -> List<Difference> {
  claim result.is_empty() == have_same_disclosures(was, now)

  (gone, come) = (unmatched(was, now), unmatched(now, was))
  revised = gone.map(earlier => {
    Difference.disclosure(
      earlier.incident,
      come.first_where(it => is_revision(earlier, it))?.incident,
    )
  })

  added = come.filter(later => not gone.any(it => is_revision(it, later)))
  revised + added.map(later => Difference.disclosure(none, later.incident))
}

fn is_revision(earlier: Disclosure, later: Disclosure) -> Bool {
  earlier.delivery == later.delivery
    and (earlier.incident is :leak(_)) == (later.incident is :leak(_))
}

// Two copies can be alike, and then each needs a match of its own.
fn unmatched(disclosures: [Disclosure], others: [Disclosure]) -> List<Disclosure> {
  claim result.is_empty() == every incident: Incident {
    disclosures.count(it => it.incident == incident) <= others.count(it => it.incident == incident)
  }

  var found = List<Disclosure>()
  for at, one in disclosures {
    if count_of(one.incident, disclosures[..=at]) > count_of(one.incident, others) {
      found.push(one)
    }
  }

  found
}

fn count_of(incident: Incident, disclosures: [Disclosure]) -> Int {
  disclosures.count(it => it.incident == incident)
}

// The rest of this file is for the claims above.

pub spec fn agree(was: Statement, now: Statement) -> Bool {
  was.title == now.title
    and was.dated == now.dated
    and (every id in was.filers { now.filers.has(id) })
    and (every id in now.filers { was.filers.has(id) })
    and have_same_lines(was.lines, now.lines)
    and have_same_disclosures(was.disclosures, now.disclosures)
}

spec fn have_same_lines(was: [Line], now: [Line]) -> Bool {
  (every line in was { now.has(line) })
    and every line in now { was.any(it => it.party == line.party) }
}

spec fn have_same_disclosures(was: [Disclosure], now: [Disclosure]) -> Bool {
  every incident: Incident {
    was.count(it => it.incident == incident) == now.count(it => it.incident == incident)
  }
}
