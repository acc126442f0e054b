// All that's recorded about a case, and the changes that can be made to it.
import json { Json }
import time { Date }
import ./calendar { Calendar, Closure, Weekday }
import ./change_rules
import ./extension { Extensions, ReplyId }
import ./filing { Filing }
import ./holidays
import ./old_cases { CaseV4 }
import ./paper { AttachmentId, Delivery, DeliveryId, Paper, PaperId }
import ./retrieval
import ./retrieval_rules
import ./roster { Lawyer, LawyerId, Party, PartyId, Roster }
import ./soundness

part proofs/case_file

const weekdays: [Weekday; 7] = [1, 2, 3, 4, 5, 6, 7]

pub data Caption { title: Text, number: Text, court_name: Text, signer: Text }

pub fn Caption.is_of_same_case(self, other: Caption) -> Bool {
  @title == other.title and @number == other.number and @court_name == other.court_name
}

pub data Case {
  caption: Caption,
  people: Roster,
  court: Calendar,
  papers: List<Paper>,
  extensions: Extensions = Map(),
}

// Its earlier versions are in old_cases.stet.
pub Case is Json {
  is_saved = true
  version = 5
  fn upgrade(take old: CaseV4) -> Case {
    Case {
      caption: old.caption,
      people: old.people,
      court: old.court,
      papers: old.papers.map(paper => old_cases.paper_from_version_4(old.people, paper)),
      extensions: old.extensions,
    }
  }
}

// Each `put` adds its record, or replaces the one that has its id.
pub type Change =
  | replace(Case)
  | set_caption(Caption)
  | put_party(Party)
  | remove_party(PartyId)
  | put_lawyer(Lawyer)
  | remove_lawyer(LawyerId)
  | put_paper(Paper)
  | remove_paper(PaperId)
  // If a retrieval is being entered, `reported` has the attachments that it's of.
  | put_delivery(paper: PaperId, sent: Delivery, reported: List<AttachmentId>)
  | remove_delivery(PaperId, DeliveryId)
  | add_filing(PaperId, Filing)
  | remove_last_filing(PaperId)
  | put_extension(ReplyId, Date)
  | remove_extension(ReplyId)
  | close_day(Closure)
  | reopen_day(Date)
  | set_weekday(Weekday, Bool)
  | extend_calendar(time.Year)

// The change would have left records that don't fit together, as `is_sound` has it, or would have
// deleted a paper that has a filing.
pub data Unsound {}

pub fn Case.changed(self, change: Change) -> Case {
  claim never panics
  claim if soundness.is_sound(self) { succeeds == change_rules.is_valid(self, change) }
  claim if succeeds { soundness.is_sound(result) }
  claim if succeeds { change_rules.is_edit(self, change, result) }

  // Whatever is corrected, nothing counts as retrieved unless somebody reported that it was.
  claim if succeeds and change is not :replace(_) {
    retrieval_rules.retrieves_only_reported(self, change, result)
  }

  // Nobody loses the record of a delivery, or has it rewritten, by changing something else.
  claim if succeeds {
    every paper in @papers {
      every delivery in paper.deliveries {
        change_rules.is_aimed_at(change, paper, delivery)
          or change_rules.still_has(result, paper.id, delivery)
      }
    }
  }

  // What the court was told is never lost or rewritten. Only the latest filing can be unmarked.
  claim if succeeds and change is not :replace(_) {
    every paper in @papers { change_rules.keeps_filings(change, paper, result) }
  }

  // An agreed day is kept through any correction, even one that leaves the party with no deadline.
  claim if succeeds {
    every reply: ReplyId {
      change_rules.is_aimed_at_extension(change, reply)
        or result.extensions.get(reply) == @extensions.get(reply)
    }
  }

  // An extension leaves alone all that a certificate, a filing or an ordinary deadline depends on.
  claim if succeeds and change is :put_extension(_, _) | :remove_extension(_) {
    identical(result, Case { ..self, extensions: result.extensions })
  }

  next = @edited(change)
  proof valid_edit_is_sound(self, change, next)
  proof edit_retrieves_only_reported(self, change, next)
  if not next.is_sound() { fail Unsound {} }
  next
}

fn Case.edited(self, change: Change) -> Case {
  claim if succeeds {
    change_rules.is_edit(self, change, result)
  } else {
    not change_rules.is_valid(self, change)
  }

  var next = copy self
  match change {
    :replace(other) => next = other
    :set_caption(caption) => next.caption = caption
    :put_party(party) => put(edit next.people.parties, party, it => it.id == party.id)
    :remove_party(id) => {
      next.people.parties.retain(party => party.id != id)
      next.extensions.retain((reply, _) => reply.party != id)
    }
    :put_lawyer(lawyer) => put(edit next.people.lawyers, lawyer, it => it.id == lawyer.id)
    :remove_lawyer(id) => next.people.lawyers.retain(lawyer => lawyer.id != id)
    :put_paper(paper) => {
      // A paper's form doesn't edit its deliveries or filings, and another tab may have added one.
      recorded = @paper(paper.id)
      (deliveries, filings) = (recorded?.deliveries else [], recorded?.filings else [])
      put(edit next.papers, Paper { ..paper, deliveries, filings }, it => it.id == paper.id)
    }
    :remove_paper(id) => {
      if @papers.any(paper => paper.id == id and not paper.filings.is_empty()) { fail Unsound {} }
      next.papers.retain(paper => paper.id != id)
      next.extensions.retain((reply, _) => reply.paper != id)
    }
    :put_delivery(id, sent, reported) => {
      at = @place_of(id)
      kept = retrieval.with_what_was_retrieved(@people, @papers[at], sent, reported)
      put(edit next.papers[at].deliveries, kept, it => it.id == sent.id)
    }
    :remove_delivery(id, gone) => next.papers[@place_of(id)].deliveries.retain(it => it.id != gone)
    :add_filing(id, filing) => next.papers[@place_of(id)].filings.push(filing)
    :remove_last_filing(id) => _ = next.papers[@place_of(id)].filings.pop()
    :put_extension(reply, day) => next.extensions[reply] = day
    :remove_extension(reply) => next.extensions.swap_remove(reply)
    :close_day(closure) => put(edit next.court.closures, closure, it => it.day == closure.day)
    :reopen_day(day) => next.court.closures.retain(closure => closure.day != day)
    :set_weekday(weekday, is_closed) => {
      next.court.closed_weekdays.retain(other => other != weekday)
      if is_closed { next.court.closed_weekdays.push(weekday) }
    }
    :extend_calendar(year) => next.court = holidays.extended(@court, year)
  }

  next
}

fn put<T: Copy + Owned>(edit items: List<T>, item: T, is_same: fn(T) -> Bool) {
  if items.find_where(is_same) is some(at) { items[at] = item } else { items.push(item) }
}

fn Case.place_of(self, id: PaperId) -> Size {
  @papers.find_where(paper => paper.id == id) else fail Unsound {}
}

pub fn Case.paper(self, id: PaperId) -> Paper? { @papers.first_where(paper => paper.id == id) }

pub fn Case.agreed_day(self, paper: PaperId, party: PartyId) -> Date? {
  @extensions.get(ReplyId { paper, party })
}

pub fn Case.papers_newest_first(self) -> List<Paper> {
  @papers.sorted_by(paper => paper.dated.day_number()).reversed()
}

// Reads a case that was saved, in the browser or in a file. Either may have been edited by hand.
pub fn read_case(text: Str) -> Case? {
  claim if result is some(found) { soundness.is_sound(found) }

  // Nobody's case is turned away, or altered, if its text can be read and its records fit together.
  claim if json.try_decode<Case>(text) returns some(saved) and soundness.is_sound(saved) {
    result == saved
  }

  case = try json.try_decode<Case>(text)
  if case.is_sound() { case } else { none }
}

// No id is used twice, each one that's named belongs to something, everyone has a name, every paper
// has a filer, each copy that came back could have, and the court sometimes opens.
pub fn Case.is_sound(self) -> Bool {
  claim result == soundness.is_sound(self)

  (parties, lawyers) = (@people.parties, @people.lawyers)
  are_distinct(parties.map(party => Int(party.id)))
    and are_distinct(lawyers.map(lawyer => Int(lawyer.id)))
    and are_distinct(@papers.map(paper => Int(paper.id)))
    and not parties.any(party => party.contact.name.is_blank())
    and not lawyers.any(lawyer => lawyer.contact.name.is_blank())
    and parties.all(party => party.engagements.all(it => @people.lawyer(it.lawyer) is not none))
    and @papers.all(paper => is_sound_paper(@people, paper))
    and @extensions.all((reply, _) => {
      @papers.any(it => it.id == reply.paper) and parties.any(it => it.id == reply.party)
    })
    and @court.first <= @court.last
    and weekdays.any(weekday => not @court.closed_weekdays.has(weekday))
}

fn is_sound_paper(people: Roster, paper: Paper) -> Bool {
  claim result == soundness.is_sound_paper(people, paper)

  named = paper.filers + paper.sealed.flat_map(attachment => attachment.cleared)
  not paper.filers.is_empty()
    and named.all(id => people.party(id) is not none)
    and are_distinct(paper.sealed.map(attachment => Int(attachment.id)))
    and are_distinct(paper.deliveries.map(delivery => Int(delivery.id)))
    and paper.deliveries.all(delivery => {
      people.contact(delivery.to) is not none
        and not (delivery.undelivered_on is some(day) and not delivery.could_come_back_on(day))
        and are_distinct(delivery.enclosed.map(id => Int(id)))
        and delivery.enclosed.all(id => paper.sealed.any(attachment => attachment.id == id))
    })
}

fn are_distinct(ids: [Int]) -> Bool {
  claim result == ids.all_distinct(id => id)

  Set.of(ids).size == ids.size
}
