// A form is filled in from the case as it was, and another tab may change that before it's saved.
import ./calendar { Closure }
import ./case_file { Case, Change }
import ./change_rules
import ./conflict_rules
import ./extension { ReplyId }
import ./paper { Delivery, Paper, PaperId }
import ./roster { Lawyer, Party }
import ./soundness

part proofs/conflicts

pub type Conflict = other_case | same_record

// Makes the change from a form that was opened on the case `opened`, which is `now` by this time.
pub fn submitted(opened: Case, now: Case, change: Change) -> Case {
  claim if succeeds { change_rules.is_edit(now, change, result) }
  claim if succeeds and soundness.is_sound(opened) and soundness.is_sound(now) {
    conflict_rules.undoes_nothing(opened, now, result)
  }

  // Nothing is filed on the strength of people, a calendar or a paper that have since changed.
  claim if succeeds and change is :add_filing(id, _) and soundness.is_sound(now) {
    opened.people == now.people
      and opened.court == now.court
      and every paper in now.papers { paper.id != id or opened.papers.has(paper) }
  }

  claim if opened == now and soundness.is_sound(now) {
    succeeds == change_rules.is_valid(now, change)
  }

  if not opened.caption.is_of_same_case(now.caption) { fail Conflict.other_case }
  if not is_untouched(opened, now, change) { fail Conflict.same_record }
  next = now.changed(change)
  proof untouched_edit_undoes_nothing(opened, now, change, next)
  next
}

// Whether all that the change would overwrite is as it was. A record that's new is in neither case.
fn is_untouched(opened: Case, now: Case, change: Change) -> Bool {
  match change {
    :replace(_) => opened == now
    :set_caption(_) => opened.caption == now.caption
    :put_party(Party { id, .. }) =>
      agree_on(opened.people.parties, now.people.parties, it => it.id == id)
    :remove_party(id) => agree_on(opened.people.parties, now.people.parties, it => it.id == id)
      and agree_on_extensions(opened, now, it => it.party == id)
    :put_lawyer(Lawyer { id, .. }) | :remove_lawyer(id) =>
      agree_on(opened.people.lawyers, now.people.lawyers, it => it.id == id)
    // Saving a paper keeps its deliveries and filings, but deleting it doesn't.
    :put_paper(paper) => particulars(opened, paper.id) == particulars(now, paper.id)
    :remove_paper(id) => agree_on(opened.papers, now.papers, it => it.id == id)
      and agree_on_extensions(opened, now, it => it.paper == id)
    :put_delivery(paper, Delivery { id, .. }, _) | :remove_delivery(paper, id) =>
      agree_on(deliveries_of(opened, paper), deliveries_of(now, paper), it => it.id == id)
    // A filing was worked out from all of these, and has to be true of them when it's saved.
    :add_filing(id, _) => opened.caption == now.caption
      and opened.people == now.people
      and opened.court == now.court
      and opened.paper(id) == now.paper(id)
    :remove_last_filing(id) => opened.paper(id)?.filings == now.paper(id)?.filings
    :put_extension(reply, _) | :remove_extension(reply) =>
      opened.extensions.get(reply) == now.extensions.get(reply)
    :close_day(Closure { day, .. }) | :reopen_day(day) =>
      agree_on(opened.court.closures, now.court.closures, it => it.day == day)
    :set_weekday(_, _) | :extend_calendar(_) => opened.court == now.court
  }
}

fn agree_on<T: Equal + Copy + Owned>(earlier: [T], later: [T], is_meant: fn(T) -> Bool) -> Bool {
  earlier.filter(is_meant) == later.filter(is_meant)
}

fn agree_on_extensions(opened: Case, now: Case, is_meant: fn(ReplyId) -> Bool) -> Bool {
  replies = opened.extensions.keys() + now.extensions.keys()
  replies.all(it => not is_meant(it) or opened.extensions.get(it) == now.extensions.get(it))
}

fn particulars(case: Case, id: PaperId) -> Paper? {
  Paper { ..try case.paper(id), deliveries: [], filings: [] }
}

fn deliveries_of(case: Case, id: PaperId) -> List<Delivery> { case.paper(id)?.deliveries else [] }
