// A delivery as it stands in its form, where a day may be missing, and its conversion.
import time { Date }
import unicode
import ../rules/paper { AttachmentId, Confirmation, Delivery, Method, Paper }
import ../rules/plan
import ../rules/retrieval { Report }
import ../rules/roster { Person, Roster }

// Hand, courier and mail share an address.
pub data Route { to: Person, is_email: Bool }

fn route_of(to: Person, method: Method) -> Route { Route { to, is_email: method == :email } }

pub data DeliveryDraft {
  // The delivery that the form opened on, and whether its paper then had it.
  first: Delivery,
  is_recorded: Bool,
  to: Person,
  method: Method,
  day: Date?,
  // The addresses that were recorded or typed. Any other route has the one on record.
  addresses: Map<Route, Text>,
  enclosed: List<AttachmentId>,
  confirmation: Confirmation?,
  is_undelivered: Bool,
  undelivered_on: Date?,
  retrieved_on: Date?,
  // It's none until a day of retrieval is entered, either in the form or by Mark retrieved.
  report: Report? = none,
}

pub fn of_delivery(paper: Paper, first: Delivery, today: Date) -> DeliveryDraft {
  is_recorded = paper.deliveries.any(other => other.id == first.id)
  var addresses = Map<Route, Text>()
  if is_recorded { addresses[route_of(first.to, first.method)] = first.address }

  DeliveryDraft {
    first,
    is_recorded,
    to: first.to,
    method: first.method,
    day: first.day,
    addresses,
    enclosed: first.enclosed,
    confirmation: first.confirmation,
    is_undelivered: first.undelivered_on is not none,
    undelivered_on: first.undelivered_on else today,
    retrieved_on: first.retrieved_on,
  }
}

// The same, with the delivery's leak marked as retrieved today.
pub fn of_retrieval(people: Roster, paper: Paper, first: Delivery, today: Date) -> DeliveryDraft {
  DeliveryDraft {
    ..of_delivery(paper, first, today),
    retrieved_on: today,
    report: retrieval.report_on(people, paper, first),
  }
}

pub fn DeliveryDraft.address_on_record(self, people: Roster) -> Text {
  plan.address_for(people, @to, @method, @day else @first.day)
}

pub fn DeliveryDraft.address(self, people: Roster) -> Text {
  @addresses.get(route_of(@to, @method)) else @address_on_record(people)
}

pub fn DeliveryDraft.set_address(edit self, address: Str) {
  @addresses[route_of(@to, @method)] = address
}

pub fn DeliveryDraft.confirm(edit self, people: Roster, is_confirmed: Bool) {
  address = @without_report(people).address
  @confirmation = if is_confirmed { Confirmation { to: @to, address } } else { none }
}

// A day of retrieval is given for all that the form shows as leaked when it's entered.
pub fn DeliveryDraft.report_retrieval(edit self, people: Roster, paper: Paper) {
  if @retrieved_on is none { return }
  @report = retrieval.report_on(people, paper, @finished(people, paper))
}

// What's reported as retrieved from whoever has the copy as the form now reads.
pub fn DeliveryDraft.reported(self, people: Roster) -> List<AttachmentId> {
  report = @report else return []
  report.from_holder_of(people, @without_report(people))
}

// The delivery as it would be saved.
pub fn DeliveryDraft.finished(self, people: Roster, paper: Paper) -> Delivery {
  // The report goes in twice, since it says two things. Its material was retrieved, so that's
  // marked whatever is corrected afterwards. It was also retrieved from the copy's holder, which
  // closes the leak, but that's no longer so if the copy is corrected to have gone elsewhere.
  marked = Delivery { ..@without_report(people), retrieved: @report?.leaked else [] }
  retrieval.with_what_was_retrieved(people, paper, marked, @reported(people))
}

fn DeliveryDraft.without_report(self, people: Roster) -> Delivery {
  delivery = Delivery {
    id: @first.id,
    to: @to,
    method: @method,
    day: @day else @first.day,
    address: unicode.trim(@address(people)),
    enclosed: @enclosed,
    retrieved_on: @retrieved_on,
    confirmation: @confirmation,
    undelivered_on: if @is_undelivered { @undelivered_on } else { none },
  }

  // A confirmation of some other recipient or address isn't saved.
  if delivery.is_confirmed() { delivery } else { Delivery { ..delivery, confirmation: none } }
}
