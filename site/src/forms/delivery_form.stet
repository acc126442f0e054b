// Records a copy that was sent. A mistake can be recorded too, since it happened, but the form
// first says what the delivery does.
import time { Date }
import unicode
import ../rules/paper { AttachmentId, Confirmation, Delivery, Method, Paper }
import ../rules/plan
import ../rules/retrieval { Holder }
import ../rules/roster { Person, Roster }
import ../rules/sealing
import ../store
import ../views/remarks { Remarks }
import ./form_dialog { FormDialog, Outcome, Removal }

// If it `is_retrieving`, it opens with the delivery's leak marked as retrieved today.
pub view DeliveryForm(paper: Paper, first: Delivery, is_retrieving: Bool) {
  var to = first.to
  var method = first.method
  var day: Date? = first.day
  var enclosed = first.enclosed
  var retrieved_on: Date? = if is_retrieving { store.today } else { first.retrieved_on }
  var confirmation = first.confirmation
  var is_undelivered = first.undelivered_on is not none
  var undelivered_on: Date? = first.undelivered_on else store.today

  // What had leaked when a retrieval was entered, either here or by Mark retrieved.
  var report: Report? = if is_retrieving { report_on(store.people, paper, first) } else { none }

  // The addresses that were recorded or typed. Any other route has the one on record.
  var own_addresses = if is_recorded(paper, first) {
    Map.of([first], it => (route_of(it.to, it.method), it.address))
  } else {
    Map<Route, Text>()
  }

  live route = route_of(@to, @method)
  live on_record = plan.address_for(store.people, @to, @method, @day else first.day)
  live address = @own_addresses.get(@route) else @on_record
  live typed = Delivery {
    id: first.id,
    to: @to,
    method: @method,
    day: @day else first.day,
    address: unicode.trim(@address),
    enclosed: @enclosed,
    retrieved_on: @retrieved_on,
    retrieved: @report?.leaked else [],
    confirmation: @confirmation,
    undelivered_on: if @is_undelivered { @undelivered_on } else { none },
  }

  // A confirmation of some other recipient or address isn't saved.
  live entered = if @typed.is_confirmed() {
    @typed
  } else {
    Delivery { ..@typed, confirmation: none }
  }

  live can_confirm = @entered.is_confirmed()
    or (@method != :email and sealing.is_misaddressed(store.people, @entered))

  live reported: List<AttachmentId> = if @report is some(it)
      and retrieval.is_held_by(store.people, @entered, it.from) {
    it.leaked
  } else {
    []
  }

  live draft = retrieval.with_what_was_retrieved(store.people, paper, @entered, @reported)
  live is_leak = not sealing.leaked_by(store.people, paper, @draft).is_empty()
  live is_known = store.people.contact(@to) is not none
  live outcome = if @day is none {
    :incomplete("Enter the day it was sent.")
  } else if @is_undelivered and @undelivered_on is none {
    :incomplete("Enter the day it came back.")
  } else {
    outcome_of(paper, @draft, @reported, store.today)
  }

  var removal: Removal? = if is_recorded(paper, first) {
    Removal { change: :remove_delivery(paper.id, first.id), name: "the delivery" }
  } else {
    none
  }

  fn enclose(id: AttachmentId, is_enclosed: Bool) {
    ids = paper.sealed.map(attachment => attachment.id)
    @enclosed = ids.filter(other => if other == id { is_enclosed } else { @enclosed.has(other) })
  }

  fn confirm(is_confirmed: Bool) {
    @confirmation = if is_confirmed {
      Confirmation { to: @to, address: @entered.address }
    } else {
      none
    }
  }

  <FormDialog
    title={if @removal is none { "Record a delivery" } else { "Edit delivery" }}
    outcome={@outcome}
    removal={@removal}
  >
    <div class="fields">
      <RecipientField chosen={@to} on.choose={@to = value}/>
      <label>"Sent on" <input type="date" value={edit @day}/></label>
    </div>
    <fieldset class="choices">
      <legend>"Method"</legend>
      for choice in Method.all {
        <label>
          <input
            type="radio"
            name="method"
            checked={@method == choice}
            on.change={@method = choice}
          />
          {choice.label}
        </label>
      }
    </fieldset>
    <label>
      "Address"
      <input value={@address} on.input={@own_addresses[@route] = value}/>
      if not @on_record.is_empty() and @draft.address != @on_record {
        <small>"On record: {@on_record}"</small>
      }
    </label>
    if not paper.sealed.is_empty() {
      <fieldset class="choices">
        <legend>"Sealed attachments enclosed"</legend>
        for attachment in paper.sealed {
          <label>
            <input
              type="checkbox"
              checked={@enclosed.has(attachment.id)}
              on.change={enclose(attachment.id, checked)}
            />
            {attachment.label}
          </label>
        }
      </fieldset>
    }
    if @can_confirm and store.people.contact(@to) is some(recipient) {
      <label>
        <input type="checkbox" checked={@entered.is_confirmed()} on.change={confirm(checked)}/>
        "I confirm that this address is {recipient.name}’s"
      </label>
    }
    if @method != :hand or @is_undelivered {
      <label><input type="checkbox" checked={edit @is_undelivered}/>"Came back undelivered"</label>
    }
    if @is_undelivered {
      <label>"Came back on" <input type="date" value={edit @undelivered_on}/></label>
    }
    // The field mustn't go while its day is half typed.
    if @is_leak or @report is not none or first.retrieved_on is not none {
      <label>
        "Returned or destroyed on"
        <input
          type="date"
          value={edit @retrieved_on}
          on.input={
            if @retrieved_on is not none { @report = report_on(store.people, paper, @draft) }
          }
        />
      </label>
    }
    if @retrieved_on is not none
        and not retrieval.is_all_retrieved_from_holder(store.people, paper, @draft) {
      <p class="alert warning" role="alert">
        if sealing.misdirected_by(store.people, paper, @draft).is_empty() {
          "It was retrieved from someone else, so this reopens the leak. If it has come back from here, enter the day again. If not, remove the day."
        } else {
          "More has leaked than was retrieved, so this reopens the leak. If all of it has come back, enter the day again."
        }
      </p>
    }
    <div class="preview" role="status">
      if @day is not none and @is_known { <Remarks paper={paper} delivery={@draft}/> }
    </div>
  </FormDialog>
}

fn is_recorded(paper: Paper, delivery: Delivery) -> Bool {
  paper.deliveries.any(other => other.id == delivery.id)
}

// Hand, courier and mail share an address.
data Route { to: Person, is_email: Bool }

fn route_of(to: Person, method: Method) -> Route { Route { to, is_email: method == :email } }

// The attachments that are said to have been retrieved, and from whom.
data Report { from: Holder, leaked: List<AttachmentId> }

fn report_on(people: Roster, paper: Paper, delivery: Delivery) -> Report {
  Report {
    from: retrieval.holder(people, delivery),
    leaked: sealing.leaked_by(people, paper, delivery).map(attachment => attachment.id),
  }
}

fn outcome_of(paper: Paper, draft: Delivery, reported: List<AttachmentId>, today: Date) -> Outcome {
  // No delivery, retrieval or copy coming back is recorded before its day.
  claim if result is :ready(change, _) {
    change == :put_delivery(paper.id, draft, reported)
      and draft.day <= today
      and (draft.retrieved_on else today) <= today
      and (draft.undelivered_on else today) <= today
  }

  // A copy that has been sent can be recorded, however mistaken it was.
  claim if draft.day <= today
      and draft.address != ""
      and draft.retrieved_on is none
      and (if draft.undelivered_on is some(day) {
        draft.method != :hand and draft.day <= day and day <= today
      }) {
    result is :ready(_, _)
  }

  if today < draft.day {
    return :incomplete("That day hasn’t come yet. Record a delivery once it’s been sent.")
  }

  if draft.address.is_empty() { return :incomplete("Enter the address it was sent to.") }
  if draft.retrieved_on is not none and not retrieval.has_day_in_range(draft, today) {
    return :incomplete("It can only be retrieved between the day it was sent and today.")
  }

  if draft.undelivered_on is some(day) and (today < day or not draft.could_come_back_on(day)) {
    return :incomplete(
      if draft.method == :hand {
        "A hand delivery can’t come back undelivered. Change the method, or remove the mark."
      } else {
        "It can only have come back between the day it was sent and today."
      }
    )
  }

  :ready(:put_delivery(paper.id, draft, reported), "Delivery saved.")
}

view RecipientField(chosen: Person, on.choose: Person) {
  live lawyers = store.people.lawyers.map(lawyer => Person.lawyer(lawyer.id))
  live parties = store.people.parties.map(party => Person.party(party.id))

  fn choose(picked: Str) {
    if (@lawyers + @parties).first_where(person => option_value(person) == picked) is some(person) {
      on.choose(person)
    }
  }

  <label>
    "Sent to"
    <select value={option_value(chosen)} on.change={choose(value)}>
      <optgroup label="Lawyers">
        for person in @lawyers key option_value(person) { <PersonOption person={person}/> }
      </optgroup>
      <optgroup label="Parties">
        for person in @parties key option_value(person) { <PersonOption person={person}/> }
      </optgroup>
    </select>
  </label>
}

view PersonOption(person: Person) {
  <option value={option_value(person)}>{store.people.contact(person)?.name else ""}</option>
}

fn option_value(person: Person) -> Text {
  match person {
    :lawyer(id) => "lawyer-{Int(id)}"
    :party(id) => "party-{Int(id)}"
  }
}
