// Records a copy that was sent. A mistake can be recorded too, since it happened, but the form
// first says what the delivery does.
import time { Date }
import ../rules/paper { AttachmentId, Delivery, Method, Paper }
import ../rules/retrieval
import ../rules/roster { Person }
import ../rules/sealing
import ../store
import ../views/remarks { Remarks }
import ./delivery_draft
import ./form_dialog { FormDialog, Outcome, Removal }

// If it `is_retrieving`, it opens with the delivery's leak marked as retrieved today.
pub view DeliveryForm(paper: Paper, first: Delivery, is_retrieving: Bool) {
  var draft = if is_retrieving {
    delivery_draft.of_retrieval(store.people, paper, first, store.today)
  } else {
    delivery_draft.of_delivery(paper, first, store.today)
  }

  var removal: Removal? = if @draft.is_recorded {
    Removal { change: :remove_delivery(paper.id, first.id), name: "the delivery" }
  } else {
    none
  }

  live to_save = @draft.finished(store.people, paper)
  live can_preview = @draft.day is not none and store.people.contact(@draft.to) is not none
  live outcome = if @draft.day is none {
    :incomplete("Enter the day it was sent.")
  } else if @draft.is_undelivered and @draft.undelivered_on is none {
    :incomplete("Enter the day it came back.")
  } else {
    outcome_of(paper, @to_save, @draft.reported(store.people), store.today)
  }

  <FormDialog
    title={if @removal is none { "Record a delivery" } else { "Edit delivery" }}
    outcome={@outcome}
    removal={@removal}
  >
    <div class="fields">
      <RecipientField chosen={@draft.to} on.choose={@draft.to = value}/>
      <label>"Sent on" <input type="date" value={edit @draft.day}/></label>
    </div>
    <MethodField chosen={@draft.method} on.choose={@draft.method = value}/>
    <AddressField
      typed={@draft.address(store.people)}
      trimmed={@to_save.address}
      on_record={@draft.address_on_record(store.people)}
      on.type={@draft.set_address(value)}
    />
    <EnclosureFields paper={paper} enclosed={@draft.enclosed} on.change={@draft.enclosed = value}/>
    <ConfirmationField delivery={@to_save} on.confirm={@draft.confirm(store.people, value)}/>
    <UndeliveredFields
      method={@draft.method}
      is_marked={edit @draft.is_undelivered}
      day={edit @draft.undelivered_on}
    />
    <RetrievalField
      paper={paper}
      delivery={@to_save}
      has_had_day={@draft.report is not none or first.retrieved_on is not none}
      day={edit @draft.retrieved_on}
      on.enter={@draft.report_retrieval(store.people, paper)}
    />
    <div class="preview" role="status">
      if @can_preview { <Remarks paper={paper} delivery={@to_save}/> }
    </div>
  </FormDialog>
}

fn outcome_of(paper: Paper, sent: Delivery, reported: List<AttachmentId>, today: Date) -> Outcome {
  // No delivery, retrieval or copy coming back is recorded before its day.
  claim if result is :ready(change, _) {
    change == :put_delivery(paper.id, sent, reported)
      and sent.day <= today
      and (sent.retrieved_on else today) <= today
      and (sent.undelivered_on else today) <= today
  }

  // A copy that has been sent can be recorded, however mistaken it was.
  claim if sent.day <= today
      and sent.address != ""
      and sent.retrieved_on is none
      and (if sent.undelivered_on is some(day) {
        sent.method != :hand and sent.day <= day and day <= today
      }) {
    result is :ready(_, _)
  }

  if today < sent.day {
    return :incomplete("That day hasn’t come yet. Record a delivery once it’s been sent.")
  }

  if sent.address.is_empty() { return :incomplete("Enter the address it was sent to.") }
  if sent.retrieved_on is not none and not retrieval.has_day_in_range(sent, today) {
    return :incomplete("It can only be retrieved between the day it was sent and today.")
  }

  if sent.undelivered_on is some(day) and (today < day or not sent.could_come_back_on(day)) {
    return :incomplete(
      if sent.method == :hand {
        "A hand delivery can’t come back undelivered. Change the method, or remove the mark."
      } else {
        "It can only have come back between the day it was sent and today."
      }
    )
  }

  :ready(:put_delivery(paper.id, sent, reported), "Delivery saved.")
}

view RecipientField(chosen: Person, on.choose: Person) {
  live lawyers = store.people.lawyers.map(lawyer => Person.lawyer(lawyer.id))
  live parties = store.people.parties.map(party => Person.party(party.id))

  fn choose(picked: Str) {
    if (@lawyers + @parties).first_where(person => option_value(person) == picked) is some(person) {
      on.choose(person)
    }
  }

  <label>
    "Sent to"
    <select value={option_value(chosen)} on.change={choose(value)}>
      <optgroup label="Lawyers">
        for person in @lawyers key option_value(person) { <PersonOption person={person}/> }
      </optgroup>
      <optgroup label="Parties">
        for person in @parties key option_value(person) { <PersonOption person={person}/> }
      </optgroup>
    </select>
  </label>
}

view PersonOption(person: Person) {
  <option value={option_value(person)}>{store.people.contact(person)?.name else ""}</option>
}

fn option_value(person: Person) -> Text {
  match person {
    :lawyer(id) => "lawyer-{Int(id)}"
    :party(id) => "party-{Int(id)}"
  }
}

view MethodField(chosen: Method, on.choose: Method) {
  <fieldset class="choices">
    <legend>"Method"</legend>
    for choice in Method.all {
      <label>
        <input type="radio" name="method" checked={chosen == choice} on.change={on.choose(choice)}/>
        {choice.label}
      </label>
    }
  </fieldset>
}

view AddressField(typed: Str, trimmed: Str, on_record: Str, on.type: Text) {
  <label>
    "Address"
    <input value={typed} on.input={on.type(value)}/>
    if not on_record.is_empty() and trimmed != on_record { <small>"On record: {on_record}"</small> }
  </label>
}

view EnclosureFields(paper: Paper, enclosed: List<AttachmentId>, on.change: List<AttachmentId>) {
  // The attachments stay in the paper's order, whichever is ticked first.
  fn enclose(id: AttachmentId, is_enclosed: Bool) {
    ids = paper.sealed.map(attachment => attachment.id)
    on.change(ids.filter(other => if other == id { is_enclosed } else { enclosed.has(other) }))
  }

  if not paper.sealed.is_empty() {
    <fieldset class="choices">
      <legend>"Sealed attachments enclosed"</legend>
      for attachment in paper.sealed {
        <label>
          <input
            type="checkbox"
            checked={enclosed.has(attachment.id)}
            on.change={enclose(attachment.id, checked)}
          />
          {attachment.label}
        </label>
      }
    </fieldset>
  }
}

view ConfirmationField(delivery: Delivery, on.confirm: Bool) {
  live can_confirm = delivery.is_confirmed()
    or (delivery.method != :email and sealing.is_misaddressed(store.people, delivery))

  if @can_confirm and store.people.contact(delivery.to) is some(recipient) {
    <label>
      <input type="checkbox" checked={delivery.is_confirmed()} on.change={on.confirm(checked)}/>
      "I confirm that this address is {recipient.name}’s"
    </label>
  }
}

view UndeliveredFields(method: Method, edit is_marked: Bool, edit day: Date?) {
  if method != :hand or @is_marked {
    <label><input type="checkbox" checked={edit @is_marked}/>"Came back undelivered"</label>
  }
  if @is_marked {
    <label>"Came back on" <input type="date" value={edit @day}/></label>
  }
}

// Once it `has_had_day`, the field stays, since it mustn't go while that day is half typed.
view RetrievalField(
  paper: Paper,
  delivery: Delivery,
  has_had_day: Bool,
  edit day: Date?,
  on.enter,
) {
  live is_leak = not sealing.leaked_by(store.people, paper, delivery).is_empty()
  live reopens_leak = delivery.retrieved_on is not none
    and not retrieval.is_all_retrieved_from_holder(store.people, paper, delivery)

  if @is_leak or has_had_day {
    <label>
      "Returned or destroyed on" <input type="date" value={edit @day} on.input={on.enter()}/>
    </label>
  }
  if @reopens_leak {
    <p class="alert warning" role="alert">
      if sealing.misdirected_by(store.people, paper, delivery).is_empty() {
        "It was retrieved from someone else, so this reopens the leak. If it has come back from here, enter the day again. If not, remove the day."
      } else {
        "More has leaked than was retrieved, so this reopens the leak. If all of it has come back, enter the day again."
      }
    </p>
  }
}
