// The table of every copy of a paper that has been sent.
import fields
import icons { Icon }
import time { Date }
import extra/data_table
import ../forms/editor
import ../rules/dates
import ../rules/paper { Delivery, DeliveryId, Paper }
import ../rules/plan
import ../store
import ../words/names
import ./remarks { Remarks }

data Row { id: Int, day: Date, recipient: Text, method: Text }
pub Row is fields.Fields

pub view Deliveries(paper: Paper) {
  live rows = paper.deliveries.map(delivery => Row {
    id: Int(delivery.id),
    day: delivery.day,
    recipient: names.person(store.people, delivery.to),
    method: delivery.method.label,
  })

  live columns = [
    data_table.column("recipient", "Sent to", width: 230),
    data_table.column("day", "Sent on", width: 145),
    data_table.column("method", "Method", width: 135),
    data_table.column("effect", "What it does", sortable: false, has_data: false),
    data_table.actions_column("Edit"),
  ]
  live table =
    data_table.table(@rows, row => "{row.id}", @columns, default_sort: "day", is_paged: false)

  <section class="deliveries">
    <header>
      <h3>"Deliveries"</h3>
      <button class="small" on.click={record_another(paper)}>
        <Icon name={icons.plus}/>"Record a delivery"
      </button>
    </header>
    <data_table.Table table={@table} label="Deliveries" empty="No copies have been recorded yet.">
      view cell(row, field) {
        if paper.deliveries.first_where(it => Int(it.id) == row.id) is some(delivery) {
          <Cell paper={paper} delivery={delivery} row={row} field={field}/>
        }
      }
    </data_table.Table>
  </section>
}

view Cell(paper: Paper, delivery: Delivery, row: Row, field: Str) {
  match field {
    "recipient" => <div class="two-lines">
      {row.recipient}
      <small>{delivery.address}</small>
      if delivery.is_confirmed() { <small>"Address confirmed"</small> }
    </div>
    "day" => <div class="two-lines">
      "{dates.short(row.day)}"
      if delivery.undelivered_on is some(day) {
        <small>"Came back {dates.month_and_day(day)}"</small>
      }
    </div>
    "method" => <div class="two-lines">
      {row.method}
      if not delivery.enclosed.is_empty() {
        <small>"With {names.attachments(paper.enclosed_in(delivery))}"</small>
      }
    </div>
    "effect" => <Remarks paper={paper} delivery={delivery}/>
    else => <button
      class="ghost icon small"
      aria-label="Edit the {dates.month_and_day(row.day)} delivery to {row.recipient}"
      on.click={editor.show(:delivery(paper, delivery))}
    >
      <Icon name={icons.pencil}/>
    </button>
  }
}

// The form starts on someone who still needs a copy, if there is anyone. Nothing sealed is ticked,
// since the recipient may well be changed.
fn record_another(paper: Paper) {
  day = if store.today < paper.dated { paper.dated } else { store.today }
  anyone = store.people.parties.first() else panic("a paper has a filer")
  to = plan.errands(store.people, paper, day).first()?.to else anyone.recipients(day)[0]
  editor.show(:delivery(paper, Delivery {
    id: DeliveryId(store.new_id()),
    to,
    method: :mail,
    day: store.today,
    address: "",
  }))
}
