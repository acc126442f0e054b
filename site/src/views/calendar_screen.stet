// The court's calendar, and all the case's deadlines.
import fields
import time { Date }
import extra/data_table
import widgets/toasts
import ../navigation
import ../rules/agenda { Deadline }
import ../rules/calendar { Weekday }
import ../rules/dates
import ../rules/paper { PaperId }
import ../store
import ../words/names
import ./month_grid { MonthGrid }

pub view CalendarScreen() {
  live deadlines = agenda.deadlines(store.case)

  <div class="calendar">
    <MonthGrid deadlines={@deadlines}/>
    <Settings/>
    <Deadlines deadlines={@deadlines}/>
  </div>
}

view Settings() {
  live unknown = agenda.count_off_calendar(store.case)

  <section class="sheet">
    <h3>"The supplied calendar"</h3>
    <p>
      "It runs from {dates.short(store.court.first)} to {dates.short(store.court.last)}. "
      "A deadline outside it is never guessed."
    </p>
    if @unknown == 1 {
      <p class="alert warning">"1 deadline falls outside it, and isn’t listed here."</p>
    } else if @unknown > 1 {
      <p class="alert warning">"{@unknown} deadlines fall outside it, and aren’t listed here."</p>
    }
    <div class="row">
      for year in [store.court.first.year - 1, store.court.last.year + 1] {
        if time.Year.of(year) is some(valid) {
          <button
            class="small"
            on.click={_ = store.apply(:extend_calendar(valid), "Added {year} and its holidays.")}
          >
            "Add {year}"
          </button>
        }
      }
    </div>
    <fieldset>
      <legend>"Closed every week"</legend>
      for number in 1..=7 {
        weekday = Weekday(number)
        <label>
          <input
            type="checkbox"
            checked={store.court.closed_weekdays.has(weekday)}
            on.change={set_weekday(weekday, checked)}
          />
          {dates.weekday_names[weekday - 1]}
        </label>
      }
    </fieldset>
  </section>
}

fn set_weekday(weekday: Weekday, is_closed: Bool) {
  news = "{if is_closed { "Closed" } else { "Open" }} on {dates.weekday_names[weekday - 1]}s."
  if not store.apply(:set_weekday(weekday, is_closed), news) {
    toasts.show("The court has to be open on at least one day of the week.", kind: :warning)
  }
}

view Unserved() {
  live rows = agenda.unserved(store.case)

  if not @rows.is_empty() {
    <div class="unserved">
      <strong>"Not served, so no deadline is listed"</strong>
      <ul>
        for row in @rows {
          <li>
            <button class="link" on.click={navigation.show_paper(row.paper)}>{row.title}</button>
            ": {names.parties(row.parties)}"
          </li>
        }
      </ul>
    </div>
  }
}

data Row { id: Text, day: Date, name: Text, title: Text, paper: Int, is_extended: Bool }
pub Row is fields.Fields

view Deadlines(deadlines: List<Deadline>) {
  live rows = deadlines.map(it => Row {
    id: "{Int(it.paper)} {Int(it.party)}",
    day: it.day,
    name: it.name,
    title: it.title,
    paper: Int(it.paper),
    is_extended: it.is_extended,
  })

  live columns = [
    data_table.column("day", "Reply due"), data_table.column("name", "Party"),
    data_table.column("title", "Paper"),
  ]
  live table = data_table.table(@rows, row => row.id, @columns, default_sort: "-day")

  <section class="sheet agenda">
    <h3>"All reply deadlines"</h3>
    <Unserved/>
    <data_table.DataTable
      table={@table}
      label="Deadlines"
      empty="A deadline appears here once a party has been served."
    >
      view cell(row, field) {
        match field {
          "day" => <span>
            "{dates.with_weekday(row.day)}"
            if row.is_extended { " " <span class="badge primary">"Extended"</span> }
          </span>
          "name" => "{row.name}"
          else => <button class="link" on.click={navigation.show_paper(PaperId(row.paper))}>
            {row.title}
          </button>
        }
      }
    </data_table.DataTable>
  </section>
}
