// One month of the court's calendar, with its closed days and the replies that fall due.
import icons { Icon }
import time { Date }
import ../forms/editor
import ../rules/agenda { Deadline }
import ../rules/dates
import ../store

// A day with more replies than this shows only their number.
const most_names = 3

pub view MonthGrid(deadlines: List<Deadline>) {
  var first = store.today.with_day(1)

  live days = @first.through(@first.year_month().last_day())

  fn turn(months: Int) { @first = @first.plus_months(months) else return }

  <section class="sheet">
    <header>
      <h2 aria-live="polite">"{dates.month_name(@first)} {@first.year}"</h2>
      <button class="icon" aria-label="Previous month" on.click={turn(-1)}>
        <Icon name={icons.chevron_left}/>
      </button>
      <button on.click={@first = store.today.with_day(1)}>"Today"</button>
      <button class="icon" aria-label="Next month" on.click={turn(1)}>
        <Icon name={icons.chevron_right}/>
      </button>
    </header>
    <div class="month">
      for name in dates.weekday_names {
        <span class="weekday" aria-hidden="true">{name.first_bytes(3)}</span>
      }
      for _ in 1..@first.weekday() { <span></span> }
      for day in @days key day.day_number() {
        <Day day={day} due={deadlines.filter(it => it.day == day).map(it => it.name)}/>
      }
    </div>
    <p class="muted">
      if store.court.knows(@first) {
        "Choose a day to close the court on it, or to open it again."
      } else {
        "This month is outside the calendar, so no deadline is put in it."
      }
    </p>
  </section>
}

view Day(day: Date, due: List<Text>) {
  live closure = store.court.closure_on(day)
  live state = if not store.court.knows(day) {
    "outside the calendar"
  } else if not store.court.is_open(day) {
    "closed"
  } else if due.is_empty() {
    "open"
  } else {
    "{due.size.with_noun("reply", "replies")} due"
  }

  <button
    class="plain day"
    class.shut={not store.court.is_open(day)}
    aria-label="{dates.long(day)}, {@state}"
    aria-current={if day == store.today { "date" }}
    disabled={not store.court.is_open(day) and @closure is none}
    on.click={editor.show(:closure(day))}
  >
    <span class="date">"{day.day}"</span>
    if @closure is some(it) { <small class="reason">{it.reason}</small> }
    if due.size > most_names {
      <small class="reply">"{due.size} replies"</small>
    } else {
      for at, name in due key at { <small class="reply">{name}</small> }
    }
  </button>
}
