// Closes the court on one day, or opens it again.
import time { Date }
import unicode
import ../rules/calendar { Closure }
import ../rules/dates
import ../store
import ./form_dialog { FormDialog, Outcome, Removal }

pub view ClosureForm(day: Date) {
  var reason = store.court.closure_on(day)?.reason else ""

  var removal = store.court.closure_on(day).map(_ => Removal {
    change: :reopen_day(day),
    name: "the closure on {dates.short(day)}",
    button: "Open this day",
  })

  <FormDialog
    title="{if @removal is none { "Close the court" } else { "Closed" }} on {dates.with_weekday(day)}"
    outcome={outcome_of(day, @reason)}
    removal={@removal}
  >
    <label>"Reason" <input value={edit @reason} placeholder="Snow day"/></label>
    <p class="muted">"Every deadline is worked out again when the calendar changes."</p>
  </FormDialog>
}

fn outcome_of(day: Date, typed: Str) -> Outcome {
  reason = unicode.trim(typed)
  if reason.is_empty() { return :incomplete("Say why the court is closed.") }
  :ready(:close_day(Closure { day, reason }), "Closed on {dates.short(day)}.")
}
