// Edits the case's caption, or starts a new case with one.
import unicode
import ../navigation
import ../rules/calendar { Calendar }
import ../rules/case_file { Caption, Case }
import ../rules/holidays
import ../rules/roster { Roster }
import ../store
import ./files { ReplaceWarning }
import ./form_dialog { FormDialog, Outcome }

pub view CaptionForm(is_new: Bool) {
  var draft = first_draft(is_new)
  var keeps_calendar = not store.is_sample

  live court = if @keeps_calendar { store.court } else { holidays.supplied_calendar() }

  <FormDialog
    title={if is_new { "New case" } else { "Case details" }}
    outcome={outcome_of(@draft, is_new, @court)}
    on.saved={if is_new { navigation.show(:people) }}
  >
    <label>"Case title" <input value={edit @draft.title} placeholder="Smith v. Jones"/></label>
    <div class="fields">
      <label>"Court" <input value={edit @draft.court_name}/></label>
      <label>"Case number" <input value={edit @draft.number}/></label>
    </div>
    <label>"Who signs the certificates" <input value={edit @draft.signer}/></label>
    if is_new {
      <label><input type="checkbox" checked={edit @keeps_calendar}/>"Keep this calendar"</label>
      <ReplaceWarning/>
    }
  </FormDialog>
}

// A new case keeps the court and the signer, unless they're the sample's made-up ones.
fn first_draft(is_new: Bool) -> Caption {
  if not is_new { return store.case.caption }
  if store.is_sample {
    return Caption { title: "", number: "", court_name: "", signer: "" }
  }

  Caption { ..store.case.caption, title: "", number: "" }
}

fn outcome_of(draft: Caption, is_new: Bool, court: Calendar) -> Outcome {
  caption = Caption {
    title: unicode.trim(draft.title),
    number: unicode.trim(draft.number),
    court_name: unicode.trim(draft.court_name),
    signer: unicode.trim(draft.signer),
  }

  if [caption.title, caption.number, caption.court_name, caption.signer].any(it => it.is_empty()) {
    return :incomplete("Fill in all four. They go on every certificate.")
  }

  if not is_new { return :ready(:set_caption(caption), "Case details saved.") }
  :ready(
    :replace(Case { caption, people: Roster {}, court, papers: [] }),
    "Started {caption.title}.",
  )
}
