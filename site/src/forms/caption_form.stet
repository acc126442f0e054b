// Edits the case's caption, or starts a new case with one.
import unicode
import ../navigation
import ../rules/case_file { Caption, Case }
import ../rules/roster { Roster }
import ../store
import ./files { ReplaceWarning }
import ./form_dialog { FormDialog, Outcome }

pub view CaptionForm(is_new: Bool) {
  var draft = first_draft(is_new)

  <FormDialog
    title={if is_new { "New case" } else { "Case details" }}
    outcome={outcome_of(store.case, @draft, is_new)}
    on.saved={if is_new { navigation.show(:people) }}
  >
    <label>"Case title" <input value={edit @draft.title} placeholder="Smith v. Jones"/></label>
    <div class="fields">
      <label>"Court" <input value={edit @draft.court_name}/></label>
      <label>"Case number" <input value={edit @draft.number}/></label>
    </div>
    <label>"Who signs the certificates" <input value={edit @draft.signer}/></label>
    if is_new { <ReplaceWarning/> }
  </FormDialog>
}

// A new case keeps the court and the signer, unless they're the sample's made-up ones.
fn first_draft(is_new: Bool) -> Caption {
  if not is_new { return store.case.caption }
  if store.is_sample {
    return Caption { title: "", number: "", court_name: "", signer: "" }
  }

  Caption { ..store.case.caption, title: "", number: "" }
}

fn outcome_of(case: Case, draft: Caption, is_new: Bool) -> Outcome {
  caption = Caption {
    title: unicode.trim(draft.title),
    number: unicode.trim(draft.number),
    court_name: unicode.trim(draft.court_name),
    signer: unicode.trim(draft.signer),
  }

  if [caption.title, caption.number, caption.court_name, caption.signer].any(it => it.is_empty()) {
    return :incomplete("Fill in all four. They go on every certificate.")
  }

  if not is_new { return :ready(:set_caption(caption), "Case details saved.") }
  :ready(
    :replace(Case { caption, people: Roster {}, court: case.court, papers: [] }),
    "Started {caption.title}.",
  )
}
