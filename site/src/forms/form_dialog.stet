// The frame that every form shares, which saves it or says what's wrong.
import router
import widgets/dialog
import ../rules/case_file { Case, Change, Unsound }
import ../rules/conflicts { Conflict }
import ../store
import ./editor

// What a form's fields add up to so far.
pub type Outcome = ready(Change, Text) | incomplete(Text)

// How to delete the form's record, and what to say if something else still names it.
pub data Removal { change: Change, name: Text, button: Text = "Delete", refusal: Text = stale }

pub const stale: Text =
  "The case has changed since this form was opened. Cancel, and open it again."

// Makes a form's change, or else returns why it was refused.
pub fn submit(change: Change, news: Str, opened_on: Case, if_unsound: Str = stale) -> Text? {
  store.submit(change, news, opened_on) catch refusal {
    return match refusal {
      Conflict(:other_case) => stale
      Conflict(:same_record) => "What this form edits has been changed or deleted, in another tab or by Undo, so nothing was saved. Cancel, and open it again."
      Unsound(_) => if_unsound
    }
  }

  none
}

pub view FormDialog(
  title: Str,
  outcome: Outcome,
  removal: Removal? = none,
  on.saved,
  children: view(),
) {
  // Another tab may change the case, or open a different one, before this form is saved.
  var opened_on = store.case

  var has_tried = false
  var refusal: Text? = none

  // Nobody is scolded for a field that they haven't got to yet.
  live problem = if @has_tried and outcome is :incomplete(why) { why } else { @refusal }

  task guard_entries {
    await router.ask_before_leaving("Leave without saving this form?")
  }

  fn save() {
    (@has_tried, @refusal) = (true, none)
    :ready(change, news) = outcome else return
    @refusal = submit(change, news, @opened_on)
    if @refusal is none {
      on.saved()
      editor.close()
    }
  }

  fn remove(it: Removal) {
    @has_tried = false
    @refusal = submit(it.change, "Deleted {it.name}.", @opened_on, if_unsound: it.refusal)
    if @refusal is none { editor.close() }
  }

  // This kind of dialog stays open at a click outside it, which would lose a half-filled form.
  <dialog.AlertDialog class="form-dialog" aria-label={title} on.close={editor.close()}>
    <form on.submit={save()}>
      <h2>{title}</h2>
      children()
      if @problem is some(text) { <p class="alert danger" role="alert">{text}</p> }
      <footer>
        if removal is some(it) {
          <button type="button" class="ghost delete" on.click={remove(it)}>{it.button}</button>
        }
        <button type="button" on.click={editor.close()}>"Cancel"</button>
        <button class="primary">"Save"</button>
      </footer>
    </form>
  </dialog.AlertDialog>
}
