// Warns before a paper's latest filing is unmarked.
import widgets/dialog
import ../rules/dates
import ../rules/filing { Filing }
import ../rules/paper { PaperId }
import ../store
import ./editor
import ./form_dialog

pub view UnmarkDialog(id: PaperId, latest: Filing) {
  var opened_on = store.case
  var refusal: Text? = none

  fn unmark() {
    news = "Unmarked the {latest.words.heading}."
    @refusal = form_dialog.submit(:remove_last_filing(id), news, @opened_on)
    if @refusal is none { editor.close() }
  }

  <dialog.AlertDialog
    class="form-dialog"
    aria-label="Unmark this filing?"
    on.close={editor.close()}
  >
    <form on.submit={unmark()}>
      <h2>"Unmark this filing?"</h2>
      <p class="alert warning">
        "This deletes the page’s copy of the {latest.words.heading} signed on {dates.short(latest.signed_on)}. It withdraws nothing from the court, so unmark it only if it wasn’t filed."
      </p>
      if @refusal is some(text) { <p class="alert danger" role="alert">{text}</p> }
      <footer>
        <button type="button" on.click={editor.close()}>"Cancel"</button>
        <button class="danger">"Unmark as filed"</button>
      </footer>
    </form>
  </dialog.AlertDialog>
}
