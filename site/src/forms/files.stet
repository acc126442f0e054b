// Saves the case to a file, and opens one.
import browser
import json
import uploads
import widgets/dialog
import ../navigation
import ../rules/case_file { Case }
import ../sample
import ../store
import ./editor
import ./form_dialog

pub fn save_to_file() {
  Files.download(File([json.encode(store.case)], "Case {store.case.caption.number}.json"))
}

// The browser holds one case at a time, and Undo doesn't outlast a reload.
pub view ReplaceWarning() {
  if not store.is_untouched {
    <p class="alert warning">
      <span>
        "This replaces {store.case.caption.title} in this browser. "
        <button type="button" class="link" on.click={save_to_file()}>
          "Save it to a file first"
        </button>
      </span>
    </p>
  }
}

pub view OpenDialog() {
  var opened_on = store.case
  var problem: Text? = none

  fn switch_to(case: Case, news: Str) {
    @problem = form_dialog.submit(:replace(case), news, @opened_on)
    if @problem is none {
      editor.close()
      navigation.show(:papers)
    }
  }

  action open(file: File) {
    skip if running

    text = await Files.read_text(file)
    if case_file.read_case(text else "") is some(case) {
      switch_to(case, "Opened {case.caption.title}.")
    } else {
      @problem =
        "That isn’t a case file from this page, or it has been damaged. Nothing was changed."
    }
  }

  <dialog.Dialog class="form-dialog" aria-label="Open a case" on.close={editor.close()}>
    <div class="stack">
      <h2>"Open a case"</h2>
      <ReplaceWarning/>
      <uploads.DropZone class="empty" on.files={if value.first() is some(file) { open(file) }}>
        <p>"Drop a case file here."</p>
        <uploads.FileButton
          accept=".json"
          multiple={false}
          on.files={if value.first() is some(file) { open(file) }}
        >
          "Choose a file"
        </uploads.FileButton>
      </uploads.DropZone>
      if @problem is some(text) { <p class="alert danger" role="alert">{text}</p> }
      <footer class="row">
        <button on.click={switch_to(sample.sample_case(), "Opened the sample case.")}>
          "Open the sample case"
        </button>
        <button on.click={editor.close()}>"Cancel"</button>
      </footer>
    </div>
  </dialog.Dialog>
}
