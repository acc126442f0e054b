// A certificate to print, copy or download: the next one to be filed, or one that has been.
import browser
import icons { Icon }
import time { Date }
import widgets/dialog
import widgets/toasts
import ../forms/form_dialog
import ../rules/case_file { Case }
import ../rules/certificate { Certificate }
import ../rules/dates
import ../rules/filing { Filing, Wording }
import ../rules/paper { Paper, PaperId }
import ../rules/status
import ../store
import ../words/certificate_text

pub view CertificateDialog(id: PaperId, on.close) {
  var opened_on = store.case

  live paper = store.case.paper(id)
  live fresh = if @paper is some(it)
      and it.filings == @opened_on.paper(id)?.filings
      and status.status_of(store.people, store.court, it, store.today) != :filed {
    certificate.certify(store.people, store.court, it, store.today)
  } else {
    none
  }

  // Another tab may file the certificate or take it away, and it shouldn't spring open again.
  task close_when_withdrawn {
    run while @fresh is none

    on.close()
  }

  if @paper is some(paper) and @fresh is some(fresh) {
    <Draft
      case={store.case}
      paper={paper}
      fresh={fresh}
      is_same_case={@opened_on.caption.is_of_same_case(store.case.caption)}
      on.close={on.close()}
    />
  }
}

// `fresh` is the paper's certificate as of today, which gives the words while the day is refused.
// It `is_same_case` unless another tab has changed the title, number or court since it was opened.
view Draft(case: Case, paper: Paper, fresh: Certificate, is_same_case: Bool, on.close) {
  // It's tied to its field, so it's none while that doesn't hold a whole, real day.
  var day: Date? = store.today
  var has_typed = false
  var refusal: Text? = none

  live filing = signed_filing(case, paper, @day, store.today)
  live words = @filing?.words else certificate_text.undated_wording(case, paper, fresh)
  live problem = if @filing is none { why_unsigned(paper, @day, store.today) } else { @refusal }

  task follow_today {
    run while not @has_typed
    restart on store.today

    @day = store.today
  }

  // The draft follows other tabs' changes, so it's checked against the case that it was drawn from.
  fn mark_as_filed() {
    signed = @filing else return
    @refusal = if is_same_case {
      form_dialog.submit(:add_filing(paper.id, signed), "Marked as filed.", case)
    } else {
      form_dialog.stale
    }

    if @refusal is none { on.close() }
  }

  <Viewer words={@words} is_signed={@filing is not none} on.close={on.close()}>
    // In a form, a half-typed day stays in its field to be corrected. Enter doesn't file.
    <form class="signing" on.submit={}>
      <label>
        "Signed on"
        <input type="date" value={edit @day} on.input={@has_typed = true}/>
      </label>
      <button type="button" on.click={mark_as_filed()}>
        <Icon name={icons.stamp}/>"Mark as filed"
      </button>
    </form>
    if @problem is some(text) { <p class="alert danger" role="alert">{text}</p> }
  </Viewer>
}

// What would be filed if the certificate were signed on this day. It's none if it can't be.
fn signed_filing(case: Case, paper: Paper, day: Date?, today: Date) -> Filing? {
  signed = try status.offered(case.people, case.court, paper, try day, today)
  certificate_text.to_file(case, paper, signed)
}

fn why_unsigned(paper: Paper, entered: Date?, today: Date) -> Text {
  day = entered else return "Enter the day it was signed."
  if today < day { return "It can’t be signed after today." }
  "It can’t be signed before {dates.short(status.first_day_to_sign(paper))}, the day of this paper’s latest delivery, retrieval, undelivered copy or filing."
}

pub view FilingDialog(id: PaperId, filing: Filing, on.close) {
  live filings: List<Filing> = store.case.paper(id)?.filings else []
  live place = @filings.find(filing)

  task close_when_unmarked {
    run while @place is none

    on.close()
  }

  <Viewer words={filing.words} is_signed={true} on.close={on.close()}>
    if @place is some(at) and @filings.get(at + 1) is some(next) {
      <p class="alert warning superseded">
        "Superseded by the {next.words.heading}, signed on {dates.short(next.signed_on)}."
      </p>
    }
  </Viewer>
}

// The children go above the certificate, and are no part of what's printed, copied or downloaded.
view Viewer(words: Wording, is_signed: Bool, on.close, children: view()) {
  live text = certificate_text.plain_text(words)
  live file_name = "{words.heading.lower_ascii().replace(" ", "-")}.txt"

  <dialog.Dialog
    class="certificate-dialog"
    aria-label="Certificate of service"
    on.close={on.close()}
  >
    <div class="controls">
      <div class="actions">
        <button class="primary" disabled={not is_signed} on.click={Window.print()}>
          <Icon name={icons.printer}/>"Print"
        </button>
        <button disabled={not is_signed} on.click={copy_text(@text)}>
          <Icon name={icons.clipboard_copy}/>"Copy text"
        </button>
        <button disabled={not is_signed} on.click={Files.download(File([@text], @file_name))}>
          <Icon name={icons.download}/>"Download"
        </button>
        <button class="ghost close" on.click={on.close()}>"Close"</button>
      </div>
      children()
    </div>
    <Document words={words}/>
  </dialog.Dialog>
}

action copy_text(text: Text) {
  skip if running

  if await Clipboard.write(text) {
    toasts.show("Certificate copied.", kind: :success)
  } else {
    toasts.show("This browser wouldn’t copy it. Download it instead.", kind: :error)
  }
}

view Document(words: Wording) {
  <div class="certificate light">
    <p class="court">{words.court_name}</p>
    <div class="caption"><p>{words.case_title}</p><p>{words.case_number}</p></div>
    <h2>{words.heading}</h2>
    if words.amendment is some(amendment) {
      <p>{amendment.replaces}</p>
      <ul>
        for at, difference in amendment.differences key at { <li>{difference}</li> }
      </ul>
    }
    <p>{words.opening}</p>
    <ol>
      for at, item in words.items key at {
        <li><strong>"{item.party}. "</strong>"{item.service} "<em>{item.reply}</em></li>
      }
    </ol>
    for at, disclosure in words.disclosures key at { <p class="disclosure">{disclosure}</p> }
    <p>{words.declaration}</p>
    <div class="signature"><p>{words.dated}</p><p class="signer">{words.signer}</p></div>
  </div>
}
