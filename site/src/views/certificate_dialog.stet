// The certificate as it will be filed, to print, copy or download.
import browser
import icons { Icon }
import widgets/dialog
import widgets/toasts
import ../rules/certificate { Certificate }
import ../rules/filing { Wording }
import ../rules/paper { Paper, PaperId }
import ../store
import ../words/certificate_text

pub view CertificateDialog(id: PaperId, on.close) {
  live paper = store.case.paper(id)
  live signed = if @paper is some(it) {
    certificate.certify(store.people, store.court, it, store.today)
  } else {
    none
  }

  // Another tab may take the certificate away, and it shouldn't spring open again by itself.
  task close_when_withdrawn {
    run while @signed is none

    on.close()
  }

  if @paper is some(paper) and @signed is some(signed) {
    <Preview paper={paper} signed={signed} on.close={on.close()}/>
  }
}

view Preview(paper: Paper, signed: Certificate, on.close) {
  live words = certificate_text.to_file(store.case, paper, signed).words
  live text = certificate_text.plain_text(@words)

  <dialog.Dialog
    class="certificate-dialog"
    aria-label="Certificate of service"
    on.close={on.close()}
  >
    <div class="actions">
      <button class="primary" on.click={Window.print()}><Icon name={icons.printer}/>"Print"</button>
      <button on.click={copy_text(@text)}><Icon name={icons.clipboard_copy}/>"Copy text"</button>
      <button on.click={Files.download(File([@text], "certificate-of-service.txt"))}>
        <Icon name={icons.download}/>"Download"
      </button>
      <button class="ghost close" on.click={on.close()}>"Close"</button>
    </div>
    <Document words={@words}/>
  </dialog.Dialog>
}

action copy_text(text: Text) {
  skip if running

  if await Clipboard.write(text) {
    toasts.show("Certificate copied.", kind: :success)
  } else {
    toasts.show("This browser wouldn’t copy it. Download it instead.", kind: :error)
  }
}

view Document(words: Wording) {
  <div class="certificate light">
    <p class="court">{words.court_name}</p>
    <div class="caption"><p>{words.case_title}</p><p>{words.case_number}</p></div>
    <h2>{words.heading}</h2>
    if words.amendment is some(amendment) {
      <p>{amendment.replaces}</p>
      <ul>
        for at, difference in amendment.differences key at { <li>{difference}</li> }
      </ul>
    }
    <p>{words.opening}</p>
    <ol>
      for at, item in words.items key at {
        <li><strong>"{item.party}. "</strong>"{item.service} "<em>{item.reply}</em></li>
      }
    </ol>
    for at, disclosure in words.disclosures key at { <p class="disclosure">{disclosure}</p> }
    <p>{words.declaration}</p>
    <div class="signature"><p>{words.dated}</p><p class="signer">{words.signer}</p></div>
  </div>
}
