// One paper, and how its service stands.
import icons { Icon }
import ../forms/editor
import ../rules/certificate
import ../rules/dates
import ../rules/paper { Paper }
import ../store
import ../words/names
import ./certificate_dialog { CertificateDialog }
import ./deliveries { Deliveries }
import ./standings { Standings }
import ./verdict { Verdict }

pub view PaperPage(paper: Paper) {
  var is_reading = false

  live signed = certificate.certify(store.people, store.court, paper, store.today)

  // Another tab may take the certificate away, and it shouldn't spring open again by itself.
  task close_when_withdrawn {
    run while @signed is none

    @is_reading = false
  }

  <article class="sheet">
    <header>
      <hgroup>
        <h2>{paper.title}</h2>
        <p class="facts">
          "{paper.kind.label} dated {dates.short(paper.dated)}, filed by "
          "{names.party_ids(store.people, paper.filers)}"
        </p>
      </hgroup>
      <button on.click={editor.show(:paper(paper))}><Icon name={icons.pencil}/>"Edit paper"</button>
      <button class="primary" disabled={@signed is none} on.click={@is_reading = true}>
        <Icon name={icons.stamp}/>"Certificate"
      </button>
    </header>
    for attachment in paper.sealed {
      <p class="seal">
        <Icon name={icons.lock}/>
        <span>
          <strong>{attachment.label}</strong>
          " is sealed. Cleared to see it: {names.party_ids(store.people, attachment.cleared)}."
        </span>
      </p>
    }
    <Verdict paper={paper}/>
    <Standings paper={paper}/>
    <Deliveries paper={paper}/>
    if @is_reading and @signed is some(it) {
      <CertificateDialog paper={paper} signed={it} on.close={@is_reading = false}/>
    }
  </article>
}
