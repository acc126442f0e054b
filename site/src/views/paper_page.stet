// One paper, and how its service stands.
import icons { Icon }
import ../forms/editor
import ../rules/certificate
import ../rules/dates
import ../rules/paper { Paper }
import ../store
import ../words/names
import ./deliveries { Deliveries }
import ./standings { Standings }
import ./verdict { Verdict }

pub view PaperPage(paper: Paper) {
  live is_ready = certificate.obstacles(store.people, paper, store.today).is_empty()

  <article class="sheet">
    <header>
      <hgroup>
        <h2>{paper.title}</h2>
        <p class="facts">
          "{paper.kind.label} dated {dates.short(paper.dated)}, filed by "
          "{names.party_ids(store.people, paper.filers)}"
        </p>
      </hgroup>
      <button on.click={editor.show(:paper(paper))}><Icon name={icons.pencil}/>"Edit paper"</button>
      <button
        class="primary"
        disabled={not @is_ready}
        on.click={editor.show(:certificate(paper.id))}
      >
        <Icon name={icons.stamp}/>"Certificate"
      </button>
    </header>
    for attachment in paper.sealed {
      <p class="seal">
        <Icon name={icons.lock}/>
        <span>
          <strong>{attachment.label}</strong>
          " is sealed. Cleared to see it: {names.party_ids(store.people, attachment.cleared)}."
        </span>
      </p>
    }
    <Verdict paper={paper}/>
    <Standings paper={paper}/>
    <Deliveries paper={paper}/>
  </article>
}
