// One paper, and how its service stands.
import icons { Icon }
import ../forms/editor
import ../rules/dates
import ../rules/paper { Paper }
import ../rules/status
import ../store
import ../words/amendments
import ../words/names
import ./deliveries { Deliveries }
import ./filings { Filings }
import ./standings { Standings }
import ./verdict { Verdict }

pub view PaperPage(paper: Paper) {
  live state = status.status_of(store.people, store.court, paper, store.today)

  <article class="sheet">
    <header>
      <hgroup>
        <h2>{paper.title}</h2>
        <p class="facts">
          "{paper.kind.label} dated {dates.short(paper.dated)}, filed by "
          "{names.party_ids(store.people, paper.filers)}"
        </p>
      </hgroup>
      <button on.click={editor.show(:paper(paper))}><Icon name={icons.pencil}/>"Edit paper"</button>
      if @state == :filed and paper.filings.last() is some(latest) {
        <button on.click={editor.show(:filing(paper.id, latest))}>
          <Icon name={icons.file_check}/>"Filed certificate"
        </button>
      } else {
        <button
          class="primary"
          disabled={@state is :blocked(_)}
          on.click={editor.show(:certificate(paper.id))}
        >
          <Icon name={icons.stamp}/>
          if @state is :to_amend(_) {
            {amendments.heading(paper.filings.size)}
          } else {
            "Certificate"
          }
        </button>
      }
    </header>
    for attachment in paper.sealed {
      <p class="seal">
        <Icon name={icons.lock}/>
        <span>
          <strong>{attachment.label}</strong>
          " is sealed. Cleared to see it: {names.party_ids(store.people, attachment.cleared)}."
        </span>
      </p>
    }
    <Verdict paper={paper} status={@state}/>
    if not paper.filings.is_empty() { <Filings paper={paper}/> }
    <Standings paper={paper}/>
    <Deliveries paper={paper}/>
  </article>
}
