// One paper, and how its service stands.
import icons { Icon }
import ../rules/dates
import ../rules/paper { Paper }
import ../store
import ../words/names
import ./deliveries { Deliveries }
import ./standings { Standings }
import ./verdict { Verdict }

pub view PaperPage(paper: Paper) {
  <article class="sheet">
    <header>
      <hgroup>
        <h2>{paper.title}</h2>
        <p class="facts">
          "{paper.kind.label} dated {dates.short(paper.dated)}, filed by "
          "{names.party_ids(store.people, paper.filers)}"
        </p>
      </hgroup>
    </header>
    for attachment in paper.sealed {
      <p class="seal">
        <Icon name={icons.lock}/>
        <span>
          <strong>{attachment.label}</strong>
          " is sealed. Cleared to see it: {names.party_ids(store.people, attachment.cleared)}."
        </span>
      </p>
    }
    <Verdict paper={paper}/>
    <Standings paper={paper}/>
    <Deliveries paper={paper}/>
  </article>
}
