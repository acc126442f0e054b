// The list of papers, beside the one that's open.
import icons { Icon }
import ../forms/editor
import ../navigation
import ../rules/dates
import ../rules/paper { Paper, PaperId }
import ../rules/status
import ../store
import ./paper_page { PaperPage }

pub view PapersScreen() {
  <div class="papers">
    <nav class="docket" aria-label="Papers">
      <button disabled={store.people.parties.is_empty()} on.click={start_paper()}>
        <Icon name={icons.file_plus}/>"New paper"
      </button>
      <ul>
        for paper in navigation.papers { <DocketEntry paper={paper}/> }
      </ul>
    </nav>
    if navigation.shown_paper is some(paper) {
      <PaperPage key={paper.id} paper={paper}/>
    } else {
      <NoPapers/>
    }
  </div>
}

view NoPapers() {
  <section class="sheet">
    <div class="empty">
      <h2>"No papers yet"</h2>
      if store.people.parties.is_empty() {
        <p>"Start with the parties and their lawyers."</p>
        <button class="primary" on.click={navigation.show(:people)}>"Add people"</button>
      } else {
        <p>"Add a paper, and this page works out who must receive it and how."</p>
        <button class="primary" on.click={start_paper()}>"Add the first paper"</button>
      }
    </div>
  </section>
}

// An office mostly files for the same clients, so the form starts with the last paper's filers.
fn start_paper() {
  filers = navigation.papers.first()?.filers else []
  editor.show(:paper(Paper {
    id: PaperId(store.new_id()),
    title: "",
    kind: :motion,
    dated: store.today,
    filers,
  }))
}

view DocketEntry(paper: Paper) {
  live state = status.status_of(store.people, store.court, paper, store.today)

  <li>
    <button
      class="plain"
      aria-current={if navigation.shown_paper?.id == paper.id { "true" }}
      on.click={navigation.show_paper(paper.id)}
    >
      <strong>{paper.title}</strong>
      <small class="muted">{dates.short(paper.dated)}</small>
      match @state {
        :blocked(problems) => <span class="status danger">"{problems.size} to fix"</span>
        :ready => <span class="status success">"Ready"</span>
        :filed => <span class="status primary">"Filed"</span>
        :to_amend(_) => <span class="status warning">"To amend"</span>
      }
    </button>
  </li>
}
