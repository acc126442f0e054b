// The list of papers, beside the one that's open.
import ../rules/certificate
import ../rules/dates
import ../rules/paper { Paper, PaperId }
import ../store
import ./paper_page { PaperPage }

var chosen: PaperId? = none

live papers = store.case.papers_newest_first()
live shown = @papers.first_where(paper => paper.id == @chosen) else @papers.first()

pub view PapersScreen() {
  <div class="papers">
    <nav class="docket" aria-label="Papers">
      <ul>
        for paper in @papers { <DocketEntry paper={paper}/> }
      </ul>
    </nav>
    if @shown is some(paper) { <PaperPage key={paper.id} paper={paper}/> }
  </div>
}

view DocketEntry(paper: Paper) {
  live problems = certificate.obstacles(store.people, paper, store.today).size

  <li>
    <button
      class="plain"
      aria-current={if @shown?.id == paper.id { "true" }}
      on.click={@chosen = paper.id}
    >
      <strong>{paper.title}</strong>
      <small class="muted">{dates.short(paper.dated)}</small>
      if @problems == 0 {
        <span class="status success">"Ready"</span>
      } else {
        <span class="status danger">"{@problems} to fix"</span>
      }
    </button>
  </li>
}
