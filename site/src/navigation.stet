// What the page is showing.
import ./rules/paper { PaperId }
import ./store

pub table Screen | label: Str {
  papers         | "Papers"
  people         | "People"
  calendar       | "Calendar"
  rules          | "Rules"
}

pub var screen = Screen.papers
var chosen: PaperId? = none

pub live papers = store.case.papers_newest_first()
pub live shown_paper = @papers.first_where(paper => paper.id == @chosen) else @papers.first()

pub fn show(next: Screen) { @screen = next }

pub fn show_paper(id: PaperId) { (@screen, @chosen) = (:papers, id) }
