// A paper's filed certificates, and how the latest differs from the case as it now stands.
import fields
import extra/data_table
import ../forms/editor
import ../rules/dates
import ../rules/differences { Difference }
import ../rules/filing { Filing }
import ../rules/paper { Paper }
import ../store
import ../words/amendments

pub view Filings(paper: Paper) {
  <section>
    <h3>"Filed certificates"</h3>
    <ul class="filings">
      for at, filing in paper.filings key at {
        heading = filing.words.heading
        is_latest = at + 1 == paper.filings.size
        <li>
          <div class="two-lines">
            {heading}
            <small>"Signed on {dates.short(filing.signed_on)}"</small>
          </div>
          if is_latest {
            <button
              class="ghost small"
              aria-label="Unmark the {heading}"
              on.click={editor.show(:unmark(paper.id, filing))}
            >
              "Unmark"
            </button>
          } else {
            <span class="badge">"Superseded"</span>
          }
          <button
            class="small"
            aria-label="Read the {heading}"
            on.click={editor.show(:filing(paper.id, filing))}
          >
            "Read"
          </button>
        </li>
      }
    </ul>
  </section>
}

data Row { id: Int, subject: Text, was: Text, now: Text }
pub Row is fields.Fields

pub view Differences(filed: Filing, found: List<Difference>) {
  live rows = rows_for(amendments.comparisons(store.people, filed, found))
  live columns = [
    data_table.column("subject", "What differs", sortable: false),
    data_table.column("was", "As filed", sortable: false),
    data_table.column("now", "Now", sortable: false),
  ]
  live table = data_table.table(@rows, row => "{row.id}", @columns, is_paged: false)

  <section class="differences">
    <h3>"To amend"</h3>
    <data_table.Table table={@table} label="Differences">
      view cell(row, field) {
        <div class="two-lines">{@table.cell_text(row, field)}</div>
      }
    </data_table.Table>
  </section>
}

fn rows_for(comparisons: [amendments.Comparison]) -> List<Row> {
  var rows = List<Row>()
  for id, it in comparisons {
    rows.push(Row { id, subject: it.subject, was: it.was, now: it.now })
  }

  rows
}
