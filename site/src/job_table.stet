// The passages that a volunteer could claim, to search and filter.
import fields
import extra/data_table { DataTable }
import ./due_badge { DatedNeed }
import ./jobs { Job }
import ./move_buttons { MoveButtons }

// The words that the table searches and filters by.
data Row { id: Text, name: Text, musician: Text, kind: Text }

Row is fields.Fields

fn row_for(job: Job) -> Row {
  kind = if job.passage.stage == :to_transcribe { "Transcription" } else { "Proofreading" }
  Row { id: job.passage.id, name: job.name(), musician: job.musician, kind }
}

pub view JobTable(offered: List<Job>) {
  // No column sorts, since the order of the due dates is what the table is for.
  live columns = [
    data_table.column("name", "Passage", sortable: false),
    data_table.column("need", "When", sortable: false, cell_class: "due-cell", has_data: false),
    data_table.column("musician", "Musician", sortable: false, filter: true),
    data_table.column("kind", "Job", sortable: false, filter: true),
    data_table.actions_column("Claim", width: 150),
  ]
  live listed = data_table.table(offered.map(row_for), row => row.id, @columns)

  <DataTable table={@listed} label="Passages to claim">
    view cell(row, field) {
      job = offered.first_where(it => it.passage.id == row.id) else return
      match field {
        "name" => <a href="/passages/{job.passage.id}">{row.name}</a>
        "need" => <DatedNeed passage={job.passage} today={job.today}/>
        "actions" => <MoveButtons title={job.title} passage={job.passage} today={job.today}/>
        else => "{@listed.cell_text(row, field)}"
      }
    }
  </DataTable>
}
