// The record of divisions, which takes the notebook's place while it's open.
import browser
import icons { Icon }
import extra/data_table { column }
import ./chart { Chart }
import ./record { Row }

pub view RecordPage(rows: List<Row>) {
  <section class="record" aria-label="The record of divisions">
    <header>
      <h2>"The record"</h2>
      <button class="small" on.click={Files.download(File([record.csv_of(rows)], "divisions.csv"))}>
        <Icon name={icons.download}/>
        "Save as CSV"
      </button>
    </header>
    <p class="summary">{record.summary_of(rows)}</p>
    <Chart rows={rows}/>
    if not rows.is_empty() { <Rows rows={rows}/> }
  </section>
}

view Rows(rows: List<Row>) {
  live columns = [
    column("seconds", "Time (s)", sortable: false),
    column("mother", "Mother", sortable: false),
    column("generation", "Gen.", sortable: false),
    column("age", "Age (s)", sortable: false),
    column("patches", "Patches", sortable: false),
    column("first", "Daughters (patches)", sortable: false),
    column("percent", "Smaller share", sortable: false),
  ]

  live table = data_table.table(rows.reversed(), row => "{row.mother}", @columns, is_paged: false)

  <data_table.Table table={@table} label="Divisions, newest first" cards={false} class="rows">
    view cell(row, field) {
      match field {
        "patches" => "{row.patches.with_commas()}"
        "first" => {
          <div>"{row.first} ({row.first_patches.with_commas()})"</div>
          <div>" {row.second} ({row.second_patches.with_commas()})"</div>
        }
        "percent" => <span class.wall={row.is_near_middle()}>"{row.percent}%"</span>
        else => "{@table.cell_text(row, field)}"
      }
    }
  </data_table.Table>
}
