// A list of tests, with the latest first.
import extra/data_table
import widgets/relative_time { RelativeTime }
import ../../src/logbook { Logged }
import ./statuses { OutcomeBadge }

// `second` is the field that tells the tests apart besides their versions.
pub view LogTable(tests: List<Logged>, second: data_table.Column, empty: Str) {
  live columns = [
    data_table.column("label", "Version"),
    second,
    data_table.column("outcome", "Outcome"),
    data_table.column("notes", "Notes", sortable: false, cell_class: "wrap"),
    data_table.column("at", "When"),
  ]

  live table = data_table.table(tests, logged => logged.id, @columns, default_sort: "-at")

  if tests.is_empty() {
    <p class="empty">{empty}</p>
  } else {
    <data_table.Table table={@table} label="Tests" class="log">
      view cell(logged, field) {
        match field {
          "label" => <a class="row-link" href="/kitchen/{logged.id}">{logged.label}</a>
          "tester" if logged.is_by_author => "{logged.tester} (its author)"
          "outcome" => <OutcomeBadge outcome={logged.outcome}/>
          "notes" => {
            <span class="excerpt">{logged.notes}</span>
            if logged.caveat is some(caveat) { <small class="warning">{caveat}</small> }
          }
          "at" => <RelativeTime at={logged.at} is_past={true}/>
          else => "{@table.cell_text(logged, field)}"
        }
      }
    </data_table.Table>
    if @table.page_count > 1 { <data_table.Footer table={@table}/> }
  }
}
