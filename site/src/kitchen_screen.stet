// A tester's home: what they're cooking, what's wanted next, and what they've reported.
import extra/data_table
import widgets/relative_time { RelativeTime }
import ../../src/kitchen { Wanted }
import ./addresses
import ./layout { Shell }
import ./log_table { LogTable }

view KitchenScreen() at "/kitchen" in Shell {
  live found = await Server.kitchen.get()
  live cooking = @found.own.filter(it => it.outcome is none)

  <title>"Your test kitchen"</title>
  <h1>"Your test kitchen"</h1>
  if not @cooking.is_empty() {
    <ul class="teasers" aria-label="Tests that you've started">
      for logged in @cooking {
        <li class="card teaser">
          <p class="eyebrow">"Waiting for your report"</p>
          <h2><a href="/kitchen/{logged.id}">{logged.title}</a></h2>
          <p class="muted">
            "{logged.label} · started " <RelativeTime at={logged.at} is_past={true}/>
          </p>
        </li>
      }
    </ul>
  }
  <section>
    <hgroup>
      <h2>"Worth cooking next"</h2>
      <p>"If these all work, every version that's waiting for a test will reach readers."</p>
    </hgroup>
    if @found.wanted.is_empty() {
      <p class="empty">"No version is waiting for a test."</p>
    } else {
      <WantedTable wanted={@found.wanted}/>
    }
  </section>
  <section>
    <h2>"Your reports"</h2>
    <LogTable
      tests={@found.own.filter(it => it.outcome is not none)}
      second={data_table.column("title", "Recipe", cell_class: "wrap")}
      empty="You haven't reported on a test yet."
    />
  </section>
}

view WantedTable(wanted: List<Wanted>) {
  live columns = [
    data_table.column("title", "Recipe", cell_class: "wrap"),
    data_table.column("label", "Version"),
    data_table.column("cooking", "Being cooked by", has_data: false),
    data_table.column("releases", "Would release"),
  ]

  live table =
    data_table.table(wanted, it => "{it.recipe_id} {it.label}", @columns, default_sort: "-releases")

  <data_table.Table table={@table} label="Tests that are wanted" class="wanted">
    view cell(it, field) {
      match field {
        "title" => {
          <a class="row-link recipe-title" href={addresses.at_desk(it.recipe_id, it.version)}>
            {it.title}
          </a>
        }
        "cooking" if it.cooks.is_empty() => <span class="muted">"Nobody yet"</span>
        "cooking" => "{it.cooks.join(", ")}"
        "releases" => "{it.releases.with_noun("version", "versions")}"
        else => "{@table.cell_text(it, field)}"
      }
    }
  </data_table.Table>
  if @table.page_count > 1 { <data_table.Footer table={@table}/> }
}
