// Every book that has been booked, for the editor to search and sort.
import locale
import extra/data_table { DataTable, FilterOption }
import ../../share/stage { Stage }
import ../../src/calendar
import ./book_screen { StageBadge }
import ./layout { Shell }

view AllBooksScreen() at "/books" in Shell {
  live rows = await Server.calendar.all_books()
  live stages = Stage.all.map(stage => FilterOption { value: stage.name, label: stage.label })
  live columns = [
    data_table.column("title", "Title", cell_class: "wrap"),
    data_table.column("author", "Author", filter: true, also_shows: ["email"]),
    data_table.column("stage", "Stage", options: @stages),
    data_table.column("words", "Words"),
    data_table.column("ready", "Ready"),
    data_table.column("first_starts", "First reading"),
    data_table.column("second_starts", "Second reading"),
    data_table.column("done_by", "Done by"),
  ]

  live table = data_table.table(@rows, row => row.id, @columns, default_sort: "-done_by")

  <title>"Books"</title>
  <main class="flow">
    <hgroup>
      <h1>"Books"</h1>
      <p>"Everything that has been booked with you, including what's finished or canceled."</p>
    </hgroup>
    <DataTable table={@table} label="Books" empty="Nobody has booked yet.">
      view cell(row, field) {
        match field {
          "title" => <a class="row-link" href="/books/{row.id}">{row.title}</a>
          "author" => <div><div>{row.author}</div><small class="muted">{row.email}</small></div>
          "stage" => <StageBadge stage={row.stage}/>
          "words" => "{row.words.with_commas()}"
          "ready" => "{locale.date(row.ready)}"
          "first_starts" => "{locale.date(row.first_starts)}"
          "second_starts" => "{locale.date(row.second_starts)}"
          "done_by" => "{locale.date(row.done_by)}"
          else => "{@table.cell_text(row, field)}"
        }
      }
    </DataTable>
  </main>
}
