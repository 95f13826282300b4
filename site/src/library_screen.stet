// Every passage on the site.
import icons { Icon }
import extra/data_table { DataTable }
import ../../src/passages
import ./layout { Shell }

view LibraryScreen() at "/passages" in Shell {
  live listed = await Server.passages.list()
  live columns = [
    data_table.column("song", "Song"),
    data_table.column("section", "Section"),
    data_table.column("artist", "Artist"),
    data_table.column("tuning", "Tuning", filter: true),
    data_table.column("open_votes", "Open votes", numeric: true, searchable: false),
  ]
  live table = data_table.table(@listed, it => it.id, @columns, default_sort: "song")

  <title>"Passages"</title>
  <header>
    <hgroup>
      <h1>"Passages"</h1>
      <p>"A few bars each, as the contributors have settled them so far."</p>
    </hgroup>
    <a class="button primary" href="/new-passage"><Icon name={icons.plus}/>"Add a passage"</a>
  </header>
  if @listed.is_empty() {
    <p class="empty">"No passages yet. Add the few bars that nobody can agree on."</p>
  } else {
    <DataTable table={@table} label="Passages">
      view cell(passage, field) {
        match field {
          "song" => <a class="row-link" href="/passages/{passage.id}">{passage.song}</a>
          else => "{@table.cell_text(passage, field)}"
        }
      }
    </DataTable>
  }
}
