// The site's rivalries, and every pair's record.
import avatar { Avatar }
import extra/data_table { DataTable, Query }
import widgets/tooltips
import ../../share/voting { Record }
import ../../src/rivals { Overview }
import ./layout { Shell }
import ./rival_map { RivalMap }
import ./standing { PairBadge, record_text }

fn query_of(search: Str, filter: Str, sort: Str, page: Int, page_size: Int) -> Query {
  Query { search, filter, sort, page, page_size }
}

view RivalsScreen(
  edit search: Text = "",
  edit filter: Text = "",
  edit sort: Text = "",
  edit page: Int = 1,
  edit page_size: Int = 25,
) at "/rivals" in Shell {
  live overview = await Server.rivals.overview()

  // An awaited query's arguments can only use the view's parameters, so this can't pass `query`.
  live found = await Server.rivals.pairs(query_of(@search, @filter, @sort, @page, @page_size))
  live query = query_of(@search, @filter, @sort, @page, @page_size)
  live columns = [
    data_table.column("names", "Pair"),
    data_table.column("disagreed", "Disagreed", numeric: true),
    data_table.column("agreed", "Agreed", numeric: true),
    data_table.column("standing", "Standing"),
  ]
  live table = data_table.table(
    @found?.rows,
    row => "{row.first_id} {row.second_id}",
    @columns,
    @query,
    default_sort: "standing",
    server_total: @found?.total,
    is_loading: @found?.query != @query,
    on.query: (@search, @filter, @sort, @page, @page_size) = value.parts(),
  )

  <title>"Rivals"</title>
  <header>
    <hgroup>
      <h1>"Rivals"</h1>
      <p>
        "Two people are rivals when they've disagreed on most of at least five shared closed votes."
      </p>
    </hgroup>
  </header>
  if @overview.count == 0 {
    <p class="empty">
      "Nobody is anybody's rival yet. For now, a majority is enough for a correction."
    </p>
  } else {
    <Rivalries overview={@overview}/>
  }
  <h2>"Every pair"</h2>
  if @found is none {
    <p class="empty">"There are too many pairs to list."</p>
  } else {
    <DataTable table={@table} label="Pairs" empty="No pair has shared a closed vote.">
      view cell(row, field) {
        match field {
          "names" => <a class="row-link" href="/rivals/{row.first_id}/{row.second_id}">
            {row.names}
          </a>
          "standing" => <PairBadge
            record={Record { agreed: row.agreed, disagreed: row.disagreed }}
            is_suspended={row.is_suspended}
          />
          else => "{@table.cell_text(row, field)}"
        }
      }
    </DataTable>
  }
}

view Rivalries(overview: Overview) {
  <div class="columns">
    <figure class="paper wide">
      <RivalMap pairs={overview.fiercest} my_id={overview.my_id}/>
      <figcaption class="muted">
        if overview.count > overview.fiercest.size {
          "These are the fiercest {overview.fiercest.size} of {overview.count} pairs. "
        }
        "The thicker the string, the more they disagree."
      </figcaption>
      <tooltips.Tooltips/>
    </figure>
    <div class="card stack">
      <h2>"Your rivals"</h2>
      if overview.mine.is_empty() {
        <p class="muted">"You have none so far. Keep voting for what you hear."</p>
      }
      <ul class="list" aria-label="Your rivals">
        for pair in overview.mine key (pair.first.id, pair.second.id) {
          rival = if pair.first.id == overview.my_id { pair.second } else { pair.first }
          <li>
            <Avatar name={rival.name}/>
            <div>
              <a href="/rivals/{overview.my_id}/{rival.id}"><bdi>{rival.name}</bdi></a>
              <small style.white-space="normal">"You {record_text(pair.record)}"</small>
            </div>
          </li>
        }
      </ul>
    </div>
  </div>
}
